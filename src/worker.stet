// A laundry worker, who faces us. He's drawn around x = 0, and `side` is 1 on the picture's right
// and -1 on its left.
import markup
import ./canvas { Canvas }
import ./cast { Character, Gloat }
import ./contest { Contest }
import ./layout { cream, ink, rim }
import ./motion { Track, ticks }
import ./programme { Programme }
import ./rhythm { Foot }
import ./toga

// A foot starts up this many ticks before its stomp, and starts down this many before it.
const lift_ticks = 9
const drop_ticks = 3

const hips = 438

// Returns the foot that each worker stomps with on each beat. The feet follow the throws, so that
// there's no stomp without a tile.
pub fn footwork(contest: Contest) -> List<List<Foot?>> {
  programme = contest.programme
  var feet = List.filled(programme.rhythms.size, List<Foot?>.filled(programme.beats, none))
  for throw in contest.throws() {
    beat = programme.wrap(throw.stomp)
    feet[throw.from][beat] = programme.rhythms[throw.from].foot_at(beat)
  }

  feet
}

fn side_of(foot: Foot) -> Int { layout.foot_x(foot).sign() }

// A leg runs from the hip through the knee and the ankle to the toe.
fn leg_pose(side: Int, knee: (Int, Int), ankle: (Int, Int), toe_drop: Int) -> List<Int> {
  [
    side * 13,
    hips,
    side * knee.0,
    knee.1,
    side * ankle.0,
    ankle.1,
    side * (ankle.0 + 14),
    ankle.1 + toe_drop,
  ]
}

fn leg(programme: Programme, worker: Int, feet: [Foot?], foot: Foot) -> Track {
  side = side_of(foot)
  planted =
    leg_pose(side, knee: (25, 472), ankle: (layout.foot_x(foot).abs(), rim - 3), toe_drop: 1)
  lifted = leg_pose(side, knee: (52, 434), ankle: (34, 468), toe_drop: 8)
  kicked = leg_pose(side, knee: (42, 454), ankle: (72, 440), toe_drop: -9)
  turns = programme.turns_of(worker)
  var track = Track(ticks(programme.beats), -lift_ticks, planted)
  for beat, stomping in feet {
    now = ticks(beat)
    if stomping == foot {
      track.shift(now - lift_ticks, now - drop_ticks, lifted, :rise)
      track.move(now, planted, :fall)
    }

    // He gloats on one leg, which sags after the splat.
    if foot is :left and turns.first_where(each => each.clean == beat) is some(turn) {
      track.shift(now + toga.grab_ticks, now + toga.raise_ticks, kicked)
      track.shift(ticks(turn.splat() + 1), ticks(turn.splat() + 4), planted)
    }
  }

  track
}

// An arm runs from the shoulder through the elbow to the hand.
fn arm(programme: Programme, worker: Int, gloat: Gloat, side: Int) -> Track {
  shoulder: List<Int> = [side * 22, 378]
  hitching = shoulder + [side * 56, 394, side * 45, 420]
  reaching = shoulder + [side * 48, 418, side * 66, 458]
  var track = Track(ticks(programme.beats), 0, hitching)
  for turn in programme.turns_of(worker) {
    track.shift(ticks(turn.clean), ticks(turn.clean) + toga.grab_ticks, reaching)
    for key in toga.flourish(turn, gloat) {
      [across, down] = key.value else panic("an offset has two parts")
      hand_y = toga.hem + down + 1
      elbow_and_hand = [side * 56 + across / 2, (hand_y + 396) / 2, side * 62 + across, hand_y]
      track.move(key.tick, shoulder + elbow_and_hand, key.ease)
    }

    toga.lower(edit track, turn, reaching)
    track.move(ticks(turn.resumes()) - 4, hitching, :smooth)
  }

  track
}

// Draws the limb twice, so that it has an outline.
fn limb(track: Track, skin: Str, width: Int, canvas: Canvas) -> Html {
  line = track.polyline(canvas)
  """
    <g fill='none' stroke='{ink}' stroke-width='{width + 4}'>{line}</g>
    <g fill='none' stroke='{skin}' stroke-width='{width}'>{line}</g>
    """
}

// The body rises and leans away from each lifted foot, and drops with the stomp.
fn swagger(feet: [Foot?], body: Html, canvas: Canvas) -> Html {
  start = 2 - lift_ticks
  var bob = Track(ticks(feet.size), start, [0, 0])
  var lean = Track(ticks(feet.size), start, [0, 0, hips])
  for beat, stomping in feet {
    foot = stomping else continue
    now = ticks(beat)
    bob.shift(now + start, now - drop_ticks, [0, -8])
    bob.move(now, [0, 5])
    bob.move(now + 2, [0, 0])
    lean.shift(now + start, now - drop_ticks, [-7 * side_of(foot), 0, hips], :steady)
    lean.move(now + 1, [0, 0, hips])
  }

  bob.transform(:translate, lean.transform(:rotate, body, canvas), canvas)
}

fn splash(feet: [Foot?], foot: Foot, canvas: Canvas) -> Html {
  var burst = Track(ticks(feet.size), 0, [0])
  for beat, stomping in feet {
    if stomping != foot { continue }
    burst.shift(ticks(beat), ticks(beat) + 6, [100], :rise)
    burst.move(ticks(beat) + 7, [0])
  }

  drops: Html = "<path d='M-24 -16L-31 -24M24 -20L30 -31M38 -12L50 -20M44 -2L55 -4'/>"
  """
    <g transform='translate({layout.foot_x(foot)} {rim}) scale({side_of(foot)} 1)' stroke='#3fa9cf' stroke-width='5'>{burst.transform(:scale, drops, canvas)}</g>
    """
}

// It's belted, and hitched up at both sides.
fn tunic(character: Character, canvas: Canvas) -> Html {
  outline = "M-10 364L-27 369L-24 408L-46 420Q-36 446 -14 449Q0 456 14 449Q36 446 46 420L24 408L27 369L10 364Q0 380 -10 364Z"
  """
    <g stroke='{ink}' stroke-width='2'><rect x='-9' y='352' width='18' height='26' fill='{character.skin}'/>
    <path d='{outline}' fill='{character.tunic}'/><path d='{outline}' fill='{canvas.fill(:grout)}'/>
    <path d='M-15 370V405M15 370V405M-42 423Q-26 440 -8 440M42 423Q26 440 8 440' fill='none' stroke='{cream}' stroke-width='3'/>
    <rect x='-25' y='404' width='50' height='7' rx='3' fill='#8a5a36'/></g>
    """
}

fn head(character: Character, expression: Html) -> Html {
  beard: Html = if character.has_beard {
    "<path d='M-25 2Q-26 33 0 34Q26 33 25 2Q20 14 12 21Q0 26 -12 21Q-20 14 -25 2Z' fill='{character.hair}'/>"
  } else {
    ""
  }

  """
    <g transform='translate(0 336)' stroke='{ink}' stroke-width='2' fill='{character.skin}'>
    <circle cx='-25' cy='2' r='5'/><circle cx='25' cy='2' r='5'/><circle r='25'/>{beard}
    <path d='M-25 -3Q-33 -14 -23 -20Q-21 -31 -10 -28Q0 -35 10 -28Q21 -31 23 -20Q33 -14 25 -3Q20 -9 20 -15Q13 -11 9 -17Q0 -11 -7 -17Q-13 -11 -20 -15Q-20 -9 -25 -3Z' fill='{character.hair}'/>
    <g fill='none'><path d='M1 -2L4 7H-1'/>{expression}</g></g>
    """
}

fn cry(words: Str, side: Int) -> Html {
  """
    <text x='{side * 112}' y='10' font-size='19' fill='{ink}' stroke='#fff' stroke-width='6' paint-order='stroke'>{words}</text>
    """
}

// Returns the spans of ticks from the end of each of these to the start of the next, round the
// loop.
fn gaps(period: Int, spans: [(Int, Int)]) -> List<(Int, Int)> {
  List.filled_by(spans.size, at => (spans[at].1, spans.get(at + 1)?.0 else (spans[0].0 + period)))
}

// He frowns as he works, beams at his clean toga and is aghast at the splat. He smirks from when he
// tosses the old stain until the toga that it hits is back in its tub.
fn face(programme: Programme, worker: Int, canvas: Canvas) -> Html {
  turns = programme.turns_of(worker)
  period = ticks(programme.beats)
  side = if worker == 0 { 1 } else { -1 }
  working: Html = """
    <path d='M-16 -9L-5 -6M16 -9L5 -6M-7 15Q0 12 8 14'/><path d='M-10 -1V1M10 -1V1' stroke-width='5'/>
    """

  beaming: Html = """
    <path d='M-16 0Q-10 -9 -5 0M16 0Q10 -9 5 0'/><path d='M-13 9H13Q11 22 0 22Q-11 22 -13 9Z' fill='#fff'/>{cry("ECCE!", side)}
    """

  aghast: Html = """
    <circle cx='-10' cy='-3' r='7' fill='#fff'/><circle cx='10' cy='-3' r='7' fill='#fff'/>
    <path d='M-9 -7V-6M9 -7V-6' stroke-width='5'/><ellipse cy='17' rx='5' ry='6' fill='{ink}'/>{cry("EHEU!", side)}
    """

  smirking: Html = """
    <path class='smirk' d='M-16 -6H-5M5 -9Q11 -14 17 -9M-16 -1H-5M5 -1H16M-8 14Q4 19 13 9M10 7L16 11'/>
    <path d='M-10 1V2M10 1V2' stroke-width='5'/>
    """

  beams = turns.map(turn => (ticks(turn.clean) + 2, ticks(turn.splat()) + 1))
  gapes = turns.map(turn => (ticks(turn.splat()) + 1, ticks(turn.resumes()) - 4))
  smirks = programme.turns
    .filter(turn => turn.rival == worker)
    .map(turn => (ticks(turn.toss), ticks(turn.lowers() + 1)))
  works = gaps(period, (beams + gapes + smirks).sorted()).filter(((start, end)) => start < end)
  Html.join([
    motion.shown_during(period, works, working, canvas),
    motion.shown_during(period, beams, beaming, canvas),
    motion.shown_during(period, gapes, aghast, canvas),
    motion.shown_during(period, smirks, smirking, canvas),
  ])
}

pub fn draw(
  programme: Programme,
  worker: Int,
  character: Character,
  feet: [Foot?],
  canvas: Canvas,
) -> Html {
  var legs = List<Html>(), arms = List<Html>()
  for foot in Foot.all {
    leg_limb = limb(leg(programme, worker, feet, foot), character.skin, width: 14, canvas)
    legs.push("{splash(feet, foot, canvas)}<g class='leg {foot.name}'>{leg_limb}</g>")
    arm_track = arm(programme, worker, character.gloat, side_of(foot))
    arms.push(limb(arm_track, character.skin, width: 11, canvas))
  }

  body: Html = "{arms}{tunic(character, canvas)}{head(character, face(programme, worker, canvas))}"
  "{legs}{swagger(feet, body, canvas)}"
}
