// A toga: draped over the front of its tub, then whipped overhead, waved, splatted and lowered.
import markup
import ./canvas { Canvas }
import ./cast { Gloat }
import ./layout { gold, ink, purple, rim }
import ./motion { Ease, Key, Track, ticks }
import ./programme { Programme, Turn }

pub const overhead = 292  // How far it's raised.

// Its middle and its lower edge, when it's in the tub.
pub const middle = rim + 38
pub const hem = rim + 80

// The toga has left the tub this many ticks after the last stomp, and is overhead after this many.
pub const grab_ticks = 3
pub const raise_ticks = 12

// Returns the toga's offsets from its place in the tub, from when it's overhead until it's lowered.
// It's still for the splat, so that the tiles that land on it needn't wave.
pub fn flourish(turn: Turn, gloat: Gloat) -> List<Key> {
  raised = ticks(turn.clean) + raise_ticks
  still = ticks(turn.splat()) - 2
  var keys: List<Key> = [Key { tick: raised, value: [0, -overhead], ease: :smooth }], side = 1
  for tick in raised + gloat.swing_ticks..still - gloat.swing_ticks / 2 by gloat.swing_ticks {
    keys.push(Key { tick, value: [side * gloat.across, side * gloat.up - overhead], ease: :smooth })
    side = -side
  }

  keys.push(Key { tick: still, value: [0, -overhead], ease: :smooth })
  keys.push(Key { tick: ticks(turn.lowers()), value: [0, -overhead], ease: :steady })
  keys
}

// Adds the move back into the tub, to the toga's own track or to that of a tile that's on it.
pub fn lower(edit track: Track, turn: Turn, take to: List<Int>) {
  track.shift(ticks(turn.lowers()), ticks(turn.lowers() + 1), to)
}

fn carriage(programme: Programme, worker: Int, gloat: Gloat) -> Track {
  var track = Track(ticks(programme.beats), 0, [0, 0])
  for turn in programme.turns_of(worker) {
    track.hold(ticks(turn.clean) + grab_ticks)
    for key in flourish(turn, gloat) { track.move(key.tick, key.value, key.ease) }
    lower(edit track, turn, [0, 0])
  }

  track
}

// Returns the points of a level edge, from left to right, with waves this high in it.
fn edge(y: Int, half_width: Int, wave: Int) -> List<List<Int>> {
  crests = [0, 7, 10, 7, 0, -7, -10, -7]
  List.filled_by(13, at => [half_width * (at - 6) / 6, y + wave * crests[at % crests.size] / 10])
}

fn cloth(wave: Int) -> List<Int> {
  top = edge(rim + 3, 74, wave)
  (top + edge(hem, 70, wave / 2).reversed() + [top[0]]).flat_map(point => point)
}

fn stripe(wave: Int) -> List<Int> { edge(hem - 7, 67, wave / 2).flat_map(point => point) }

// Makes a shape of the cloth ripple while it's flourished.
fn rippling(programme: Programme, worker: Int, shape: fn(Int) -> List<Int>) -> Track {
  var track = Track(ticks(programme.beats), 0, shape(2))
  for turn in programme.turns_of(worker) {
    track.hold(ticks(turn.clean) + grab_ticks)
    for beat in turn.clean + 1..turn.splat() {
      track.move(ticks(beat), shape(if beat % 2 == 0 { 8 } else { -8 }), :smooth)
    }

    track.move(ticks(turn.splat()), shape(2), :smooth)
  }

  track
}

const stars_beside: List<(Int, Int)> = [(-92, 508), (58, 488), (95, 556), (-36, 486), (-94, 572)]
const star_on_cloth: (Int, Int) = (20, 545)

// A star that twinkles for as long as the toga is spotless and overhead. Odd and even phases take
// it in turns.
fn sparkle(
  programme: Programme,
  worker: Int,
  place: (Int, Int),
  phase: Int,
  canvas: Canvas,
) -> Html {
  var twinkle = Track(ticks(programme.beats), 0, [0])
  for turn in programme.turns_of(worker) {
    twinkle.hold(ticks(turn.clean + 1))
    for beat in turn.clean + 2..turn.splat() {
      twinkle.move(ticks(beat), [if (beat + phase) % 2 == 0 { 130 } else { 30 }])
    }

    twinkle.move(ticks(turn.splat()), [0])
  }

  star: Html = "<path d='M0 -12Q2 -2 12 0Q2 2 0 12Q-2 2 -12 0Q-2 -2 0 -12Z'/>"
  """
    <g transform='translate({place.0} {place.1})' fill='{gold}' stroke='#fff'>{twinkle.transform(:scale, star, canvas)}</g>
    """
}

fn splat() -> Html {
  """
    <g transform='translate(0 {middle})'>
    <path d='M0 -17L9 -36L13 -14L38 -22L21 -3L42 10L17 12L20 34L2 18L-14 36L-14 13L-41 15L-21 -2L-36 -24L-12 -14Z' fill='{gold}' stroke='{ink}' stroke-width='1.5'/>
    <text y='-52' font-size='27' transform='rotate(-7)' fill='#fff' stroke='{ink}' stroke-width='6' paint-order='stroke'>SPLAT!</text></g>
    """
}

// The cloth, with its stripe and its folds.
fn fabric(programme: Programme, worker: Int, class: Str, canvas: Canvas) -> Html {
  """
    <g class='{class}' fill='#fff' stroke='{ink}' stroke-width='2'>{rippling(programme, worker, cloth).polyline(canvas)}</g>
    <g fill='none' stroke='{purple}' stroke-width='5'>{rippling(programme, worker, stripe).polyline(canvas)}</g>
    <path d='M-52 524Q-58 548 -54 572M-22 526Q-26 548 -22 570M22 526Q28 548 24 570M52 524Q58 548 54 572' fill='none' stroke='#e3e6ef' stroke-width='3'/>
    """
}

// Draws around x = 0.
pub fn draw(programme: Programme, worker: Int, gloat: Gloat, canvas: Canvas) -> Html {
  period = ticks(programme.beats)
  turns = programme.turns_of(worker)
  splatted = turns.map(turn => (ticks(turn.splat()) + 1, ticks(turn.splat() + 3)))
  stars = List.filled_by(stars_beside.size, at => {
    sparkle(programme, worker, stars_beside[at], phase: at, canvas)
  })

  content: Html = """
    {fabric(programme, worker, class: "toga", canvas)}{stars}
    {motion.shown_during(period, splatted, splat(), canvas)}
    """

  carriage(programme, worker, gloat).transform(:translate, content, canvas)
}

// Draws the cloth again, to go in front of the tiles from when it leaves the tub until its splat.
// It hides what's behind it, so nothing in it may reach beyond the cloth. Draws around x = 0.
pub fn draw_spotless(programme: Programme, worker: Int, gloat: Gloat, canvas: Canvas) -> Html {
  turns = programme.turns_of(worker)
  held_up = turns.map(turn => (ticks(turn.clean) + grab_ticks, ticks(turn.splat()) + 1))
  star = sparkle(programme, worker, star_on_cloth, phase: 1, canvas)
  content: Html = "{fabric(programme, worker, class: "spotless", canvas)}{star}"
  shown = motion.shown_during(ticks(programme.beats), held_up, content, canvas)
  carriage(programme, worker, gloat).transform(:translate, shown, canvas)
}
