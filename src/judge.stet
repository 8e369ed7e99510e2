// The judge, in profile. For each turn he walks up to the worker's partition, watches him, turns
// his back just too soon, and turns round again just too late.
import markup
import ./canvas { Canvas }
import ./layout { bay, cream, gold, ink, purple }
import ./motion { Track, ticks }
import ./programme { Programme, Turn }

const ground = 708
const turning_ticks = 4
const stride_ticks = 4

// He wants to have watched a worker for this many beats before he looks away.
const watch_beats = 2

// He walks no slower than this many beats for each bay.
const stroll_beats = 6

fn post(turn: Turn) -> Int { (layout.tub_x(turn.worker) + layout.tub_x(turn.decoy())) / 2 }

// Returns 1 if he faces right to see the worker, and -1 if he faces left.
fn toward(turn: Turn) -> Int { turn.worker - turn.decoy() }

// His way from one turn to the next, in ticks. He stays where he is if both have the same post.
data Walk { from: Turn, to: Turn, starts: Int, ends: Int }

fn walks(programme: Programme) -> List<Walk> {
  turns = programme.turns
  List.filled_by(turns.size, index => {
    from = turns[index]
    to = turns[(index + 1) % turns.size]
    spare = programme.wrap(to.looks_away() - watch_beats - from.resumes())
    beats = min(spare, stroll_beats * (post(to) - post(from)).abs() / bay)
    Walk { from, to, starts: ticks(from.resumes()), ends: ticks(from.resumes() + beats) }
  })
}

fn position(programme: Programme) -> Track {
  first = programme.turns[0]
  var track = Track(ticks(programme.beats), ticks(first.looks_away()), [post(first), ground])
  for walk in walks(programme).filter(each => each.ends > each.starts) {
    track.shift(walk.starts, walk.ends, [post(walk.to), ground], :steady)
  }

  track
}

// He's drawn facing right, and mirrored by this scale.
fn facing(programme: Programme) -> Track {
  first = programme.turns[0]
  var track = Track(ticks(programme.beats), ticks(first.looks_away()), [100 * toward(first), 100])
  for walk in walks(programme) {
    turn = walk.from
    away = ticks(turn.looks_away())
    back = ticks(turn.splat() + 1) - turning_ticks
    track.shift(away, away + turning_ticks, [-100 * toward(turn), 100])
    track.shift(back, back + turning_ticks, [100 * toward(turn), 100])
    track.shift(walk.starts - turning_ticks, walk.starts, [100 * toward(walk.to), 100])
  }

  track
}

// Swings between two values while he walks, and rests at their mean.
fn striding(programme: Programme, pose: fn(Int) -> List<Int>) -> Track {
  var track = Track(ticks(programme.beats), ticks(programme.turns[0].looks_away()), pose(0))
  for walk in walks(programme).filter(each => each.ends > each.starts) {
    track.hold(walk.starts)
    var swing = 1
    for tick in walk.starts + stride_ticks / 2..walk.ends by stride_ticks {
      track.move(tick, pose(swing))
      swing = -swing
    }

    track.move(walk.ends, pose(0))
  }

  track
}

fn sandal(programme: Programme, side: Int, canvas: Canvas) -> Html {
  foot: Html = """
    <path d='M{side * 7 - 9} -22V0H{side * 7 + 19}Q{side * 7 + 19} -9 {side * 7 + 3} -11V-22Z' fill='#eebc98'/>
    <path d='M{side * 7 - 10} 0H{side * 7 + 20}M{side * 7 + 7} -9V0' stroke='#8a5a36' stroke-width='4'/>
    """

  stride = striding(programme, swing => [side * swing * 13, 0])
  stride.transform(:translate, foot, canvas)
}

// A purple toga, a wax tablet, a laurel wreath and a nose to look down.
fn portrait(canvas: Canvas) -> Html {
  robe = "M-12 -148Q-34 -140 -33 -100L-36 -18Q0 -10 31 -18Q44 -70 30 -110Q26 -140 12 -146Z"
  """
    <path d='{robe}' fill='{purple}'/><path d='{robe}' fill='{canvas.fill(:grout)}'/>
    <path d='M-22 -140Q-10 -84 34 -72M-32 -96Q-14 -54 33 -44M-33 -24Q0 -16 30 -24' fill='none' stroke='{gold}' stroke-width='5'/>
    <g transform='rotate(-18 40 -110)'><rect x='28' y='-132' width='26' height='34' rx='2' fill='#8a5a36'/>
    <rect x='32' y='-128' width='18' height='26' fill='#f7dfa0' stroke='none'/><path d='M36 -121H46M36 -115H46M36 -109H43' stroke-width='1.5'/></g>
    <path d='M-10 -130Q-14 -96 4 -95L30 -96L30 -108L10 -112L8 -130' fill='#a468b8'/><circle cx='35' cy='-101' r='7' fill='#eebc98'/>
    <g transform='translate(0 -166) rotate(-20)' fill='#eebc98'>
    <path d='M20 -13L40 4Q38 10 24 9Q24 26 4 26A25 25 0 1 1 20 -13Z'/>
    <path d='M-23 -4Q-31 12 -16 20Q-10 10 -12 -2Z' fill='#ddd'/><circle cx='-6' cy='5' r='5'/>
    <circle cx='13' cy='-3' r='6' fill='#fff'/><circle cx='15' cy='-4' r='2' fill='{ink}'/>
    <path d='M12 18Q16 14 22 15' fill='none'/><path d='M6 -12L21 -10' stroke-width='4'/>
    <path d='M-26 -2Q-33 -14 -22 -12Q-26 -26 -13 -18Q-13 -33 -3 -22Q2 -35 8 -23Q18 -29 18 -19Q10 -13 5 -18Q0 -8 -5 -16Q-9 -4 -14 -11Q-16 2 -21 -5Z' fill='#4fa35b' stroke-width='1.5'/></g>
    """
}

// A beam from his eye to the worker whom he's looking at. It's off while he walks.
fn gaze(programme: Programme, canvas: Canvas) -> Html {
  all = walks(programme)
  watches = List.filled_by(all.size, index => {
    next_start = if index + 1 < all.size {
      all[index + 1].starts
    } else {
      all[0].starts + ticks(programme.beats)
    }

    (all[index].ends + 1, next_start - turning_ticks)
  })

  beam: Html = """
    <path d='M16 -176L48 -500L226 -440Z' fill='{canvas.fill(:beam)}' stroke='none'/>
    <path d='M30 -200L88 -318' stroke-width='3' stroke-dasharray='1 9'/>
    """

  motion.shown_during(ticks(programme.beats), watches, beam, canvas)
}

fn verdict(programme: Programme, canvas: Canvas) -> Html {
  spans = programme.turns.map(turn => (ticks(turn.splat() + 2), ticks(turn.resumes())))
  words: Html = """
    <path d='M-44 -62H52Q60 -62 60 -54V-40Q60 -32 52 -32H-52Q-60 -32 -60 -40V-54L-72 -84L-44 -62Z' fill='{cream}' stroke='{ink}' stroke-width='2'/>
    <text y='-41' font-size='17' fill='{ink}'>SORDIDA.</text>
    """

  bubble: Html = "<g transform='translate(104 26)'>{words}</g>"
  motion.shown_during(ticks(programme.beats), spans, bubble, canvas)
}

pub fn draw(programme: Programme, canvas: Canvas) -> Html {
  waddle = striding(programme, swing => [3 * swing]).transform(:rotate, portrait(canvas), canvas)
  sandals = [-1, 1].map(side => sandal(programme, side, canvas))
  body: Html = "{gaze(programme, canvas)}{sandals}{waddle}"
  figure: Html = """
    <ellipse rx='44' ry='7' fill='{ink}' opacity='.18'/>
    <g stroke='{ink}' stroke-width='2'>{facing(programme).transform(:scale, body, canvas)}</g>{verdict(programme, canvas)}
    """

  "<g class='judge'>{position(programme).transform(:translate, figure, canvas)}</g>"
}
