// The tiles of dirt. Each is one element that never fades, and that follows its circuit for ever.
import markup
import ./canvas { Canvas }
import ./circuits { Circuit, Dirt }
import ./contest { Contest }
import ./layout { gold, ink, rim }
import ./motion { Track, ticks }
import ./programme { Programme }
import ./routing { Throw }
import ./toga

// A tile slides under the foot for this many ticks before it's stomped.
const slide_ticks = 5

const footfall_y = rim + 6
const ceiling = 56   // the top of the highest arc
const headroom = 14  // from the middle of a tile to the partition that it's passing

// Where tiles lie on a toga, as offsets from the old stain's place in the middle.
const spots: List<(Int, Int)> = [
  (-42, 4),
  (40, -8),
  (22, 20),
  (-24, -17),
  (58, 12),
  (-20, 21),
  (22, -19),
  (-60, -14),
  (-58, 21),
  (60, -19),
  (41, 22),
  (-43, -20),
  (24, 1),
  (-23, 2),
  (2, 24),
  (-39, 23),
  (-1, -22),
  (-61, 3),
]

// Names a throw by its footfall, which it has to itself.
fn footfall(programme: Programme, throw: Throw) -> (Int, Int) {
  (throw.from, programme.wrap(throw.stomp))
}

// A tile's time in a toga, counted from the beat when that tub is empty.
data Stay { footfall: (Int, Int), arrives: Int, leaves: Int }

// Returns the spot that each throw lands on, which is the first that's free.
fn choose_spots(contest: Contest) -> Map<(Int, Int), Int> {
  programme = contest.programme
  empty_at = programme.empty_tub_beats()
  var stays_by_tub = List.filled(programme.rhythms.size, List<Stay>())
  for circuit in contest.others {
    for index, throw in circuit.throws {
      arrives = programme.wrap(throw.lands() - empty_at[throw.to])
      leaves = arrives + circuit.leaves_after(index, programme.beats) - throw.lands()
      stays_by_tub[throw.to].push(Stay { footfall: footfall(programme, throw), arrives, leaves })
    }
  }

  var chosen = Map<(Int, Int), Int>()
  for stays in stays_by_tub {
    var free_from = List<Int>()
    for stay in stays.sorted_by(each => each.arrives) {
      spot = free_from.find_where(time => time <= stay.arrives) else free_from.size
      free_from.grow_to(spot + 1, 0)
      free_from[spot] = stay.leaves
      chosen[stay.footfall] = spot
    }
  }

  chosen
}

// When the spots run out, tiles pile up a little askew on those below.
fn spot_offset(spot: Int) -> (Int, Int) {
  (x, y) = spots[spot % spots.size]
  skew = spot / spots.size % 3 * 3
  (x + skew, y - skew)
}

fn under_foot(programme: Programme, throw: Throw) -> List<Int> {
  foot = programme.rhythms[throw.from].foot_at(throw.stomp) else panic("a throw has a footfall")
  [layout.tub_x(throw.from) + layout.foot_x(foot), footfall_y]
}

// Whether a worker between the two tubs has his toga up while the tile is over him.
fn passes_a_held_up_toga(programme: Programme, throw: Throw) -> Bool {
  distance = throw.to - throw.from
  for steps in 1..distance.abs() {
    beat = throw.stomp + throw.flight * steps / distance.abs()
    worker = throw.from + steps * distance.sign()
    if [beat, beat + 1].any(time => programme.toga_held_up_at(worker, time) is not none) {
      return true
    }
  }

  false
}

// Returns how far an arc bulges above the straight line from the foot to where the tile lands. A
// longer flight goes higher, but stays below the border. A tile is out of sight while it's behind a
// spotless toga, so one that passes a held-up toga goes as high as it can.
fn bulge(programme: Programme, throw: Throw, landing_y: Int) -> Int {
  shortfall = if passes_a_held_up_toga(programme, throw) {
    0.0
  } else {
    270.0 * F64(0.72).powi(throw.flight - 3)
  }

  variety = programme.wrap(throw.stomp) % 5 * 8
  apex_y = min(F64(ceiling + variety) + shortfall, F64(landing_y - 150))
  root = ((F64(footfall_y) - apex_y).sqrt() + (F64(landing_y) - apex_y).sqrt()) / 2.0
  (root * root).to_int() else panic("an arc's top is above both of its ends")
}

// Returns the least bulge that clears the last partition. The first is easier, since a foot is
// higher than any spot on a toga, and farther from its partition.
fn clearing_bulge(throw: Throw, from_x: Int, landing_x: Int, landing_y: Int) -> Int {
  inner_edge = layout.bay / 2 - layout.partition_half_width
  edge_x = layout.tub_x(throw.to) - (throw.to - throw.from).sign() * inner_edge
  along = F64(edge_x - from_x) / F64(landing_x - from_x)
  straight_y = F64(footfall_y) + along * F64(landing_y - footfall_y)
  needed = (straight_y - F64(layout.partition_top - headroom)) / (4.0 * along * (1.0 - along))
  needed.ceil().to_int() else panic("the partition is between the two ends")
}

// A tile's motion is the sum of a straight path from place to place, an arc and a spin.
type Route { path: Track, arc: Track, spin: Track }

fn Route.of(programme: Programme, circuit: Circuit, offset_of: fn(Throw) -> (Int, Int)) -> Route {
  period = ticks(programme.beats * circuit.loops)
  start = ticks(circuit.throws[0].stomp)
  var path = Track(period, start, under_foot(programme, circuit.throws[0]))
  var arc = Track(period, start, [0, 0]), spin = Track(period, start, [0])
  for index, throw in circuit.throws {
    takes_off = ticks(throw.stomp)
    lands = ticks(throw.lands())
    foot = under_foot(programme, throw)
    if index > 0 { path.move(takes_off, foot) }

    // If the toga is still held up, the tile lands on it there and rides down with it.
    (across, down) = offset_of(throw)
    x = layout.tub_x(throw.to) + across
    y = toga.middle + down
    held_up = programme.toga_held_up_at(throw.to, throw.lands())
    landing_y = if held_up is none { y } else { y - toga.overhead }
    path.move(lands, [x, landing_y])
    if held_up is some(turn) { toga.lower(edit path, turn, [x, y]) }
    path.hold(ticks(circuit.leaves_after(index, programme.beats)) - slide_ticks)

    height = max(bulge(programme, throw, landing_y), clearing_bulge(throw, foot[0], x, landing_y))
    arc.shift(takes_off, (takes_off + lands) / 2, [0, -height], :rise)
    arc.move(lands, [0, 0], :fall)

    // The last throw spins the tile back to the angle that it started at.
    angle = if index == circuit.throws.size - 1 { 0 } else if index % 2 == 0 { 280 } else { -190 }
    spin.shift(takes_off, lands, [angle], :steady)
  }

  Route { path, arc, spin }
}

fn Route.carry(self, content: Html, canvas: Canvas) -> Html {
  spun = @spin.transform(:rotate, content, canvas)
  @path.transform(:translate, @arc.transform(:translate, spun, canvas), canvas)
}

table color(dirt: Dirt) -> Str {
  :wine  => "#7d1435"
  :olive => "#56621a"
  :soot  => "#25232b"
}

fn tile(dirt: Dirt) -> Html {
  """
    <g class='tile {dirt.name}'><rect x='-8' y='-8' width='16' height='16' rx='2.5' fill='{color(dirt)}' stroke='#fff'/>
    <path d='M-4 0V-4H0' fill='none' stroke='#fff' stroke-width='1.5' opacity='.45'/></g>
    """
}

// The old stain is larger, has a gold edge, and trails sparks.
pub fn draw_old_stain(contest: Contest, canvas: Canvas) -> Html {
  route = Route.of(contest.programme, contest.old_stain, _ => (0, 0))
  var sparks = List<Html>()
  for behind in reverse 1..=6 {
    spark: Html = "<circle r='{8 - behind}' fill='{gold}' stroke='#fff'/>"
    sparks.push(route.carry(spark, canvas.ahead(-behind)))
  }

  stain: Html = """
    <g class='tile wine old'><rect x='-14' y='-14' width='28' height='28' rx='4' fill='{gold}' stroke='{ink}' stroke-width='1.5'/>
    <rect x='-10.5' y='-10.5' width='21' height='21' rx='2' fill='{color(:wine)}'/>
    <path d='M-6 0V-6H0' fill='none' stroke='#fff' stroke-width='2' opacity='.55'/></g>
    """

  "{sparks}{route.carry(stain, canvas)}"
}

pub fn draw_others(contest: Contest, canvas: Canvas) -> Html {
  programme = contest.programme
  chosen = choose_spots(contest)
  var tiles = List<Html>()
  for circuit in contest.others {
    route = Route.of(programme, circuit, throw => {
      spot_offset(chosen.get(footfall(programme, throw)) else panic("every throw has a spot"))
    })

    for loop_index in 0..circuit.loops {
      ahead = canvas.ahead(ticks(loop_index * programme.beats))
      tiles.push(route.carry(tile(circuit.dirt), ahead))
    }
  }

  "{tiles}"
}
