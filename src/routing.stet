// Decides where each stomp sends its tile.
//
// A worker needs a fresh tile before every stomp but his last, so that he's never spotless out of
// turn, and every stomp supplies one. So routing is an assignment of stomps to stomps, around the
// loop. A stomp that's assigned to itself neither needs a tile nor supplies one, and is sat out.
import random
import ./assignment { Market, Offer }
import ./programme { Programme, old_stain_flight }

// How many tubs away a tile can be thrown.
pub const reach = 3

// A tile may have to stay up for the whole of a rival's flourish.
const longest_flight = 20

// The old stain has the clean toga to itself for this long.
const splat_alone = 2

// How long a tile should lie in a toga, so that there's a fair pile to be seen.
const ideal_stay = 11

// How many of each rival's latest stomps are considered as the source of a tile.
const sources_per_rival = 16

// This outweighs any number of ugly throws that it might save.
const sitting_out_cost = 1_000_000_000

// `stomp` is a beat of the first loop, and `flight` is how many beats later the tile lands.
pub data Throw { from: Int, to: Int, stomp: Int, flight: Int }

pub fn Throw.lands(self) -> Int { @stomp + @flight }

pub data Throws { old_stain: List<Throw>, others: List<Throw> }

type Role =
  | plain
  | toss        // It throws the old stain.
  | last(Size)  // It ends the spell of stomping that began with this turn.

data Stomp {
  worker: Int,
  beat: Int,
  since_splat: Int,
  role: Role,
  loft: Int,  // A few more beats in the air, so that the arcs differ.
}

// Every footfall on which a worker has his toga in his tub.
type Stomps { all: List<Stomp>, by_place: Map<(Int, Int), Size> }

fn Stomps.of(programme: Programme, edit rng: random.Rng) -> Stomps {
  turns = programme.turns
  var stomps = Stomps { all: [], by_place: Map() }
  for index, turn in turns {
    own_next = turns[(index + programme.rhythms.size) % turns.size]
    toss = turns[(index + 1) % turns.size].toss
    end = turn.splat() + programme.wrap(own_next.clean - turn.splat())
    for time in turn.resumes()..=end {
      if not programme.rhythms[turn.worker].falls_on(time) { continue }
      beat = programme.wrap(time)
      stomps.by_place[(turn.worker, beat)] = stomps.all.size
      stomps.all.push(Stomp {
        worker: turn.worker,
        beat,
        since_splat: time - turn.splat(),
        role: if time == end { :last(index) } else if beat == toss { :toss } else { :plain },
        loft: rng.below(3),
      })
    }
  }

  stomps
}

fn shortest_flight(from: Stomp, to: Stomp) -> Int { 2 + (from.worker - to.worker).abs() }

// Returns the flight that gets a tile from one stomp into the toga in time for another, which is
// `lag` beats later. Returns none if it can't be done. The loft is dropped if there's no time for
// it.
fn flight_between(from: Stomp, to: Stomp, lag: Int) -> Int? {
  until_splat = lag - to.since_splat
  least = max(shortest_flight(from, to), until_splat + splat_alone)
  most = min(longest_flight, lag - 1)
  if least <= most { min(least + from.loft, most) } else { none }
}

fn ugliness(from: Stomp, to: Stomp, lag: Int, flight: Int) -> Int {
  hang = flight - shortest_flight(from, to) - from.loft
  stay_error = lag - flight - min(ideal_stay, to.since_splat * 2 / 3)
  3 * hang * hang + stay_error * stay_error
}

// Returns the stomps that could supply the tile that this one needs.
fn Stomps.sources(self, programme: Programme, index: Size, edit rng: random.Rng) -> List<Offer> {
  to = @all[index]
  if to.role is :last(turn_index) {
    // The old stain stands in for the tile that the last stomp doesn't need.
    turn = programme.turns[turn_index]
    toss = @by_place.get((turn.rival, turn.toss)) else panic("a toss is a stomp")
    return [Offer { item: toss, cost: 0 }]
  }

  var offers = List<Offer>()
  if to.role is :plain { offers.push(Offer { item: index, cost: sitting_out_cost }) }
  for rival in max(to.worker - reach, 0)..min(to.worker + reach + 1, programme.rhythms.size) {
    if rival == to.worker { continue }
    var found = 0
    for lag in 1..min(to.since_splat + longest_flight, programme.beats) {
      item = @by_place.get((rival, programme.wrap(to.beat - lag))) else continue
      from = @all[item]
      if from.role is :toss { continue }
      flight = flight_between(from, to, lag) else continue
      offers.push(Offer { item, cost: ugliness(from, to, lag, flight) + rng.below(12) })
      found += 1
      if found == sources_per_rival { break }
    }
  }

  offers
}

// There's always a way: if every plain stomp is sat out, then each worker's last stomp supplies
// the toss that follows it, and the programme has left time for that.
pub fn route(programme: Programme, edit rng: random.Rng) -> Throws {
  stomps = Stomps.of(programme, edit rng)
  offers = List.filled_by(stomps.all.size, index => stomps.sources(programme, index, edit rng))
  var throws = Throws { old_stain: [], others: [] }
  for index, source in Market(offers).items() {
    if source == index { continue }
    from = stomps.all[source]
    to = stomps.all[index]
    throw = Throw { from: from.worker, to: to.worker, stomp: from.beat, flight: old_stain_flight }
    if from.role is :toss {
      throws.old_stain.push(throw)
    } else {
      lag = programme.wrap(to.beat - from.beat)
      flight = flight_between(from, to, lag) else panic("only possible throws are offered")
      throws.others.push(Throw { ..throw, flight })
    }
  }

  throws
}
