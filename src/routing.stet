// Decides where each stomp sends its tile.
//
// A worker needs a fresh tile before every stomp but his last, so that he's never spotless out of
// turn, and every stomp supplies one. So routing is an assignment of stomps to stomps, around the
// loop. A stomp that's assigned to itself neither needs a tile nor supplies one, and is sat out.
import random
import ./assignment { Market, Offer }
import ./programme { Programme, Turn, is_within_limit, old_stain_flight }
import ./supply { Need }

// How many tubs away a tile can be thrown.
pub const reach = 3

// A tile may have to stay up for the whole of a rival's flourish.
const longest_flight = 20

// The old stain has the clean toga to itself for this long.
const splat_alone = 2

// How long a tile should lie in a toga, so that there's a fair pile to be seen.
const ideal_stay = 11

// A stay that's off by more than this is no uglier. Otherwise one that spanned a very long rest
// would cost more than sitting out.
const worst_stay_error = 100

// How many of each rival's latest stomps are offered at first as the source of a tile.
const sources_per_rival = 16

// This outweighs tens of thousands of the ugliest throws.
const sitting_out_cost = 1_000_000_000

// This is a few seconds of the market's searching, and enough for the largest casts that keep a
// steady pace. Where tiles are short or spare for long stretches, it could otherwise take minutes.
const usual_patience = 2_000_000

// `stomp` is a beat of the first loop, and `flight` is how many beats later the tile lands.
pub data Throw { from: Int, to: Int, stomp: Int, flight: Int }

pub fn Throw.lands(self) -> Int { @stomp + @flight }

pub data Throws { old_stain: List<Throw>, others: List<Throw> }

type Role =
  | plain
  | toss        // It throws the old stain.
  | last(Size)  // It ends the spell of stomping that began with this turn.

data Stomp {
  worker: Int,
  beat: Int,
  since_splat: Int,
  role: Role,
  loft: Int,  // A few more beats in the air, so that the arcs differ.
}

// Every footfall on which a worker has his toga in his tub.
type Stomps {
  all: List<Stomp>,
  by_place: Map<(Int, Int), Size>,
  beats: List<List<Int>>,  // by worker, and in order
}

fn Stomps.of(programme: Programme, edit rng: random.Rng) -> Stomps {
  turns = programme.turns
  var stomps = Stomps { all: [], by_place: Map(), beats: List.filled(programme.rhythms.size, []) }
  for index, turn in turns {
    own_next = turns[(index + programme.rhythms.size) % turns.size]
    toss = turns[(index + 1) % turns.size].toss
    end = turn.splat() + programme.wrap(own_next.clean - turn.splat())
    for time in turn.resumes()..=end {
      if not programme.rhythms[turn.worker].falls_on(time) { continue }
      beat = programme.wrap(time)
      stomps.by_place[(turn.worker, beat)] = stomps.all.size
      stomps.beats[turn.worker].push(beat)
      stomps.all.push(Stomp {
        worker: turn.worker,
        beat,
        since_splat: time - turn.splat(),
        role: if time == end { :last(index) } else if beat == toss { :toss } else { :plain },
        loft: rng.below(3),
      })
    }
  }

  for edit beats in stomps.beats { beats.sort() }
  stomps
}

fn rivals_in_reach(programme: Programme, worker: Int) -> List<Int> {
  var rivals = List<Int>()
  for rival in max(worker - reach, 0)..min(worker + reach + 1, programme.rhythms.size) {
    if rival != worker { rivals.push(rival) }
  }

  rivals
}

fn shortest_flight(from: Int, to: Int) -> Int { 2 + (from - to).abs() }

// A tile lands at least a beat before the stomp that needs it.
fn shortest_lag(from: Int, to: Int) -> Int { shortest_flight(from, to) + 1 }

// Returns the beats from one stomp to another. If they're too close for a throw, the second is the
// next loop's.
fn lag_between(programme: Programme, from: Stomp, to: Stomp) -> Int {
  least = shortest_lag(from.worker, to.worker)
  least + programme.wrap(to.beat - from.beat - least)
}

// Returns the flight that gets a tile from one stomp into the toga in time for another, which is
// `lag` beats later. Returns none if it can't be done. The loft is dropped if there's no time for
// it.
fn flight_between(from: Stomp, to: Stomp, lag: Int) -> Int? {
  until_splat = lag - to.since_splat
  least = max(shortest_flight(from.worker, to.worker), until_splat + splat_alone)
  most = min(longest_flight, lag - 1)
  if least <= most { min(least + from.loft, most) } else { none }
}

fn ugliness(from: Stomp, to: Stomp, lag: Int, flight: Int) -> Int {
  hang = flight - shortest_flight(from.worker, to.worker) - from.loft
  ideal = min(ideal_stay, to.since_splat * 2 / 3)
  stay_error = min((lag - flight - ideal).abs(), worst_stay_error)
  3 * hang * hang + stay_error * stay_error
}

// Offers the rival's stomp that's `lag` beats before this one, if he has one that can supply it.
fn Stomps.offer(self, programme: Programme, to: Stomp, rival: Int, lag: Int) -> Offer? {
  tile = try @by_place.get((rival, programme.wrap(to.beat - lag)))
  from = @all[tile]
  if from.role is :toss { return none }
  Offer { tile, cost: ugliness(from, to, lag, try flight_between(from, to, lag)) }
}

// The old stain stands in for the tile that a last stomp doesn't need.
fn Stomps.toss_of(self, turn: Turn) -> Size {
  @by_place.get((turn.rival, turn.toss)) else panic("a toss is a stomp")
}

// Returns the latest stomps that could supply the tile that this one needs.
fn Stomps.sources(self, programme: Programme, index: Size, edit rng: random.Rng) -> List<Offer> {
  to = @all[index]
  if to.role is :last(turn_index) {
    return [Offer { tile: @toss_of(programme.turns[turn_index]), cost: 0 }]
  }

  var offers = List<Offer>()
  if to.role is :plain { offers.push(Offer { tile: index, cost: sitting_out_cost }) }
  for rival in rivals_in_reach(programme, to.worker) {
    // This goes back from stomp to stomp, since the rests between them may be very long.
    beats = @beats[rival]
    earlier = beats.partition_point(beat => beat < to.beat)
    var found = 0
    for back in 1..=beats.size {
      lag = programme.wrap(to.beat - beats[(earlier - back).floor_mod(beats.size)])
      if lag >= to.since_splat + longest_flight { break }
      offer = @offer(programme, to, rival, lag) else continue
      offers.push(Offer { ..offer, cost: offer.cost + rng.below(12) })
      found += 1
      if found == sources_per_rival { break }
    }
  }

  offers
}

// Returns all that could supply this stomp. What can supply one can supply the rest of its spell,
// so each beat is only searched once.
fn Stomps.need(self, programme: Programme, index: Size) -> Need {
  to = @all[index]
  if to.role is :last(turn_index) {
    toss = @toss_of(programme.turns[turn_index])
    return Need { arrivals: [toss], has_leftovers: false, may_sit_out: false }
  }

  has_leftovers = index > 0 and @all[index - 1].role is not :last(_)
  searched_to = if has_leftovers { @all[index - 1].since_splat } else { -longest_flight }
  var arrivals = List<Size>()
  for rival in rivals_in_reach(programme, to.worker) {
    least = shortest_lag(rival, to.worker)
    for lag in reverse least..least + to.since_splat - searched_to {
      if @offer(programme, to, rival, lag) is some(offer) { arrivals.push(offer.tile) }
    }
  }

  Need { arrivals, has_leftovers, may_sit_out: to.role is :plain }
}

// A stomp whose tile might be had, and how much others want it.
data Spare { tile: Size, surcharge: Int }

fn is_less_wanted(a: Spare, b: Spare) -> Bool { a.surcharge < b.surcharge }

// Finds each stomp the least wanted of all the earlier ones that could supply it, if that might
// save somebody from sitting out. Offering every source from the start would do the same, but is
// ten times slower for 40 workers.
//
// A stomp is found no more than its quota, and leaves the rest for the others in its spell. Each
// find raises the quota, so that one who has thousands to try needs only a few calls.
fn Stomps.earlier_sources(
  self,
  programme: Programme,
  market: Market,
  edit quotas: List<Int>,
) -> Map<Size, List<Offer>> {
  var spares = Heap<Spare>(), late = Map<Size, List<Offer>>()
  for index, to in @all {
    if to.role is :last(_) {
      spares = Heap<Spare>()
      continue
    }

    for tile in @need(programme, index).arrivals {
      spares.push(Spare { tile, surcharge: market.surcharge(tile) }, is_less_wanted)
    }

    quota = quotas[index]
    for _ in 0..quota {
      from = @all[spares.peek()?.tile else break]
      offer = @offer(programme, to, from.worker, lag_between(programme, from, to))
        else panic("an earlier source is still in time")
      if not market.would_tempt(index, offer, margin: sitting_out_cost / 2) { break }
      spares.pop(is_less_wanted)
      late.get_or_insert(index, []).push(offer)
      quotas[index] += 1
    }
  }

  late
}

fn is_anyone_sitting_out(sources: [Size]) -> Bool {
  for index, source in sources {
    if source == index { return true }
  }

  false
}

// Returns the stomp that supplies each one. The market finds the handsomest throws. If it gives up,
// the rest are found with no regard to looks, and no more stomps are sat out for that.
fn Stomps.assign(self, programme: Programme, patience: Int, edit rng: random.Rng) -> List<Size> {
  offers = List.filled_by(@all.size, index => @sources(programme, index, edit rng))
  var market = Market(offers, patience), quotas = List.filled(@all.size, 1)
  while market.tiles() is some(tiles) {
    if not is_anyone_sitting_out(tiles) { return tiles }
    late = @earlier_sources(programme, market, edit quotas)
    if late.is_empty() { return tiles }
    market.spend_patience(@all.size)  // Finding those took a look at every stomp.
    market.add_offers(late)
  }

  needs = List.filled_by(@all.size, index => @need(programme, index))
  supply.complete(needs, market.tiles_so_far())
}

// There's always a way: if every plain stomp is sat out, then each worker's last stomp supplies
// the toss that follows it, and the programme has left time for that.
pub fn route(programme: Programme, edit rng: random.Rng, patience: Int = usual_patience) -> Throws {
  proved require is_within_limit(programme.rhythms.size, programme.beats)

  stomps = Stomps.of(programme, edit rng)
  var throws = Throws { old_stain: [], others: [] }
  for index, source in stomps.assign(programme, patience, edit rng) {
    if source == index { continue }
    from = stomps.all[source]
    to = stomps.all[index]
    throw = Throw { from: from.worker, to: to.worker, stomp: from.beat, flight: old_stain_flight }
    if from.role is :toss {
      throws.old_stain.push(throw)
    } else {
      lag = lag_between(programme, from, to)
      flight = flight_between(from, to, lag) else panic("only possible throws are offered")
      throws.others.push(Throw { ..throw, flight })
    }
  }

  throws
}
