// The stomps that could be made, and which tiles could supply each of them. A tile has the number
// of the stomp that throws it.
import random
import ./assignment { Offer }
import ./programme { Programme, Turn }
import ./supply { Need }

// How many tubs away a tile can be thrown.
pub const reach = 3

// A tile may have to stay up for the whole of a rival's flourish.
const longest_flight = 20

// The old stain has the clean toga to itself for this long.
const splat_alone = 2

// How long a tile should lie in a toga, so that there's a fair pile to be seen.
const ideal_stay = 11

// A stay that's off by more than this is no uglier. Otherwise one that spanned a very long rest
// would cost more than sitting out.
const worst_stay_error = 100

// How many of each rival's latest tiles a stomp is offered at first.
const first_offers_per_rival = 16

// This outweighs tens of thousands of the ugliest throws.
pub const sitting_out_cost = 1_000_000_000

pub type Role =
  | plain
  | toss        // It throws the old stain.
  | last(Size)  // It ends the spell of stomping that began with this turn.

pub data Stomp {
  worker: Int,
  beat: Int,
  since_splat: Int,
  role: Role,
  loft: Int,  // A few more beats in the air, so that the arcs differ.
}

// Every footfall on which a worker has his toga in his tub. They're listed a spell at a time, and a
// spell runs from one of his splats to his next last stomp.
pub type Stomps {
  programme: read Programme,
  pub readonly all: List<Stomp>,
  by_place: Map<(Int, Int), Size>,  // by worker and beat
}

pub fn Stomps.of(programme: Programme, edit rng: random.Rng) -> Stomps {
  turns = programme.turns
  var stomps = Stomps { programme, all: [], by_place: Map() }
  for index, turn in turns {
    own_next = turns[(index + programme.rhythms.size) % turns.size]
    toss = turns[(index + 1) % turns.size].toss
    end = turn.splat() + programme.wrap(own_next.clean - turn.splat())
    for time in turn.resumes()..=end {
      if not programme.rhythms[turn.worker].falls_on(time) { continue }
      beat = programme.wrap(time)
      stomps.by_place[(turn.worker, beat)] = stomps.all.size
      stomps.all.push(Stomp {
        worker: turn.worker,
        beat,
        since_splat: time - turn.splat(),
        role: if time == end { :last(index) } else if beat == toss { :toss } else { :plain },
        loft: rng.below(3),
      })
    }
  }

  stomps
}

fn shortest_flight(from: Int, to: Int) -> Int { 2 + (from - to).abs() }

// A lag is the beats from the stomp that throws a tile to the one that needs it. The tile lands at
// least a beat before it's needed.
fn shortest_lag(from: Int, to: Int) -> Int { shortest_flight(from, to) + 1 }

// If the two are too close for a throw, the second is the next loop's.
fn Stomps.lag_between(self, from: Stomp, to: Stomp) -> Int {
  least = shortest_lag(from.worker, to.worker)
  least + @programme.wrap(to.beat - from.beat - least)
}

// Returns the flight that gets a tile from one stomp into the toga in time for another, which is
// `lag` beats later. Returns none if it can't be done. The loft is dropped if there's no time for
// it.
fn flight_between(from: Stomp, to: Stomp, lag: Int) -> Int? {
  until_splat = lag - to.since_splat
  least = max(shortest_flight(from.worker, to.worker), until_splat + splat_alone)
  most = min(longest_flight, lag - 1)
  if least <= most { min(least + from.loft, most) } else { none }
}

fn flight_from_pile(from: Stomp, to: Stomp, lag: Int) -> Int {
  flight_between(from, to, lag) else panic("every tile in a stomp's pile can land in time for it")
}

fn ugliness(from: Stomp, to: Stomp, lag: Int) -> Int {
  flight = flight_from_pile(from, to, lag)
  hang = flight - shortest_flight(from.worker, to.worker) - from.loft
  ideal = min(ideal_stay, to.since_splat * 2 / 3)
  stay_error = min((lag - flight - ideal).abs(), worst_stay_error)
  3 * hang * hang + stay_error * stay_error
}

// Returns how long a tile from this stomp's pile would fly.
pub fn Stomps.flight(self, tile: Size, to: Stomp) -> Int {
  flight_from_pile(@all[tile], to, @lag_between(@all[tile], to))
}

// Offers a stomp a tile from its pile. The uglier the throw, the more it costs.
pub fn Stomps.offer(self, tile: Size, to: Stomp) -> Offer {
  Offer { tile, cost: ugliness(@all[tile], to, @lag_between(@all[tile], to)) }
}

// A stomp's pile is all of the tiles that could land in time for it. What's in time for one stomp
// is in time for the rest of its spell, so the pile only grows, and each beat is searched once.
//
// This is one rival's share of the pile, in the order that he throws it. Its times are counted from
// the splat that began the spell.
type Share { rival: Int, tiles: List<Size> = [], thrown: List<Int> = [], unsearched_from: Int }

fn Stomps.empty_pile(self, worker: Int) -> List<Share> {
  var shares = List<Share>()
  for rival in max(worker - reach, 0)..min(worker + reach + 1, @programme.rhythms.size) {
    if rival != worker {
      shares.push(Share { rival, unsearched_from: -longest_flight })
    }
  }

  shares
}

// Adds the rival's tiles that are newly in time for this stomp. The old stain is never one.
fn Stomps.top_up(self, edit share: Share, to: Stomp) {
  latest = to.since_splat - shortest_lag(share.rival, to.worker)
  for thrown in share.unsearched_from..=latest {
    lag = to.since_splat - thrown
    tile = @by_place.get((share.rival, @programme.wrap(to.beat - lag))) else continue
    if @all[tile].role is :toss or flight_between(@all[tile], to, lag) is none { continue }
    share.tiles.push(tile)
    share.thrown.push(thrown)
  }

  share.unsearched_from = latest + 1
}

// Adds offers of the share's latest tiles, from less than a loop ago. Each costs a little more at
// random, so that the seed settles close calls.
fn Stomps.offer_latest(
  self,
  edit offers: List<Offer>,
  share: Share,
  to: Stomp,
  edit rng: random.Rng,
) {
  for at in reverse max(share.tiles.size - first_offers_per_rival, 0)..share.tiles.size {
    tile = share.tiles[at]
    lag = to.since_splat - share.thrown[at]
    if lag >= @programme.beats { return }
    offers.push(Offer { tile, cost: ugliness(@all[tile], to, lag) + rng.below(12) })
  }
}

fn Stomps.toss_of(self, turn: Turn) -> Size {
  @by_place.get((turn.rival, turn.toss)) else panic("a toss is a stomp")
}

// What can supply each stomp. Its need has its whole pile, and its first offers have only the
// latest of that, with their costs. Both say whether it may be sat out.
pub data Choices { needs: List<Need>, first_offers: List<List<Offer>> }

pub fn Stomps.choices(self, edit rng: random.Rng) -> Choices {
  var needs = List<Need>(), first_offers = List<List<Offer>>(), pile = List<Share>()
  for stomp, to in @all {
    // A last stomp leaves no tile behind, so it's paired with the one that no other stomp may have:
    // the old stain that began its spell.
    if to.role is :last(turn_index) {
      toss = @toss_of(@programme.turns[turn_index])
      needs.push(Need { arrivals: [toss], has_leftovers: false, may_sit_out: false })
      first_offers.push([Offer { tile: toss, cost: 0 }])
      pile.clear()
      continue
    }

    var need = Need {
      arrivals: [],
      has_leftovers: not pile.is_empty(),
      may_sit_out: to.role is :plain,
    }

    var offers = List<Offer>()
    if not need.has_leftovers { pile = @empty_pile(to.worker) }
    if need.may_sit_out { offers.push(Offer { tile: stomp, cost: sitting_out_cost }) }
    for edit share in pile {
      leftovers = share.tiles.size
      @top_up(edit share, to)
      need.arrivals.extend(share.tiles[leftovers..])
      @offer_latest(edit offers, share, to, edit rng)
    }

    needs.push(need)
    first_offers.push(offers)
  }

  Choices { needs, first_offers }
}
