// The routing's second solver. It finds every stomp a tile, with as few sat out as can be. Unlike
// the market, it takes no account of how a throw looks. That leaves many ways equally good, so one
// pass can serve many stomps.
//
// A tile has the number of the stomp that throws it. A stomp that takes its own tile is sat out,
// which costs 1, and a throw costs nothing.
//
// This is the primal-dual method for the assignment problem. A stomp that's waiting for a tile is
// served by a chain of swaps, in which it takes another's tile, that one takes a third's, and so on
// as far as a free tile. Two steps take turns until nobody is waiting:
// - `Supply.reprice` finds the shortest chains by Dijkstra's algorithm, and raises the surcharges
//   until those chains have no distance.
// - `Supply.serve` makes the swaps along as many such chains as one breadth-first search finds.

// What can supply a stomp. Its pile is all of the tiles that could land in time for it.
pub data Need {
  arrivals: List<Size>,
  has_leftovers: Bool,  // Its pile is the arrivals, and the pile of the stomp before it too.
  may_sit_out: Bool,
}

// The price of a choice that a stomp doesn't have.
const endless = 1_000_000_000_000_000

type Supply {
  needs: [Need],
  tiles: List<Size?>,   // by stomp
  takers: List<Size?>,  // by tile

  // With these added to the costs, every stomp that has a tile has the cheapest that it could.
  surcharges: List<Int>,
}

// What a stomp would pay for the cheapest tile in its pile, and to sit out.
data Prices { pile: Int, sitting_out: Int }

fn Prices.best(self) -> Int { min(@pile, @sitting_out) }

fn Supply.prices(self) -> List<Prices> {
  var prices = List<Prices>()
  for stomp, need in @needs {
    var pile = if need.has_leftovers { prices[stomp - 1].pile } else { endless }
    for tile in need.arrivals { pile = min(pile, @surcharges[tile]) }
    sitting_out = if need.may_sit_out { @surcharges[stomp] + 1 } else { endless }
    prices.push(Prices { pile, sitting_out })
  }

  prices
}

// A chain of swaps from a waiting stomp, to a tile or to a stomp's pile. Its distance is what it
// would add to the prices that are paid.
data Chain { distance: Int, end: End, index: Size }
type End = tile | pile

fn is_shorter(a: Chain, b: Chain) -> Bool { a.distance < b.distance }

// Dijkstra's algorithm, from all of the waiting stomps at once. A pile is a node of its own, which
// leads to its arrivals and to the pile before it, so that its tiles needn't be listed in full.
type Search {
  shortest: List<List<Int>>,  // by kind of end, and then by index
  frontier: Heap<Chain>,
}

// Notes a chain to this end, if it's the shortest yet. `spent` is the distance so far, less the
// price of the choice that's given up for this one.
fn Search.reach(edit self, end: End, index: Size, spent: Int, price: Int) {
  if price == endless or spent + price >= @shortest[Int(end)][index] { return }
  @shortest[Int(end)][index] = spent + price
  @frontier.push(Chain { distance: spent + price, end, index }, is_shorter)
}

// Carries a chain on from a stomp that's without a tile. It can sit out, or draw from its pile.
fn Search.try_choices(edit self, stomp: Size, prices: Prices, distance: Int) {
  @reach(:tile, stomp, distance - prices.best(), prices.sitting_out)
  @reach(:pile, stomp, distance - prices.best(), prices.pile)
}

// Makes the tiles that are nearest to the waiting stomps dearer, until any tile that a chain can
// reach can be reached at no distance.
fn Supply.reprice(edit self, waiting: [Size]) {
  prices = @prices()
  shortest = List.filled(End.all.size, List.filled(@needs.size, endless))
  var search = Search { shortest, frontier: Heap<Chain>() }, farthest = 0
  for stomp in waiting { search.try_choices(stomp, prices[stomp], distance: 0) }
  while search.frontier.pop(is_shorter) is some(Chain { distance, end, index }) {
    if distance > search.shortest[Int(end)][index] { continue }
    farthest = distance
    match end {
      :tile => if @takers[index] is some(taker) {
        search.try_choices(taker, prices[taker], distance)
      }
      :pile => {
        need = @needs[index]
        spent = distance - prices[index].pile
        for tile in need.arrivals { search.reach(:tile, tile, spent, @surcharges[tile]) }
        if need.has_leftovers {
          search.reach(:pile, index - 1, spent, prices[index - 1].pile)
        }
      }
    }
  }

  for tile, distance in search.shortest[Int(End.tile)] {
    if distance < farthest { @surcharges[tile] += farthest - distance }
  }
}

// The cheapest tiles of every pile, in the order that they could land. Neighboring piles share
// most of theirs, so each pile is a span of one row. Its places are counted from 1.
type Shelf {
  tiles: List<Size>,
  spans: List<(Size, Size)>,  // each stomp's first and last place

  // A union-find structure, for skipping the places that have been emptied. A place that's still
  // full leads to itself, and an empty one to an earlier place. Place 0 stands for none left.
  skips: List<Size>,
}

fn Supply.shelf(self, prices: [Prices]) -> Shelf {
  var tiles = List<Size>(), spans = List<(Size, Size)>(), first: Size = 1
  for stomp, need in @needs {
    price = prices[stomp].pile
    if not need.has_leftovers or price < prices[stomp - 1].pile { first = tiles.size + 1 }
    tiles.extend(need.arrivals.filter(tile => @surcharges[tile] == price))
    spans.push((first, tiles.size))
  }

  Shelf { skips: List.filled_by(tiles.size + 1, place => place), tiles, spans }
}

// Returns the last place that's still full, at or before this one. It halves the path that it
// follows, so that the next call is quicker.
fn Shelf.last_full(edit self, from: Size) -> Size {
  var place = from
  while @skips[place] != place {
    @skips[place] = @skips[@skips[place]]
    place = @skips[place]
  }

  place
}

// Takes the latest tile that's left in this stomp's span, so that it won't have to lie for long.
fn Shelf.take_latest(edit self, stomp: Size) -> Size? {
  (first, last) = @spans[stomp]
  place = @last_full(last)
  if place < first { return none }
  @skips[place] = place - 1
  @tiles[place - 1]
}

// Returns a tile that this stomp could have at its best price, and that nobody has claimed.
fn Shelf.next_choice(edit self, stomp: Size, prices: Prices, claimants: [Size?]) -> Size? {
  if prices.sitting_out == prices.best() and claimants[stomp] is none { return stomp }
  if prices.pile > prices.best() { return none }
  loop {
    tile = try @take_latest(stomp)
    if claimants[tile] is none { return tile }
  }
}

// A stomp that's looking for another tile, on behalf of a waiting one.
data Seeker { stomp: Size, on_behalf_of: Size }

// Serves waiting stomps by chains that have no distance, and at least one if there's such a chain.
// The seekers claim one tile each in turn, so that none of them takes all of a deep pile.
fn Supply.serve(edit self, waiting: [Size]) {
  prices = @prices()
  var shelf = @shelf(prices), claimants = List<Size?>.filled(@needs.size, none)
  var seekers = Deque<Seeker>()
  for stomp in waiting { seekers.push_back(Seeker { stomp, on_behalf_of: stomp }) }
  while seekers.pop_front() is some(seeker) {
    if @tiles[seeker.on_behalf_of] is not none { continue }
    tile = shelf.next_choice(seeker.stomp, prices[seeker.stomp], claimants) else continue
    claimants[tile] = seeker.stomp
    if @takers[tile] is some(taker) {
      seekers.push_back(seeker)
      seekers.push_back(Seeker { ..seeker, stomp: taker })
    } else {
      @hand_down(tile, claimants)
    }
  }
}

// Gives a free tile to its claimant, and its old one to its claimant, and so on down the chain.
fn Supply.hand_down(edit self, free: Size, claimants: [Size?]) {
  var tile = free
  loop {
    claimant = claimants[tile] else panic("the chain runs through claimed tiles")
    @takers[tile] = claimant
    tile = replace(edit @tiles[claimant], tile) else return
  }
}

// Returns each stomp's tile. The needs have to leave some way to serve them all. It starts from
// the throws in `so_far`, but may change any of them.
pub fn complete(needs: [Need], so_far: [Size?]) -> List<Size> {
  size = needs.size
  var supply = Supply {
    needs,
    tiles: List.filled(size, none),
    takers: List.filled(size, none),
    surcharges: List.filled(size, 0),
  }

  for stomp, held in so_far {
    if held is some(tile) and tile != stomp {
      supply.tiles[stomp] = tile
      supply.takers[tile] = stomp
    }
  }

  var waiting: List<Size> = List.filled_by(size, stomp => stomp)
  loop {
    waiting.retain(stomp => supply.tiles[stomp] is none)
    if waiting.is_empty() { break }
    supply.reprice(waiting)
    supply.serve(waiting)
  }

  supply.tiles.map(tile => tile else panic("nobody is waiting"))
}
