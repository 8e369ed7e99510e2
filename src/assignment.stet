// The market, which is the routing's first solver. It gives each stomp a different tile, at the
// least total cost. This is the method of shortest augmenting paths, which serves one stomp at a
// time, and suits stomps that each have only a few offers.
import random

pub data Offer { tile: Size, cost: Int }

// A way to hand over a tile, at the end of a chain of swaps that's `distance` long.
data Swap { distance: Int, stomp: Size, offer: Offer }

// There are as many tiles as stomps, and the offers leave some way to serve them all.
pub type Market {
  offers: List<List<Offer>>,  // by stomp
  bought: List<Offer?>,       // by stomp
  takers: List<Size?>,        // by tile

  // With these added to the costs, every stomp holds the offer that's cheapest for it.
  surcharges: List<Int>,

  // How many more steps it may take. Its searches take one for each tile that they settle. Once
  // they're spent, it gives up, and no more stomps are served.
  patience: Int,
}

fn is_shorter(a: Swap, b: Swap) -> Bool { a.distance < b.distance }

fn Market.price(self, offer: Offer) -> Int { offer.cost + @surcharges[offer.tile] }

fn Market.has_given_up(self) -> Bool { @patience <= 0 }

// Searches outward from the newcomer until it reaches a tile that has no taker. Returns the best
// way to each tile that it settled, with the free one last.
fn Market.search(self, newcomer: Size) -> Map<Size, Swap> {
  var settled = Map<Size, Swap>(), shortest = Map<Size, Int>(), frontier = Heap<Swap>()
  var stomp = newcomer, spent = 0
  loop {
    for offer in @offers[stomp] {
      distance = spent + @price(offer)
      if shortest.get(offer.tile) is some(known) and known <= distance { continue }
      shortest[offer.tile] = distance
      frontier.push(Swap { distance, stomp, offer }, is_shorter)
    }

    while frontier.peek() is some(stale) and settled.has(stale.offer.tile) {
      frontier.pop(is_shorter)
    }

    nearest = frontier.pop(is_shorter) else panic("there's a way to serve every stomp")
    settled[nearest.offer.tile] = nearest
    stomp = @takers[nearest.offer.tile] else return settled
    held = @bought[stomp] else panic("a taker holds an offer")
    spent = nearest.distance - @price(held)
  }
}

fn Market.serve(edit self, newcomer: Size) {
  settled = @search(newcomer)
  @spend_patience(settled.size)
  var swap = settled.values().last() else panic("a search ends at a tile")
  for tile, reached in settled { @surcharges[tile] += swap.distance - reached.distance }

  // Each stomp along the chain takes a new tile, and passes its old one back.
  loop {
    @takers[swap.offer.tile] = swap.stomp
    given_up = replace(edit @bought[swap.stomp], swap.offer) else return
    swap = settled.get(given_up.tile) else panic("the chain runs through settled tiles")
  }
}

// Neighbors want the same tiles. Served in order, they'd use up all that's free around them, and
// each search would be longer than the last. The order makes no difference to the total cost.
fn Market.serve_all(edit self, take stomps: List<Size>) {
  var rng = random.new(0)
  rng.shuffle(edit stomps)
  for stomp in stomps {
    if @has_given_up() { return }
    @serve(stomp)
  }
}

// Serves every stomp, unless it gives up.
pub fn Market.new(take offers: List<List<Offer>>, patience: Int = Int.max_value()) -> Market {
  size = offers.size
  var market = Market {
    offers,
    bought: List.filled(size, none),
    takers: List.filled(size, none),
    surcharges: List.filled(size, 0),
    patience,
  }

  market.serve_all(List.filled_by(size, stomp => stomp))
  market
}

// Brings it this many steps nearer to giving up.
pub fn Market.spend_patience(edit self, steps: Int) { @patience -= steps }

// Returns each stomp's tile, or none if the market has given up.
pub fn Market.tiles(self) -> List<Size>? {
  if @has_given_up() { return none }
  @tiles_so_far().map(tile => tile else panic("it serves every stomp unless it gives up"))
}

// Returns the tile of each stomp that has been served.
pub fn Market.tiles_so_far(self) -> List<Size?> { @bought.map(offer => offer?.tile) }

// Returns how much the other stomps would lose by giving this tile up.
pub fn Market.surcharge(self, tile: Size) -> Int { @surcharges[tile] }

// Whether this offer would save the stomp more than `margin`. Once none would at a margin of 0,
// none could lower the total. Any offer tempts a stomp that has no tile.
pub fn Market.would_tempt(self, stomp: Size, offer: Offer, margin: Int) -> Bool {
  held = @bought[stomp] else return true
  @price(held) - @price(offer) > margin
}

// Makes more offers to these stomps, and swaps tiles to suit. They all give up their tiles before
// any is served again, since with only one tile free, a search may have to cross the whole market.
pub fn Market.add_offers(edit self, late: Map<Size, List<Offer>>) {
  for stomp, offers in late {
    @offers[stomp].extend(offers)
    if @bought[stomp].take() is some(held) { @takers[held.tile] = none }
  }

  @serve_all(late.keys())
}
