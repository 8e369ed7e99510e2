// Solves the assignment problem: give each buyer a different item, at the least total cost. This is
// the method of shortest augmenting paths, which suits buyers who each have only a few offers.
import random

pub data Offer { item: Size, cost: Int }

// A way to hand over an item, at the end of a chain of swaps that's `distance` long.
data Swap { distance: Int, buyer: Size, offer: Offer }

// There are as many items as buyers, and the offers leave some way to serve them all.
pub type Market {
  offers: List<List<Offer>>,  // by buyer
  bought: List<Offer?>,       // by buyer
  owners: List<Size?>,        // by item

  // With these added to the costs, every buyer holds the offer that's cheapest for him.
  surcharges: List<Int>,

  // How many more items its searches may settle. Once it's spent, no more buyers are served.
  patience: Int,
}

fn is_shorter(a: Swap, b: Swap) -> Bool { a.distance < b.distance }

fn Market.price(self, offer: Offer) -> Int { offer.cost + @surcharges[offer.item] }

fn Market.held_by(self, buyer: Size) -> Offer { @bought[buyer] else panic("the buyer was served") }

// Searches outward from the newcomer until it reaches an item that nobody owns. Returns the best
// way to each item that it settled, with the free one last.
fn Market.search(self, newcomer: Size) -> Map<Size, Swap> {
  var settled = Map<Size, Swap>(), shortest = Map<Size, Int>(), frontier = Heap<Swap>()
  var buyer = newcomer, spent = 0
  loop {
    for offer in @offers[buyer] {
      distance = spent + @price(offer)
      if shortest.get(offer.item) is some(known) and known <= distance { continue }
      shortest[offer.item] = distance
      frontier.push(Swap { distance, buyer, offer }, is_shorter)
    }

    while frontier.peek() is some(stale) and settled.has(stale.offer.item) {
      frontier.pop(is_shorter)
    }

    nearest = frontier.pop(is_shorter) else panic("there's a way to serve every buyer")
    settled[nearest.offer.item] = nearest
    buyer = @owners[nearest.offer.item] else return settled
    spent = nearest.distance - @price(@held_by(buyer))
  }
}

fn Market.serve(edit self, newcomer: Size) {
  settled = @search(newcomer)
  @patience -= settled.size
  var swap = settled.values().last() else panic("a search ends at an item")
  for item, reached in settled { @surcharges[item] += swap.distance - reached.distance }

  // Each buyer along the chain takes a new item, and passes his old one back.
  loop {
    @owners[swap.offer.item] = swap.buyer
    given_up = replace(edit @bought[swap.buyer], swap.offer) else return
    swap = settled.get(given_up.item) else panic("the chain runs through settled items")
  }
}

// Neighbors want the same items. Served in order, they'd use up all that's free around them, and
// each search would be longer than the last. The order makes no difference to the total cost.
fn Market.serve_all(edit self, take buyers: List<Size>) {
  var rng = random.new(0)
  rng.shuffle(edit buyers)
  for buyer in buyers {
    if @has_given_up() { return }
    @serve(buyer)
  }
}

// Serves every buyer, unless it gives up.
pub fn Market.new(take offers: List<List<Offer>>, patience: Int = Int.max_value()) -> Market {
  size = offers.size
  var market = Market {
    offers,
    bought: List.filled(size, none),
    owners: List.filled(size, none),
    surcharges: List.filled(size, 0),
    patience,
  }

  market.serve_all(List.filled_by(size, buyer => buyer))
  market
}

pub fn Market.has_given_up(self) -> Bool { @patience <= 0 }

// Returns the item of each buyer who has been served.
pub fn Market.items_so_far(self) -> List<Size?> { @bought.map(offer => offer?.item) }

// Returns each buyer's item, if it hasn't given up.
pub fn Market.items(self) -> List<Size> {
  List.filled_by(@bought.size, buyer => @held_by(buyer).item)
}

// Returns how much the other buyers would lose by giving this item up.
pub fn Market.surcharge(self, item: Size) -> Int { @surcharges[item] }

// Whether this offer would save the buyer more than `margin`. Once none would at a margin of 0,
// none could lower the total.
pub fn Market.would_tempt(self, buyer: Size, offer: Offer, margin: Int) -> Bool {
  @price(@held_by(buyer)) - @price(offer) > margin
}

// Makes more offers to these buyers, and swaps items to suit. They all give up their items before
// any is served again, since with only one item free, a search may have to cross the whole market.
pub fn Market.add_offers(edit self, late: Map<Size, List<Offer>>) {
  @patience -= @offers.size  // It takes a look at every buyer to find whom to make them to.
  for buyer, offers in late {
    @offers[buyer].extend(offers)
    @owners[@held_by(buyer).item] = none
    @bought[buyer] = none
  }

  @serve_all(late.keys())
}
