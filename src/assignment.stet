// Solves the assignment problem: give each buyer a different item, at the least total cost. This is
// the method of shortest augmenting paths, which suits buyers who each have only a few offers.

pub data Offer { item: Size, cost: Int }

// A way to hand over an item, at the end of a chain of swaps that's `distance` long.
data Swap { distance: Int, buyer: Size, offer: Offer }

type Market {
  bought: List<Offer?>,  // by buyer
  owners: List<Size?>,   // by item

  // With these added to the costs, every buyer holds the offer that's cheapest for him.
  surcharges: List<Int>,
}

fn is_shorter(a: Swap, b: Swap) -> Bool { a.distance < b.distance }

fn Market.price(self, offer: Offer) -> Int { offer.cost + @surcharges[offer.item] }

// Searches outward from the newcomer until it reaches an item that nobody owns. Returns the best
// way to each item that it settled, with the free one last.
fn Market.search(self, offers: [List<Offer>], newcomer: Size) -> Map<Size, Swap> {
  var settled = Map<Size, Swap>(), shortest = Map<Size, Int>(), frontier = Heap<Swap>()
  var buyer = newcomer, spent = 0
  loop {
    for offer in offers[buyer] {
      distance = spent + @price(offer)
      if shortest.get(offer.item) is some(known) and known <= distance { continue }
      shortest[offer.item] = distance
      frontier.push(Swap { distance, buyer, offer }, is_shorter)
    }

    while frontier.peek() is some(stale) and settled.has(stale.offer.item) {
      frontier.pop(is_shorter)
    }

    nearest = frontier.pop(is_shorter) else panic("there's a way to serve every buyer")
    settled[nearest.offer.item] = nearest
    buyer = @owners[nearest.offer.item] else return settled
    spent = nearest.distance - @price(@bought[buyer] else panic("an owner has bought his item"))
  }
}

fn Market.serve(edit self, offers: [List<Offer>], newcomer: Size) {
  settled = @search(offers, newcomer)
  var swap = settled.values().last() else panic("a search ends at an item")
  for item, reached in settled { @surcharges[item] += swap.distance - reached.distance }

  // Each buyer along the chain takes a new item, and passes his old one back.
  loop {
    @owners[swap.offer.item] = swap.buyer
    given_up = replace(edit @bought[swap.buyer], swap.offer) else return
    swap = settled.get(given_up.item) else panic("the chain runs through settled items")
  }
}

// Returns each buyer's item. There are as many items as buyers, and some way to serve them all.
pub fn cheapest(offers: [List<Offer>]) -> List<Size> {
  var market = Market {
    bought: List.filled(offers.size, none),
    owners: List.filled(offers.size, none),
    surcharges: List.filled(offers.size, 0),
  }

  for buyer in 0..offers.size { market.serve(offers, buyer) }
  market.bought.map(offer => offer?.item else panic("every buyer was served"))
}
