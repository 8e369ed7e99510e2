// Tries every way to serve the buyers from this one on.
fn least_cost(offers: [List<Offer>], buyer: Int, taken: [Size]) -> Int? {
  if buyer == offers.size { return 0 }
  totals = offers[buyer].filter(offer => not taken.has(offer.item)).filter_map(offer => {
    offer.cost + try least_cost(offers, buyer + 1, taken + [offer.item])
  })

  totals.min()
}

test "an early buyer gives way to a later one" {
  offers: List<List<Offer>> = [
    [Offer { item: 0, cost: 1 }, Offer { item: 1, cost: 5 }],
    [Offer { item: 0, cost: 9 }],
  ]

  expect cheapest(offers) == [1, 0]
}

expect cheapest([]).is_empty()

test "no other assignment is cheaper" (costs: [[u8?; 5]; 5]) {
  // A buyer can always have the item with his own number, so there's a way to serve them all.
  offers = List.filled_by(5, buyer => {
    var row = List<Offer>()
    for item, cost in costs[buyer] {
      if cost is not none or item == buyer { row.push(Offer { item, cost: cost else 255 }) }
    }

    row
  })

  items = cheapest(offers)
  expect items.sorted() == [0, 1, 2, 3, 4]

  var total = 0
  for buyer, item in items {
    total += offers[buyer].first_where(offer => offer.item == item)?.cost else panic("not offered")
  }

  expect least_cost(offers, 0, []) == total
}
