// Tries every way to serve the buyers from this one on.
fn least_cost(offers: [List<Offer>], buyer: Int, taken: [Size]) -> Int? {
  if buyer == offers.size { return 0 }
  totals = offers[buyer].filter(offer => not taken.has(offer.item)).filter_map(offer => {
    offer.cost + try least_cost(offers, buyer + 1, taken + [offer.item])
  })

  totals.min()
}

test "an early buyer gives way to a later one" {
  offers: List<List<Offer>> = [
    [Offer { item: 0, cost: 1 }, Offer { item: 1, cost: 5 }],
    [Offer { item: 0, cost: 9 }],
  ]

  expect Market(offers).items() == [1, 0]
}

expect Market([]).items().is_empty()

// A buyer can always have the item with his own number, so there's a way to serve them all.
fn offers_at(costs: [[u8?; 5]; 5]) -> List<List<Offer>> {
  List.filled_by(5, buyer => {
    var row = List<Offer>()
    for item, cost in costs[buyer] {
      if cost is not none or item == buyer { row.push(Offer { item, cost: cost else 255 }) }
    }

    row
  })
}

fn expect_cheapest(offers: [List<Offer>], items: [Size]) {
  expect items.sorted() == [0, 1, 2, 3, 4]

  var total = 0
  for buyer, item in items {
    total += offers[buyer].first_where(offer => offer.item == item)?.cost else panic("not offered")
  }

  expect least_cost(offers, 0, []) == total
}

test "no other assignment is cheaper" (costs: [[u8?; 5]; 5]) {
  offers = offers_at(costs)
  expect_cheapest(offers, Market(offers).items())
}

test "nor is one if the offers come late" (costs: [[u8?; 5]; 5]) {
  offers = offers_at(costs)
  var market = Market(List.filled_by(5, buyer => offers[buyer].filter(each => each.item == buyer)))
  loop {
    var late = Map<Size, List<Offer>>()
    for buyer, row in offers {
      tempting = row.filter(offer => market.would_tempt(buyer, offer, margin: 0))
      if not tempting.is_empty() { late[buyer] = tempting }
    }

    if late.is_empty() { break }
    market.add_offers(late)
  }

  expect_cheapest(offers, market.items())
}

test "a market serves nobody more once its patience is spent" {
  offers: List<List<Offer>> = List.filled_by(9, item => [Offer { item, cost: 0 }])
  market = Market(offers, patience: 4)
  expect market.has_given_up() and market.items_so_far().count(item => item is not none) == 4
  expect not Market(offers, patience: 10).has_given_up()
}

test "a late offer has to beat the margin" {
  var market = Market([[Offer { item: 0, cost: 9 }], [Offer { item: 1, cost: 9 }]])
  expect not market.would_tempt(0, Offer { item: 1, cost: 4 }, margin: 5)
  expect market.would_tempt(0, Offer { item: 1, cost: 4 }, margin: 4)
  market.add_offers(Map.of_pairs([(0, [Offer { item: 1, cost: 4 }])]))
  expect market.items() == [0, 1]
  expect market.would_tempt(1, Offer { item: 0, cost: 4 }, margin: 4)
  market.add_offers(Map.of_pairs([(1, [Offer { item: 0, cost: 4 }])]))
  expect market.items() == [1, 0]
}
