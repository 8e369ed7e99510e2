// Tries every way to serve the stomps from this one on.
fn least_cost(offers: [List<Offer>], stomp: Int, taken: [Size]) -> Int? {
  if stomp == offers.size { return 0 }
  totals = offers[stomp].filter(offer => not taken.has(offer.tile)).filter_map(offer => {
    offer.cost + try least_cost(offers, stomp + 1, taken + [offer.tile])
  })

  totals.min()
}

test "an early stomp gives way to a later one" {
  offers: List<List<Offer>> = [
    [Offer { tile: 0, cost: 1 }, Offer { tile: 1, cost: 5 }],
    [Offer { tile: 0, cost: 9 }],
  ]

  expect Market(offers).tiles() == [1, 0]
}

expect Market([]).tiles()?.size == 0

// A stomp can always have the tile with its own number, so there's a way to serve them all.
fn offers_at(costs: [[u8?; 5]; 5]) -> List<List<Offer>> {
  List.filled_by(5, stomp => {
    var row = List<Offer>()
    for tile, cost in costs[stomp] {
      if cost is not none or tile == stomp { row.push(Offer { tile, cost: cost else 255 }) }
    }

    row
  })
}

fn expect_cheapest(offers: [List<Offer>], market: Market) {
  tiles = market.tiles() else panic("its patience is endless")
  expect tiles.sorted() == [0, 1, 2, 3, 4]

  var total = 0
  for stomp, tile in tiles {
    total += offers[stomp].first_where(offer => offer.tile == tile)?.cost else panic("not offered")
  }

  expect least_cost(offers, 0, []) == total
}

test "no other assignment is cheaper" (costs: [[u8?; 5]; 5]) {
  offers = offers_at(costs)
  expect_cheapest(offers, Market(offers))
}

test "no other assignment is cheaper, even if the offers come late" (costs: [[u8?; 5]; 5]) {
  offers = offers_at(costs)
  var market = Market(List.filled_by(5, stomp => offers[stomp].filter(each => each.tile == stomp)))
  loop {
    var late = Map<Size, List<Offer>>()
    for stomp, row in offers {
      tempting = row.filter(offer => market.would_tempt(stomp, offer, margin: 0))
      if not tempting.is_empty() { late[stomp] = tempting }
    }

    if late.is_empty() { break }
    market.add_offers(late)
  }

  expect_cheapest(offers, market)
}

test "a market serves nobody more once its patience is spent" {
  offers: List<List<Offer>> = List.filled_by(9, tile => [Offer { tile, cost: 0 }])
  market = Market(offers, patience: 4)
  expect market.tiles() is none and market.tiles_so_far().count(tile => tile is not none) == 4
  expect Market(offers, patience: 10).tiles() is not none
}

test "a market that has given up takes late offers, but serves nobody" {
  offer = Offer { tile: 0, cost: 0 }
  var market = Market([[offer]], patience: 9)
  market.spend_patience(8)
  market.add_offers(Map.of_pairs([(0, [offer])]))
  expect market.tiles() is none and market.tiles_so_far()[0] is none
  expect market.would_tempt(0, offer, margin: 0)
}

test "a late offer has to beat the margin" {
  var market = Market([[Offer { tile: 0, cost: 9 }], [Offer { tile: 1, cost: 9 }]])
  expect not market.would_tempt(0, Offer { tile: 1, cost: 4 }, margin: 5)
  expect market.would_tempt(0, Offer { tile: 1, cost: 4 }, margin: 4)
  market.add_offers(Map.of_pairs([(0, [Offer { tile: 1, cost: 4 }])]))
  expect market.tiles() == [0, 1]
  expect market.would_tempt(1, Offer { tile: 0, cost: 4 }, margin: 4)
  market.add_offers(Map.of_pairs([(1, [Offer { tile: 0, cost: 4 }])]))
  expect market.tiles() == [1, 0]
}
