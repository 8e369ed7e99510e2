import ./assignment { Market, Offer }

const per_worker = 4
const size = 3 * per_worker

// A generated need. Each number below `size` is an arrival, unless it's one of the worker's own.
data Draw { numbers: [u8; 3], has_leftovers: Bool, may_sit_out: Bool }

// If a stomp may not sit out, it and the like stomps of the other workers can pass their tiles
// round. So there's a way to serve them all.
fn needs_of(draws: [Draw; size]) -> List<Need> {
  List.filled_by(size, stomp => {
    draw = draws[stomp]
    var arrivals: List<Size> = draw.numbers.map(number => Int(number) % (2 * size))
    arrivals.retain(tile => tile < size and tile / per_worker != stomp / per_worker)
    if [0, 1, 2].any(worker => not draws[worker * per_worker + stomp % per_worker].may_sit_out) {
      arrivals.push((stomp + per_worker) % size)
    }

    has_leftovers = draw.has_leftovers and stomp % per_worker > 0
    Need { arrivals, has_leftovers, may_sit_out: draw.may_sit_out }
  })
}

fn pile(needs: [Need], stomp: Int) -> List<Size> {
  need = needs[stomp]
  if need.has_leftovers { need.arrivals + pile(needs, stomp - 1) } else { need.arrivals }
}

fn count_sat_out(tiles: [Size]) -> Int {
  List.filled_by(tiles.size, stomp => tiles[stomp] == stomp).count(is_sat_out => is_sat_out)
}

// Returns the tiles that the market finds, if each stomp's choices are listed for it in full.
fn market_tiles(needs: [Need], throw_cost: Int) -> List<Size> {
  market = Market(List.filled_by(needs.size, stomp => {
    var offers = pile(needs, stomp).map(tile => Offer { tile, cost: throw_cost })
    if needs[stomp].may_sit_out { offers.push(Offer { tile: stomp, cost: 1 }) }
    offers
  }))

  market.tiles() else panic("its patience is endless")
}

test "as few sit out as in the market, whatever it starts from" (
  draws: [Draw; size],
  is_kept: [Bool; size],
) {
  needs = needs_of(draws)
  worst = market_tiles(needs, throw_cost: 2)
  tiles =
    complete(needs, List.filled_by(size, at => if is_kept[at] { some(worst[at]) } else { none }))
  expect Set.of(tiles).size == size
  for stomp, tile in tiles {
    expect if tile == stomp { needs[stomp].may_sit_out } else { pile(needs, stomp).has(tile) }
  }

  expect count_sat_out(tiles) == count_sat_out(market_tiles(needs, throw_cost: 0))
}

test "throws that leave nobody waiting are kept" {
  needs = List.filled_by(3, stomp => Need {
    arrivals: [(stomp + 1) % 3, (stomp + 2) % 3],
    has_leftovers: false,
    may_sit_out: true,
  })

  expect complete(needs, [1, 2, 0]) == [1, 2, 0]
  expect complete(needs, [2, 0, 1]) == [2, 0, 1]
}
