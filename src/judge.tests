import ./samples { Troupe }

test "the judge has his back to each flourish, and faces the worker before and after" (
  troupe: Troupe,
) {
  plan = programme.plan(troupe.rhythms(), troupe.opening())
  places = position(plan)
  scales = facing(plan)
  for turn in plan.turns {
    // This is how far in front of him the worker is, in hundredths of a pixel.
    ahead = List.filled_by(ticks(turn.lowers() - turn.looks_away()), index => {
      tick = ticks(turn.looks_away()) + index
      (layout.tub_x(turn.worker) - places.value_at(tick)[0]) * scales.value_at(tick)[0]
    })

    spotless =
      ahead[ticks(turn.clean - turn.looks_away())..=ticks(turn.splat() - turn.looks_away())]
    expect spotless.all(distance => distance == -100 * bay / 2)
    expect ahead.first() == 100 * bay / 2 and ahead.last() == 100 * bay / 2
  }
}

test "the judge never walks backward" (troupe: Troupe) {
  plan = programme.plan(troupe.rhythms(), troupe.opening())
  scales = facing(plan)
  for walk in walks(plan) {
    expect (post(walk.to) - post(walk.from)) * scales.value_at(walk.starts)[0] >= 0
    expect walk.ends > walk.starts or post(walk.to) == post(walk.from)
  }
}
