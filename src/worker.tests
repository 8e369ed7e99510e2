import ./samples { Troupe, contest_of }

test "a foot is stamped down on each beat that throws a tile, and on no other" (
  troupe: Troupe,
  seed: u8,
  foot: Foot,
) {
  staged = contest_of(troupe.rhythms(), seed)
  plan = staged.programme
  track = leg(plan, 0, footwork(staged)[0], foot)
  var stamps = List<Int>()
  for beat in 0..plan.beats {
    is_down = track.value_at(ticks(beat))[4..6] == [layout.foot_x(foot), rim - 3]
    if is_down and track.value_at(ticks(beat) - drop_ticks)[5] < rim - 30 { stamps.push(beat) }
  }

  throws = staged.circuits()
    .flat_map(circuit => circuit.throws)
    .filter(throw => throw.from == 0 and plan.rhythms[0].foot_at(throw.stomp) == foot)
  expect stamps == throws.map(throw => plan.wrap(throw.stomp)).sorted()
}

test "the hands keep hold of the toga while it's overhead" (troupe: Troupe, gloat: Gloat) {
  plan = programme.plan(troupe.rhythms(), troupe.opening())
  track = arm(plan, 1, gloat, side: 1)
  for key in toga.flourish(plan.turns_of(1)[0], gloat) {
    expect track.value_at(key.tick)[4..] == [key.value[0] + 62, key.value[1] + toga.hem + 1]
  }
}
