import ./samples { Troupe }

test "a toga is in its tub for stomping, and still overhead for the splat" (
  troupe: Troupe,
  gloat: Gloat,
) {
  plan = programme.plan(troupe.rhythms(), troupe.opening())
  track = carriage(plan, 0, gloat)
  for turn in plan.turns_of(0) {
    expect track.value_at(ticks(turn.clean)) == [0, 0]
    expect track.value_at(ticks(turn.resumes() - 1)) == [0, 0]
    for beat in turn.splat()..=turn.lowers() {
      expect track.value_at(ticks(beat)) == [0, -overhead]
    }
  }
}
