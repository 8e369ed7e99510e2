import random
import ./rhythm
import ./samples { Troupe }

test "the circuits make each throw once, and close" (troupe: Troupe, seed: u8) {
  plan = programme.plan(troupe.rhythms(), troupe.opening())
  var rng = random.new(seed), made = List<Throw>()
  throws = routing.route(plan, edit rng)
  for circuit in of_others(plan, throws) + [of_old_stain(throws)] {
    for index, throw in circuit.throws {
      expect throw.to == circuit.throws[(index + 1) % circuit.throws.size].from
      expect throw.lands() < circuit.leaves_after(index, plan.beats)
      made.push(Throw { ..throw, stomp: plan.wrap(throw.stomp) })
    }
  }

  expect made.sorted_by(throw => (throw.from, throw.stomp))
    == (throws.others + throws.old_stain).sorted_by(throw => (throw.from, throw.stomp))
}

test "dealt rhythms have plenty of wine, olive and soot" {
  var rng = random.new(each(0..5))
  plan = programme.plan(rhythm.deal(edit rng, each(2..=5)), 0)
  circuits = of_others(plan, routing.route(plan, edit rng))
  for dirt in Dirt.all {
    expect circuits.filter(circuit => circuit.dirt == dirt).sum(circuit => circuit.loops) >= 2
  }
}
