import ./samples { Troupe, contest_of }

test "a tile is under the foot at each stomp, and on the toga when it lands" (
  troupe: Troupe,
  seed: u8,
) {
  staged = contest_of(troupe.rhythms(), seed)
  plan = staged.programme
  for circuit in staged.circuits() {
    route = Route.of(plan, circuit, _ => (0, 0))
    for throw in circuit.throws {
      expect route.path.value_at(ticks(throw.stomp)) == under_foot(plan, throw)
      expect route.arc.value_at(ticks(throw.stomp)) == [0, 0]

      is_overhead = plan.turns_of(throw.to)
        .any(turn => turn.splat() <= plan.wrap(throw.lands()) <= turn.lowers())
      expect route.path.value_at(ticks(throw.lands()))
        == [layout.tub_x(throw.to), toga.middle - if is_overhead { toga.overhead } else { 0 }]
    }
  }
}

test "no two tiles lie on one spot" {
  var taken = Set<(Int, Int, Int)>()
  staged = contest_of(samples.rhythms_of(each("LR LR", "L.R. LR. LRLR")), seed: each(0..4))
  plan = staged.programme
  chosen = choose_spots(staged)
  for circuit in staged.others {
    for index, throw in circuit.throws {
      spot = chosen.get(footfall(plan, throw)) else panic("every throw has a spot")
      for beat in throw.lands()..circuit.leaves_after(index, plan.beats) {
        expect not taken.has((throw.to, spot, plan.wrap(beat)))
        taken.add((throw.to, spot, plan.wrap(beat)))
      }
    }
  }
}

test "a tile is lobbed high over a flourish" {
  plan = programme.plan(samples.rhythms_of("L L L"), 2)
  turn = plan.turns[0]
  expect turn.worker == 1

  over = Throw { from: 0, to: 2, stomp: turn.clean + 2, flight: 4 }
  later = Throw { ..over, stomp: turn.resumes() }
  expect rim - bulge(plan, over, toga.middle) < rim - toga.overhead - 100
  expect rim - bulge(plan, later, toga.middle) > rim - toga.overhead
}
