import ./rhythm
import ./samples { Troupe, rhythms_of }

// Returns how many footfalls each worker sits out.
fn sat_out(plan: Programme) -> List<Int> {
  var rng = random.new(1)
  throws = route(plan, edit rng)
  made = throws.old_stain + throws.others
  possible = Stomps.of(plan, edit rng).all
  List.filled_by(plan.rhythms.size, worker => {
    possible.count(stomp => stomp.worker == worker) - made.count(throw => throw.from == worker)
  })
}

test "balanced rhythms are kept to the beat" {
  expect sat_out(programme.plan(rhythms_of("L.R. L.R."), 0)) == [0, 0]
  expect sat_out(programme.plan(rhythms_of("L.R. LR. L..R.."), 0)) == [0, 0, 0]
}

test "three or more dealt rhythms are kept to the beat" {
  var rng = random.new(each(0..10))
  plan = programme.plan(rhythm.deal(edit rng, each(3..=6)), 0)
  expect sat_out(plan).sum() == 0
}

test "a worker who outpaces his only rival sits some footfalls out" {
  [hare, tortoise] = sat_out(programme.plan(rhythms_of("LR L..."), 0)) else panic("two workers")
  expect hare > 0 and tortoise == 0
}

test "everyone catches as many tiles as he throws" (troupe: Troupe, seed: u8) {
  plan = programme.plan(troupe.rhythms(), troupe.opening())
  var rng = random.new(seed)
  throws = route(plan, edit rng)
  expect throws.old_stain.map(throw => (throw.lands(), throw.to))
    == plan.turns.map(turn => (turn.splat(), turn.worker))

  expect throws.others.all(throw => 1 <= (throw.to - throw.from).abs() <= reach)
  expect throws.others.map(throw => throw.from).sorted()
    == throws.others.map(throw => throw.to).sorted()
}

test "a loft never rules a throw out" {
  from = Stomp { worker: 0, beat: 0, since_splat: 30, role: :plain, loft: each(0..3) }
  to = Stomp { ..from, worker: 1, since_splat: 7 }

  // The tile has to stay up until two beats after the splat, and can stay up for 20.
  expect flight_between(from, to, lag: 25) == 20
  expect flight_between(from, to, lag: 26) is none
}
