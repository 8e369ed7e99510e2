import ./samples { Troupe, rhythms_of }

test "the turns go out and back along the row" {
  turns = plan(rhythms_of("L L L L L"), 0).turns
  expect turns.map(turn => turn.worker) == [0, 2, 4, 3, 1]
  expect turns.map(turn => turn.decoy()) == [1, 1, 3, 4, 2]
}

test "a turn waits for real footfalls" {
  programme = plan(rhythms_of("L.R. ..L"), 0)
  expect programme.beats == 60
  expect programme.turns == [
    Turn { worker: 0, rival: 1, clean: 4, toss: 11 },
    Turn { worker: 1, rival: 0, clean: 35, toss: 40 },
  ]
}

test "rhythms that seldom line up get several rounds" {
  programme = plan(rhythms_of("LRLRLR. LRLRLRLRLR. LRLR."), 0)
  expect programme.beats == 385 and programme.turns.size == 12
}

test "rhythms that would take for ever to line up are refused" {
  sizes = [101, 103, 107, 109, 113, 127, 131, 137, 139, 149]
  patterns = sizes.map(size => "L".repeat(size)).join(" ")
  expect plan(rhythms_of(patterns), 0) fails TooLarge {}
}

test "exactly the limit is allowed, and a beat more isn't" {
  expect plan(rhythms_of("L {"L".repeat(50_000)}"), 0).beats == 50_000
  expect plan(rhythms_of("L {"L".repeat(50_001)}"), 0) fails TooLarge {}
  expect plan(rhythms_of("L....... ".repeat(50)), 0).beats == 2000
  expect plan(rhythms_of("L ".repeat(62)), 0).beats == 1612
  expect plan(rhythms_of("L ".repeat(63)), 0) fails TooLarge {}
}

test "a long rest counts toward the limit, though the rhythms line up well within it" {
  expect plan(rhythms_of("L L{".".repeat(9999)}"), 0).beats == 50_000
  expect plan(rhythms_of("L L{".".repeat(10_000)}"), 0) fails TooLarge {}
}

test "everyone has a turn, in a loop that every rhythm fits" (troupe: Troupe) {
  programme = plan(troupe.rhythms(), troupe.opening())
  turns = programme.turns
  for worker, rhythm in programme.rhythms {
    expect programme.beats % rhythm.steps.size == 0
    expect turns.any(turn => turn.worker == worker)
  }

  for index, turn in turns {
    next = turns[(index + 1) % turns.size]
    expect next.rival == turn.worker and 1 <= (next.worker - turn.worker).abs() <= 2
    expect turn.looks_away() > 0 and turn.resumes() < programme.beats
    expect programme.wrap(next.looks_away() - turn.resumes()) >= 8
  }
}
