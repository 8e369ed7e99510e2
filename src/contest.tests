import ./samples { Troupe, contest_of, rhythms_of }

fn staged(patterns: Str) -> Contest { contest_of(rhythms_of(patterns)) }

test "any troupe can be staged" (troupe: Troupe, seed: u8) {
  expect contest_of(troupe.rhythms(), seed).foul() is none
}

test "the most lopsided troupes can be staged" {
  slow = "L" + ".".repeat(each(1, 9, 40))
  patterns = each("LR {slow}", "{slow} {slow}", "{slow} LR {slow}", "LR LR LR LR {slow}")
  expect staged(patterns).foul() is none
}

test "a troupe that the market gives up on can be staged" (troupe: Troupe, seed: u8, patience: u8) {
  plan = programme.plan(troupe.rhythms(), troupe.opening())
  var rng = random.new(seed)
  throws = routing.route(plan, edit rng, patience)
  old_stain = circuits.of_old_stain(throws)
  others = circuits.of_others(plan, throws)
  expect Contest { programme: plan, old_stain, others }.foul() is none
}

test "the check sees a tile that lands in one tub and leaves another" {
  var contest = staged("L.R. LR. LR..")
  edit throw = contest.others[0].throws[0]
  throw.to = 3 - throw.from - throw.to
  expect contest.foul() == :dirt_made_or_destroyed
}

test "the check sees a tile that leaves before it has landed" {
  var contest = staged("L.R. LR. LR..")
  contest.others[0].throws[0].flight += contest.programme.beats
  expect contest.foul() == :dirt_made_or_destroyed
}

test "the check sees a tile that's nowhere" {
  var contest = staged("L.R. LR. LR..")
  contest.others.push(Circuit { dirt: :soot, loops: 1, throws: [] })
  expect contest.foul() == :dirt_made_or_destroyed
}

test "the check sees a tile that takes off in a rest, and two that share a footfall" {
  var offbeat = staged("L.R. L.R."), doubled = staged("L.R. L.R.")
  offbeat.old_stain.throws[0].stomp += 1
  expect offbeat.foul() == :false_footfall
  doubled.others.push(doubled.others[0])
  expect doubled.foul() == :false_footfall
}

test "the check sees a stomp on a toga that's overhead" {
  var contest = staged("LR LR")
  turn = contest.programme.turns[0]
  contest.programme.turns.push(Turn { ..turn, clean: turn.clean - 1 })
  expect contest.foul() == :false_footfall
}

test "the check sees a rhythm that's cut short by the join" {
  var contest = staged("L.R. L.R.")
  contest.programme.beats += 2
  expect contest.foul() == :visible_join
}

test "the check sees a toga that's clean under the judge's nose" {
  var contest = staged("L.R. LR. LR..")
  contest.others.clear()
  expect contest.foul() == :judge_saw
}

test "the check sees a toga that's flourished with a stain on it" {
  var contest = staged("L.R. L.R.")
  turn = contest.programme.turns[0]
  for edit circuit in contest.others {
    for edit throw in circuit.throws {
      if throw.from == turn.rival and contest.programme.wrap(throw.stomp) == turn.clean {
        throw.flight = 3
      }
    }
  }

  expect contest.foul() == :no_clean_moment
}

test "the check sees an old stain that misses its splat" {
  var contest = staged("L.R. L.R.")
  contest.old_stain.throws[0].flight += 1
  expect contest.foul() == :old_stain_strayed
}

test "the check sees a tile that lands with the old stain" {
  var contest = staged("L.R. L.R.")
  turn = contest.programme.turns[0]
  for edit circuit in contest.others {
    for edit throw in circuit.throws {
      if throw.from == turn.rival and contest.programme.wrap(throw.stomp) == turn.clean {
        throw.flight = turn.splat() - turn.clean
      }
    }
  }

  expect contest.foul() == :old_stain_upstaged
}
