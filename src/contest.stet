// A whole contest, and the check that it keeps the rules. The check looks only at the finished
// circuits and turns, so the routing is free to change.
part proofs/contest

import random
import ./circuits { Circuit }
import ./programme { Programme, Turn }
import ./rhythm { Rhythm }
import ./routing { Throw }
import ./rules

pub data Contest { programme: Programme, old_stain: Circuit, others: List<Circuit> }

pub fn Contest.circuits(self) -> List<Circuit> { @others + [@old_stain] }

pub fn Contest.throws(self) -> List<Throw> {
  claim result == rules.throws_of(self)

  @circuits().flat_map(circuit => circuit.throws)
}

// The worker whose tub the old stain is in at beat 0, whichever beat the picture opens on.
pub fn Contest.home(self) -> Int { @old_stain.throws[0].from }

pub type Foul =
  | dirt_made_or_destroyed
  | false_footfall
  | visible_join
  | no_clean_moment
  | judge_saw
  | old_stain_strayed
  | old_stain_upstaged

// Plans the loop and its turns. That's quick, whereas staging them can take many seconds.
pub fn schedule(take rhythms: List<Rhythm>, edit rng: random.Rng) -> Programme uses nothing {
  claim if succeeds { result.rhythms == old rhythms }
  claim if succeeds { result.first_beat == 0 }
  claim if succeeds { programme.is_within_limit(result.rhythms.size, result.beats) }
  claim if succeeds {
    result.has_one_turn_at_a_time() and result.passes_the_stain_on()
  }

  opening = rng.below(rhythms.size)
  programme.plan(rhythms, opening)
}

pub fn stage(take plan: Programme, edit rng: random.Rng) -> Contest {
  proved require programme.is_within_limit(plan.rhythms.size, plan.beats)
  claim result.programme == old plan

  // These hold because a contest with a foul stops the program.
  claim result.foul() is none and rules.are_kept(result)

  throws = routing.route(plan, edit rng)
  contest = Contest {
    old_stain: circuits.of_old_stain(throws),
    others: circuits.of_others(plan, throws),
    programme: plan,
  }

  if contest.foul() is some(foul) { panic("the contest broke a rule: {foul}") }
  contest
}

// Returns the first rule that the contest breaks.
pub fn Contest.foul(self) -> Foul? {
  claim if result is none { rules.are_kept(self) }

  if not @rhythms_fit() { return :visible_join }
  if not @tiles_carry_on() { return :dirt_made_or_destroyed }
  if not @footfalls_are_real() { return :false_footfall }
  if not @old_stain_tours() { return :old_stain_strayed }

  for worker, stained in @stained_beats() {
    own_turns = @programme.turns_of(worker)
    if not is_only_spotless_behind_judge(own_turns, stained) { return :judge_saw }
    if own_turns.is_empty() or not own_turns.all(turn => is_spotless_until_splat(turn, stained)) {
      return :no_clean_moment
    }
  }

  if not @old_stain_splats_alone() { return :old_stain_upstaged }

  prove rules.judge_misses_all(self)
  prove rules.everyone_comes_clean(self)
  prove rules.old_stain_tours(self)
  none
}

fn Contest.rhythms_fit(self) -> Bool {
  claim if result { @programme.has_no_join() }

  beats = @programme.beats
  beats > 0 and @programme.rhythms.all(rhythm => beats % rhythm.steps.size == 0)
}

// The tile takes off from the tub that it last landed in, and only after it has landed.
fn carries_on(circuit: Circuit, beats: Int) -> Bool {
  claim result == (circuit.throws.size > 0 and rules.is_unbroken(circuit, beats))

  for index, throw in circuit.throws {
    next = circuit.throws[(index + 1) % circuit.throws.size]
    leaves = circuit.leaves_after(index, beats)
    if next.from != throw.to or not (throw.stomp < throw.lands() < leaves) { return false }
  }

  not circuit.throws.is_empty()
}

fn Contest.tiles_carry_on(self) -> Bool {
  require @programme.beats > 0
  claim if result { rules.conserves_dirt(self) } by {
    prove every circuit in rules.circuits_of(self) {
      rules.is_always_in_one_place(circuit, @programme.beats)
    } by {
      unbroken_is_in_one_place(circuit, @programme.beats)
    }
  }

  @circuits().all(circuit => carries_on(circuit, @programme.beats))
}

// Returns each worker and beat at which he's flourishing, and so can't stomp. That's from after his
// last stomp until he resumes.
pub fn flourishing_beats(turns: [Turn]) -> Set<(Int, Int)> {
  claim every worker: Int, beat: Int {
    result.has((worker, beat)) == rules.is_flourishing(turns, worker, beat)
  }

  var beats = Set<(Int, Int)>()
  for at, turn in turns {
    invariant every worker: Int, beat: Int {
      beats.has((worker, beat)) == rules.is_flourishing(turns[..at], worker, beat)
    }

    for now in turn.clean + 1..turn.resumes() {
      invariant every worker: Int, beat: Int {
        beats.has((worker, beat))
          == (rules.is_flourishing(turns[..at], worker, beat)
            or (worker == turn.worker and turn.clean < beat < now))
      }

      beats.add((turn.worker, now))
    }
  }

  beats
}

// Every throw has a footfall to itself, on a toga that's in its tub, and goes to a rival.
fn Contest.footfalls_are_real(self) -> Bool {
  require @programme.beats > 0
  claim if result { rules.has_real_footfalls(self) }

  throws = @throws()
  flourishing = flourishing_beats(@programme.turns)
  var taken = Set<(Int, Int)>()
  for at, throw in throws {
    invariant every done in 0..at {
      rules.is_fair(throws[done], @programme)
        and taken.has((throws[done].from, @programme.wrap(throws[done].stomp)))
    }

    invariant every later in 0..at, earlier in 0..later {
      not rules.share_a_footfall(throws[earlier], throws[later], @programme.beats)
    }

    footfall = (throw.from, @programme.wrap(throw.stomp))
    is_real = @programme.rhythms[throw.from].falls_on(throw.stomp) and not flourishing.has(footfall)
    is_to_rival = throw.to != throw.from and 0 <= throw.to < @programme.rhythms.size
    if not is_real or not is_to_rival or taken.has(footfall) { return false }
    taken.add(footfall)
  }

  true
}

// There's one old stain, and it makes every splat.
fn Contest.old_stain_tours(self) -> Bool {
  landings = @old_stain.throws.map(throw => (throw.to, throw.lands()))
  @old_stain.loops == 1 and landings == @programme.turns.map(turn => (turn.worker, turn.splat()))
}

// No other tile lands with it.
fn Contest.old_stain_splats_alone(self) -> Bool {
  require @programme.beats > 0
  claim if result {
    every circuit in @others {
      every throw in circuit.throws, turn in @programme.turns {
        not rules.hits(throw, turn, @programme.beats)
      }
    }
  }

  splats = Set.of(@programme.turns.map(turn => (turn.worker, turn.splat())))
  @others.all(circuit => {
    not circuit.throws.any(throw => splats.has((throw.to, @programme.wrap(throw.lands()))))
  })
}

// Returns, for each worker and each beat, whether any tile lies in his toga.
fn Contest.stained_beats(self) -> List<List<Bool>> {
  require @programme.beats > 0
  claim is_grid(result, @programme.rhythms.size, @programme.beats)
  claim every worker in 0..result.size, beat in 0..@programme.beats {
    result[worker][beat] == not rules.is_spotless(self, worker, beat)
  }

  beats = @programme.beats
  all = @circuits()
  var stained = List.filled(@programme.rhythms.size, List.filled(beats, false))
  for at, circuit in all {
    invariant every worker in 0..stained.size, beat in 0..beats {
      stained[worker][beat] == rules.is_stained_by(all[..at], beats, worker, beat)
    }

    mark_circuit(edit stained, circuit, beats)
  }

  stained
}

spec fn is_grid(rows: [List<Bool>], workers: Int, beats: Int) -> Bool {
  rows.size == workers and every row in rows { row.size == beats }
}

fn mark_circuit(edit stained: List<List<Bool>>, circuit: Circuit, beats: Int) {
  require beats > 0
  proved require is_grid(stained, stained.size, beats)
  claim is_grid(stained, (old stained).size, beats)
  claim every worker in 0..stained.size, beat in 0..beats {
    stained[worker][beat]
      == ((old stained)[worker][beat]
        or rules.stains(circuit, circuit.throws.size, beats, worker, beat))
  }

  for index, throw in circuit.throws {
    invariant is_grid(stained, (old stained).size, beats)

    mark_stay(edit stained[throw.to], throw.lands(), circuit.leaves_after(index, beats))
  }
}

fn mark_stay(edit stained: List<Bool>, from: Int, until: Int) {
  require stained.size > 0
  claim stained.size == (old stained).size
  claim every beat in 0..stained.size {
    stained[beat] == ((old stained)[beat] or rules.spans(from, until, stained.size, beat))
  }

  for time in from..until { stained[time.floor_mod(stained.size)] = true }
}

fn is_only_spotless_behind_judge(own_turns: [Turn], stained: [Bool]) -> Bool {
  claim if result {
    every beat in 0..stained.size {
      stained[beat] or any turn in own_turns { rules.is_behind_judge(turn, turn.worker, beat) }
    }
  }

  for beat, is_stained in stained {
    if not is_stained and not own_turns.any(turn => turn.looks_away() < beat < turn.splat()) {
      return false
    }
  }

  true
}

fn is_spotless_until_splat(turn: Turn, stained: [Bool]) -> Bool {
  0 <= turn.clean < turn.splat() <= stained.size and not stained[turn.clean..turn.splat()].has(true)
}
