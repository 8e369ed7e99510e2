// The rules of the contest, as they would be seen on each beat. Only claims use them. The check in
// contest.stet is proved to pass only what keeps them, so don't have the two share their helpers.
// All that they have in common is a turn's timetable.
import ./circuits { Circuit }
import ./contest { Contest }
import ./programme { Programme, Turn }
import ./routing { Throw }

pub spec fn circuits_of(contest: Contest) -> [Circuit] { contest.others + [contest.old_stain] }

pub spec fn landing(throw: Throw) -> Int { throw.stomp + throw.flight }

// Returns when a tile makes this throw. The one after its last is its first again, on the next lap.
pub spec fn takeoff(circuit: Circuit, index: Int, beats: Int) -> Int {
  if circuit.throws.get(index) is some(throw) { return throw.stomp }
  (circuit.throws.first()?.stomp else 0) + circuit.loops * beats
}

// Whether a tile is in the air on this throw, or lying where this throw put it.
pub spec fn is_on_leg(circuit: Circuit, index: Int, beats: Int, time: Int) -> Bool {
  takeoff(circuit, index, beats) <= time < takeoff(circuit, index + 1, beats)
}

// A tile flies, lands, lies there for a while, and takes off from the same tub.
pub spec fn is_unbroken(circuit: Circuit, beats: Int) -> Bool {
  every index, throw in circuit.throws {
    throw.stomp < landing(throw) < takeoff(circuit, index + 1, beats)
      and throw.to == circuit.throws[(index + 1) % circuit.throws.size].from
  }
}

// On each beat of its lap, a tile is neither missing nor in two places.
pub spec fn is_always_in_one_place(circuit: Circuit, beats: Int) -> Bool {
  size = circuit.throws.size
  start = takeoff(circuit, 0, beats)
  size > 0 and circuit.loops > 0 and every time in start..start + circuit.loops * beats {
    (any index in 0..size { is_on_leg(circuit, index, beats, time) })
      and every a in 0..size, b in 0..size {
        if is_on_leg(circuit, a, beats, time) and is_on_leg(circuit, b, beats, time) { a == b }
      }
  }
}

// Dirt is never made or destroyed.
pub spec fn conserves_dirt(contest: Contest) -> Bool {
  beats = contest.programme.beats
  every circuit in circuits_of(contest) {
    is_unbroken(circuit, beats) and is_always_in_one_place(circuit, beats)
  }
}

pub spec fn throws_of(contest: Contest) -> [Throw] {
  circuits_of(contest).flat_map(circuit => circuit.throws)
}

// Returns the beat of the first loop that looks the same as this time.
pub spec fn in_loop(time: Int, beats: Int) -> Int {
  if beats > 0 { time.floor_mod(beats) } else { time }
}

// Whether the worker is between a last stomp and having his toga back in his tub.
pub spec fn is_flourishing(turns: [Turn], worker: Int, beat: Int) -> Bool {
  any turn in turns { turn.worker == worker and turn.clean < beat < turn.resumes() }
}

// It starts on a footfall of its worker's rhythm, with his toga under him, and goes to a rival.
pub spec fn is_fair(throw: Throw, programme: Programme) -> Bool {
  workers = programme.rhythms.size
  0 <= throw.from < workers
    and 0 <= throw.to < workers
    and throw.to != throw.from
    and programme.rhythms[throw.from].is_footfall(throw.stomp)
    and not is_flourishing(programme.turns, throw.from, in_loop(throw.stomp, programme.beats))
}

pub spec fn share_a_footfall(a: Throw, b: Throw, beats: Int) -> Bool {
  a.from == b.from and in_loop(a.stomp, beats) == in_loop(b.stomp, beats)
}

// Each tile takes off from a real footfall, which it has to itself.
pub spec fn has_real_footfalls(contest: Contest) -> Bool {
  throws = throws_of(contest)
  (every throw in throws { is_fair(throw, contest.programme) })
    and every later in 0..throws.size, earlier in 0..later {
      not share_a_footfall(throws[earlier], throws[later], contest.programme.beats)
    }
}

// Whether a tile that lies from one time until another is there on this beat of some loop.
pub spec fn spans(from: Int, until: Int, beats: Int, beat: Int) -> Bool {
  any time in from..until { in_loop(time, beats) == beat }
}

// Whether one of the circuit's first `count` throws leaves a tile in this toga on this beat.
pub spec fn stains(circuit: Circuit, count: Int, beats: Int, worker: Int, beat: Int) -> Bool {
  any index in 0..min(count, circuit.throws.size) {
    circuit.throws[index].to == worker
      and spans(landing(circuit.throws[index]), takeoff(circuit, index + 1, beats), beats, beat)
  }
}

pub spec fn is_stained_by(circuits: [Circuit], beats: Int, worker: Int, beat: Int) -> Bool {
  any circuit in circuits { stains(circuit, circuit.throws.size, beats, worker, beat) }
}

pub spec fn is_spotless(contest: Contest, worker: Int, beat: Int) -> Bool {
  not is_stained_by(circuits_of(contest), contest.programme.beats, worker, beat)
}

// Whether the worker has made his last stomp, and the old stain has yet to hit. The judge is turned
// away for all of that time.
pub spec fn is_behind_judge(turn: Turn, worker: Int, beat: Int) -> Bool {
  turn.worker == worker and turn.clean <= beat < turn.splat()
}

// The judge never sees a spotless toga.
pub spec fn judge_misses_all(contest: Contest) -> Bool {
  every worker in 0..contest.programme.rhythms.size, beat in 0..contest.programme.beats {
    if is_spotless(contest, worker, beat) {
      any turn in contest.programme.turns { is_behind_judge(turn, worker, beat) }
    }
  }
}

pub spec fn is_clean_moment(contest: Contest, turn: Turn) -> Bool {
  0 <= turn.clean < turn.splat() <= contest.programme.beats
    and every beat in turn.clean..turn.splat() { is_spotless(contest, turn.worker, beat) }
}

// Everyone has a turn, and is spotless throughout each one.
pub spec fn everyone_comes_clean(contest: Contest) -> Bool {
  turns = contest.programme.turns
  every worker in 0..contest.programme.rhythms.size {
    (any turn in turns { turn.worker == worker }) and every turn in turns {
      if turn.worker == worker { is_clean_moment(contest, turn) }
    }
  }
}

pub spec fn hits(throw: Throw, turn: Turn, beats: Int) -> Bool {
  throw.to == turn.worker and in_loop(landing(throw), beats) == turn.splat()
}

// There's one old stain. It makes every splat by itself, visits every tub and is home after a loop.
pub spec fn old_stain_tours(contest: Contest) -> Bool {
  programme = contest.programme
  tour = contest.old_stain.throws
  contest.old_stain.loops == 1
    and tour.size == programme.turns.size
    and tour.size > 0
    and tour[tour.size - 1].to == tour[0].from
    and (every index, turn in programme.turns {
      tour[index].to == turn.worker and landing(tour[index]) == turn.splat()
    })
    and (every worker in 0..programme.rhythms.size {
      any throw in tour { throw.to == worker }
    })
    and every circuit in contest.others {
      every throw in circuit.throws, turn in programme.turns {
        not hits(throw, turn, programme.beats)
      }
    }
}

pub spec fn are_kept(contest: Contest) -> Bool {
  contest.programme.has_no_join()
    and conserves_dirt(contest)
    and has_real_footfalls(contest)
    and everyone_comes_clean(contest)
    and judge_misses_all(contest)
    and old_stain_tours(contest)
}

// Returns the beat of the loop that the picture shows this many beats after it opens.
pub spec fn shown_at(programme: Programme, elapsed: Int) -> Int {
  in_loop(programme.first_beat + elapsed, programme.beats)
}

// The picture opens with this worker's toga spotless and out of his tub, behind the judge's back.
pub spec fn opens_on_flourish(contest: Contest, worker: Int) -> Bool {
  beat = contest.programme.first_beat
  is_spotless(contest, worker, beat)
    and is_flourishing(contest.programme.turns, worker, beat)
    and any turn in contest.programme.turns { is_behind_judge(turn, worker, beat) }
}

// Whether anything may be heard on this beat: a stomp, the four beats after a last stomp, or the
// two from a splat.
pub spec fn may_sound(contest: Contest, beat: Int) -> Bool {
  (any throw in throws_of(contest) { in_loop(throw.stomp, contest.programme.beats) == beat })
    or (any turn in contest.programme.turns { turn.clean < beat <= turn.clean + 4 })
    or (any turn in contest.programme.turns { turn.splat() <= beat < turn.splat() + 2 })
}
