// The rules of the contest, as they would be seen on each beat. Only claims use them. They share no
// helper with the check in contest.stet, which is proved to pass only what keeps them.
import ./circuits { Circuit }
import ./contest { Contest }
import ./routing { Throw }

pub spec fn circuits_of(contest: Contest) -> [Circuit] { contest.others + [contest.old_stain] }

pub spec fn landing(throw: Throw) -> Int { throw.stomp + throw.flight }

// Returns when a tile makes this throw. The one after its last is its first again, on the next lap.
pub spec fn takeoff(circuit: Circuit, index: Int, beats: Int) -> Int {
  if circuit.throws.get(index) is some(throw) { return throw.stomp }
  (circuit.throws.first()?.stomp else 0) + circuit.loops * beats
}

// Whether a tile is in the air on this throw, or lying where this throw put it.
pub spec fn is_on_leg(circuit: Circuit, index: Int, beats: Int, time: Int) -> Bool {
  takeoff(circuit, index, beats) <= time < takeoff(circuit, index + 1, beats)
}

// A tile flies, lands, lies there for a while, and takes off from the same tub.
pub spec fn is_unbroken(circuit: Circuit, beats: Int) -> Bool {
  every index, throw in circuit.throws {
    throw.stomp < landing(throw) < takeoff(circuit, index + 1, beats)
      and throw.to == circuit.throws[(index + 1) % circuit.throws.size].from
  }
}

// On each beat of its lap, a tile is neither missing nor in two places.
pub spec fn is_always_in_one_place(circuit: Circuit, beats: Int) -> Bool {
  size = circuit.throws.size
  start = takeoff(circuit, 0, beats)
  size > 0 and circuit.loops > 0 and every time in start..start + circuit.loops * beats {
    (any index in 0..size { is_on_leg(circuit, index, beats, time) })
      and every a in 0..size, b in 0..size {
        if is_on_leg(circuit, a, beats, time) and is_on_leg(circuit, b, beats, time) { a == b }
      }
  }
}

// Dirt is never made or destroyed.
pub spec fn conserves_dirt(contest: Contest) -> Bool {
  beats = contest.programme.beats
  every circuit in circuits_of(contest) {
    is_unbroken(circuit, beats) and is_always_in_one_place(circuit, beats)
  }
}
