// How much of his rhythm each worker gets to play, and the warnings about those who play little.
import ./contest { Contest, flourishing_beats }
import ./programme { Programme }
import ./rules

// `footfalls` is a worker's stomps in one loop, and those that he sits out. It leaves out those
// that he misses for a flourish.
pub data Tally { stomps: Int, footfalls: Int }

// Whether he plays less than nine tenths of them.
fn Tally.falls_short(self) -> Bool { 10 * @stomps < 9 * @footfalls }

// Returns the beats of one loop on which a worker has a footfall, and his toga under him.
fn footfalls_of(programme: Programme, worker: Int) -> Set<Int> {
  claim every beat: Int {
    result.has(beat)
      == (0 <= beat < programme.beats
        and programme.rhythms[worker].is_footfall(beat)
        and not rules.is_flourishing(programme.turns, worker, beat))
  }

  flourishing = flourishing_beats(programme.turns)
  var footfalls = Set<Int>()
  for beat in 0..programme.beats {
    if programme.rhythms[worker].falls_on(beat) and not flourishing.has((worker, beat)) {
      footfalls.add(beat)
    }
  }

  footfalls
}

// Returns a tally for each worker, from the left.
pub fn of_workers(contest: Contest) -> List<Tally> {
  claim result.size == contest.programme.rhythms.size
  claim every worker, tally in result {
    tally.stomps == rules.throws_of(contest).count(throw => throw.from == worker)
      and tally.footfalls == footfalls_of(contest.programme, worker).size
  }

  throws = contest.throws()
  List.filled_by(contest.programme.rhythms.size, worker => Tally {
    stomps: throws.count(throw => throw.from == worker),
    footfalls: footfalls_of(contest.programme, worker).size,
  })
}

// Returns a line for each worker who sits out too much of his rhythm to go unmentioned.
pub fn warnings(contest: Contest) -> List<Text> {
  var lines = List<Text>()
  for worker, tally in of_workers(contest) {
    if not tally.falls_short() { continue }
    who = "worker {worker + 1} ({contest.programme.rhythms[worker].pattern()})"
    lines.push(
      "{who} plays only {tally.stomps} of his {tally.footfalls} footfalls, for want of tiles"
    )
  }

  lines
}
