// What's heard in one loop: which sound, from whom and on which beat.
import ./contest { Contest }
import ./programme { Programme }
import ./rules
import ./sound { Sound }

pub data Cue { sound: Sound, worker: Int, beat: Int }

// The thuds follow the throws, as the feet do, so a footfall that isn't played is silent.
pub fn of_stomps(contest: Contest) -> List<Cue> {
  require contest.programme.beats > 0
  claim result.size == rules.throws_of(contest).size
  claim every at, throw in rules.throws_of(contest) {
    result[at].worker == throw.from
      and result[at].beat == rules.in_loop(throw.stomp, contest.programme.beats)
      and result[at].sound is :thud(foot)
      and contest.programme.rhythms[throw.from].foot_at(throw.stomp) == foot
  }

  programme = contest.programme
  contest.throws().map(throw => {
    foot = programme.rhythms[throw.from].foot_at(throw.stomp) else panic("a throw has a footfall")
    Cue { sound: :thud(foot), worker: throw.from, beat: programme.wrap(throw.stomp) }
  })
}

pub fn of_flourishes(programme: Programme) -> List<Cue> {
  claim result.size == programme.turns.size
  claim every at, turn in programme.turns {
    result[at].sound is :fanfare
      and result[at].worker == turn.worker
      and result[at].beat == turn.clean + 1
  }

  // No fanfare runs into its splat.
  claim if programme.has_one_turn_at_a_time() {
    every at, cue in result { cue.beat + cue.sound.beats() <= programme.turns[at].splat() }
  }

  programme.turns.map(turn => Cue { sound: :fanfare, worker: turn.worker, beat: turn.clean + 1 })
}

// A splat comes from the toga that's hit.
pub fn of_splats(programme: Programme) -> List<Cue> {
  claim result.size == programme.turns.size
  claim every at, turn in programme.turns {
    result[at].sound is :splat
      and result[at].worker == turn.worker
      and result[at].beat == turn.splat()
  }

  // No splat is cut short by the join.
  claim if programme.has_one_turn_at_a_time() {
    every cue in result {
      0 <= cue.beat and cue.beat + cue.sound.beats() <= programme.beats
    }
  }

  programme.turns.map(turn => Cue { sound: :splat, worker: turn.worker, beat: turn.splat() })
}
