// What's heard in one loop: which sound, from whom and on which beat.
import ./contest { Contest }
import ./programme { Programme }
import ./sound { Sound }

pub data Cue { sound: Sound, worker: Int, beat: Int }

// The thuds follow the throws, as the feet do, so a footfall that isn't played is silent.
pub fn of_stomps(contest: Contest) -> List<Cue> {
  programme = contest.programme
  contest.throws().map(throw => {
    foot = programme.rhythms[throw.from].foot_at(throw.stomp) else panic("a throw has a footfall")
    Cue { sound: :thud(foot), worker: throw.from, beat: programme.wrap(throw.stomp) }
  })
}

pub fn of_flourishes(programme: Programme) -> List<Cue> {
  programme.turns.map(turn => Cue { sound: :fanfare, worker: turn.worker, beat: turn.clean + 1 })
}

// A splat comes from the toga that's hit.
pub fn of_splats(programme: Programme) -> List<Cue> {
  programme.turns.map(turn => Cue { sound: :splat, worker: turn.worker, beat: turn.splat() })
}
