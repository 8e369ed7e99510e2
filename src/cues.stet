// What's heard in one loop: which sound, from whom and on which beat.
import ./contest { Contest }
import ./sound { Sound }

pub data Cue { sound: Sound, worker: Int, beat: Int }

// The thuds follow the throws, as the feet do, so a footfall that isn't played is silent.
pub fn of_stomps(contest: Contest) -> List<Cue> {
  programme = contest.programme
  contest.throws().map(throw => {
    foot = programme.rhythms[throw.from].foot_at(throw.stomp) else panic("a throw has a footfall")
    Cue { sound: :thud(foot), worker: throw.from, beat: programme.wrap(throw.stomp) }
  })
}
