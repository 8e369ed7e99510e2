// Decides how many workers there are, and which rhythm each one has.
import random
import ./programme
import ./rhythm { Rhythm }

// The given rhythms go to the workers on the left, and the seed deals the rest.
pub fn choose(patterns: [Text], rivals: Int?, edit rng: random.Rng) -> List<Rhythm> uses nothing {
  // A huge crowd is refused before it's dealt. Its loop would have a beat for each worker at least.
  claim before rhythm.deal(_, count) {
    count <= 0 or programme.is_within_limit(count, beats: count)
  }

  given = patterns.map(pattern => rhythm.parse(pattern))
  usual = if given.is_empty() { 3 + rng.below(3) } else { max(given.size, 2) }
  workers = rivals else usual
  programme.check_crowd(workers)
  match given {
    [] if workers == 2 => rhythm.deal_pair(edit rng)
    [only] if workers == 2 => [only, rhythm.deal_rival(edit rng, only)]
    else => given + rhythm.deal(edit rng, workers - given.size)
  }
}
