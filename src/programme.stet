// Decides how long the loop is, and when each worker has his moment. All times are in beats.
part proofs/programme

import ./rhythm { Rhythm }

pub const old_stain_flight = 5

// After the splat, the worker holds the toga up for the judge, lowers it and then stomps again.
const lower_after = 5
const resume_after = 7

// A worker's last tile gets this long to reach the rival who has the old stain. Without it, the
// rival might have nothing left when he throws the old stain, and be spotless out of turn.
const reply_after = 5

// The judge turns away this long before a toga comes clean.
const glance = 1

// A turn starts a little way into its share of the loop, so that beat 0 is of stomping.
const lead_in = 3

// A poster opens this long after a last stomp. That's between two notes of the fanfare, so the join
// doesn't click.
const poster_after = 3

// A turn's share of the loop, apart from waiting for footfalls. What's left after the splat is the
// judge's time to frown and walk on.
const turn_beats = 26

// The most that the workers times the beats in the loop may be.
pub const size_limit = 100_000

// One worker's moment. Workers are numbered from the left.
pub data Turn {
  worker: Int,
  rival: Int,  // He had the turn before this one, and so has the old stain.
  clean: Int,  // The worker stomps out his last tile.
  toss: Int,   // The rival stomps out the old stain.
}

pub fn Turn.splat(self) -> Int { @toss + old_stain_flight }
pub fn Turn.lowers(self) -> Int { @splat() + lower_after }
pub fn Turn.resumes(self) -> Int { @splat() + resume_after }
pub fn Turn.looks_away(self) -> Int { @clean - glance }

// The neighbor whom the judge turns to, on the side that he came from. He stands between the two.
pub fn Turn.decoy(self) -> Int {
  claim if @rival != @worker {
    result != @worker and min(@worker, @rival) <= result <= max(@worker, @rival)
  }

  if @rival < @worker { @worker - 1 } else { @worker + 1 }
}

// The turns are in order, and none runs over the end of the loop. The picture and the sound open
// on `first_beat`, but all times are counted from beat 0 whatever that is.
pub data Programme { rhythms: List<Rhythm>, beats: Int, turns: List<Turn>, first_beat: Int = 0 }

// The workers times the beats in the loop would be over the limit.
pub type TooLarge {}

// Returns the beat of the first loop that looks the same as this one.
pub fn Programme.wrap(self, beat: Int) -> Int { beat.floor_mod(@beats) }

pub fn Programme.turns_of(self, worker: Int) -> List<Turn> {
  @turns.filter(turn => turn.worker == worker)
}

// Returns a beat for each worker on which no tile lies in his toga, but for the old stain. A tile's
// time in a toga is counted from there, so that none leaves before it has come. Any of his splats
// would do, but another would string the throws into other circuits.
pub fn Programme.empty_tub_beats(self) -> List<Int> {
  var beats = List.filled(@rhythms.size, 0)
  for turn in @turns { beats[turn.worker] = turn.splat() }
  beats
}

// Returns the turn in which this worker is holding his toga up at this beat, which may be in any
// loop. The turn's times are moved to that loop. He holds it up for only part of his flourish,
// which goes on while he lowers it.
pub fn Programme.toga_held_up_at(self, worker: Int, beat: Int) -> Turn? {
  now = @wrap(beat)
  turn = try @turns.first_where(each => each.worker == worker and each.clean < now <= each.lowers())
  Turn { ..turn, clean: turn.clean + beat - now, toss: turn.toss + beat - now }
}

// Whether the first beat is three after the last stomp of this worker's earliest turn.
pub spec fn Programme.opens_on_first_turn_of(self, worker: Int) -> Bool {
  (any turn in @turns { turn.worker == worker and @first_beat == turn.clean + 3 })
    and every turn in @turns {
      if turn.worker == worker { @first_beat <= turn.clean + 3 }
    }
}

// No flourish is as early as beat 0, where any other picture opens.
pub fn Programme.is_poster(self) -> Bool { @first_beat != 0 }

// The cast has only this many.
pub data NoSuchWorker { workers: Int }

// Opens the loop on this worker's first flourish.
pub fn Programme.open_on(edit self, worker: Int) uses nothing {
  require worker >= 0
  proved require @has_one_turn_at_a_time()
  claim succeeds == (worker < @rhythms.size)
  claim @rhythms == old @rhythms and @beats == old @beats and @turns == old @turns
  claim if succeeds { @opens_on_first_turn_of(worker) and @is_poster() }

  if worker >= @rhythms.size { fail NoSuchWorker { workers: @rhythms.size } }
  turn = @turns.first_where(each => each.worker == worker) else panic("everyone has a turn")
  @first_beat = turn.clean + poster_after
}

// The turns go out along every other tub and back along the rest, so that neither the old stain
// nor the judge ever has far to go.
fn worker_at(place: Int, workers: Int) -> Int {
  require 0 <= place < workers
  claim 0 <= result < workers

  if 2 * place < workers { 2 * place } else { 2 * (workers - place) - 1 }
}

spec fn place_of(worker: Int, workers: Int) -> Int {
  if worker % 2 == 0 { worker / 2 } else { workers - (worker + 1) / 2 }
}

spec fn are_near(a: Int, b: Int) -> Bool { a != b and -2 <= a - b <= 2 }

// Returns the place before this one, in a ring.
spec fn previous(place: Int, size: Int) -> Int {
  if place == 0 { size - 1 } else { place - 1 }
}

spec fn goes_in_short_hops(order: [Int]) -> Bool {
  every place in 0..order.size { are_near(order[previous(place, order.size)], order[place]) }
}

fn running_order(workers: Size, opening: Int) -> List<Int> {
  require workers >= 2, 0 <= opening < workers
  claim result.size == workers and goes_in_short_hops(result)
  claim every worker in 0..workers { result.has(worker) }

  places = List.filled_by(workers, place => worker_at(place, workers))
  prove every worker in 0..workers { places.has(worker) } by {
    prove places[place_of(worker, workers)] == worker
  }

  places[opening..] + places[..opening]
}

spec fn all_rest_at_most(rhythms: [Rhythm], rest: Int) -> Bool {
  every rhythm in rhythms { rhythm.rests_at_most(rest) }
}

fn plan_turn(rhythms: [Rhythm], worker: Int, rival: Int, from: Int) -> Turn {
  claim result.worker == worker and result.rival == rival
  claim rhythms[worker].falls_on(result.clean) and rhythms[rival].falls_on(result.toss)
  claim from <= result.clean < result.toss
  claim every rest: Int {
    if all_rest_at_most(rhythms, rest) { result.toss <= from + reply_after + 2 * rest }
  } by {
    prove rhythms[worker].falls_within(from, rest)
    prove rhythms[rival].falls_within(result.clean + reply_after, rest)
  }

  clean = rhythms[worker].next_footfall(from)
  Turn { worker, rival, clean, toss: rhythms[rival].next_footfall(clean + reply_after) }
}

spec fn all_fit(rhythms: [Rhythm], beats: Int) -> Bool {
  every rhythm in rhythms { beats % rhythm.steps.size == 0 }
}

// Returns the fewest beats after which all of the rhythms start together again, if that's at most
// `most_beats`.
fn common_period(rhythms: [Rhythm], most_beats: Size) -> Size {
  require most_beats <= size_limit
  claim if succeeds { result > 0 and all_fit(rhythms, result) }
  claim every beats in 1..most_beats + 1 {
    if all_fit(rhythms, beats) { succeeds and beats % result == 0 }
  }

  var period: Size = 1
  for rhythm in rhythms {
    // The period so far divides any loop that would fit, so if it gets too long, there's none.
    invariant every beats in 1..most_beats + 1 {
      if all_fit(rhythms, beats) { beats % period == 0 }
    }

    size = rhythm.steps.size
    factor = size / size.gcd(period)
    prove every beats in 1..most_beats + 1 {
      if all_fit(rhythms, beats) { beats % (period * factor) == 0 }
    } by {
      least_multiple_divides(size, period, beats)
    }

    if factor > most_beats / period { fail TooLarge {} }
    period *= factor
  }

  period
}

spec fn is_on_real_footfalls(turn: Turn, rhythms: [Rhythm]) -> Bool {
  0 <= turn.worker < rhythms.size
    and rhythms[turn.worker].falls_on(turn.clean)
    and 0 <= turn.rival < rhythms.size
    and rhythms[turn.rival].falls_on(turn.toss)
}

// Returns where this turn's share of the loop starts, without multiplying `beats` up.
fn share_start(index: Int, count: Int, beats: Int) -> Int {
  require 0 <= index < count, beats >= 0
  claim result == exact_start(index, count, beats)

  lead_in + index * (beats / count) + index * (beats % count) / count
}

// The judge looks away before the toga is clean. It's hit before it's lowered, which takes a beat,
// and it's back in the tub before the worker resumes.
spec fn is_in_order(turn: Turn) -> Bool {
  turn.looks_away() < turn.clean < turn.toss < turn.splat() < turn.lowers() < turn.resumes() - 1
}

// The judge has at least this long to walk from one turn to the next.
spec fn has_time_between(earlier: Turn, later_looks_away: Int) -> Bool {
  earlier.resumes() + 8 <= later_looks_away
}

// Every turn is inside the loop, and is well over before any later one begins, even the next
// loop's. So the judge is never wanted in two places.
spec fn are_one_at_a_time(turns: [Turn], beats: Int) -> Bool {
  (every turn in turns {
    is_in_order(turn) and 0 < turn.looks_away() and turn.resumes() < beats
  })
    and every later in 0..turns.size, earlier in 0..later {
      has_time_between(turns[earlier], turns[later].looks_away())
    }
    and every last in turns, first in turns { has_time_between(last, first.looks_away() + beats) }
}

// Each turn's rival had the turn before it, one or two tubs away.
spec fn pass_the_stain_on(turns: [Turn]) -> Bool {
  every index in 0..turns.size {
    turns[index].rival == turns[previous(index, turns.size)].worker
      and are_near(turns[index].rival, turns[index].worker)
  }
}

// Goes round the running order, and gives each of the turns an equal share of the loop.
fn spread_turns(rhythms: [Rhythm], order: [Int], count: Int, beats: Int) -> List<Turn> {
  require 0 < order.size <= count
  claim every turn in result { is_on_real_footfalls(turn, rhythms) }
  claim every worker in order {
    any turn in result { turn.worker == worker }
  }

  claim if count % order.size == 0 and goes_in_short_hops(order) { pass_the_stain_on(result) }

  claim every rest: Int {
    if rest >= 0 and all_rest_at_most(rhythms, rest) and count * (turn_beats + 2 * rest) <= beats {
      are_one_at_a_time(result, beats)
    }
  } by {
    spec share = turn_beats + 2 * rest

    // A turn waits for two footfalls, and its share has room for both waits.
    prove every index in 0..count {
      exact_start(index, count, beats) <= result[index].clean < result[index].toss
        and result[index].toss <= exact_start(index, count, beats) + reply_after + 2 * rest
    }

    prove every index in 0..count {
      lead_in <= exact_start(index, count, beats)
        and exact_start(index, count, beats) + share <= lead_in + beats
    }

    prove every later in 0..count, earlier in 0..later {
      has_time_between(result[earlier], result[later].looks_away())
    } by {
      shares_are_wide(earlier, later, count, beats, share)
    }
  }

  turns = List.filled_by(
    count,
    index => plan_turn(
      rhythms,
      worker: order[index % order.size],
      rival: order[(index + order.size - 1) % order.size],
      from: share_start(index, count, beats),
    ),
  )

  turns
}

// Everyone's rhythm runs on across the join, for ever, as if there were none.
pub spec fn Programme.has_no_join(self) -> Bool {
  @beats > 0 and every rhythm in @rhythms { rhythm.repeats_after(@beats) }
}

pub spec fn Programme.has_one_turn_at_a_time(self) -> Bool { are_one_at_a_time(@turns, @beats) }

pub spec fn Programme.passes_the_stain_on(self) -> Bool { pass_the_stain_on(@turns) }

// The owner's limit, which the claims state apart from the code that enforces it.
pub spec fn is_within_limit(workers: Int, beats: Int) -> Bool { workers * beats <= 100_000 }

// Whether a loop of this length would do, for workers who wait this long for a footfall.
spec fn would_do(rhythms: [Rhythm], beats: Int, rest: Int) -> Bool {
  all_fit(rhythms, beats)
    and all_rest_at_most(rhythms, rest)
    and rhythms.size * (turn_beats + 2 * rest) <= beats
}

// Refuses a crowd that's over the limit whatever its rhythms, so that they needn't be dealt.
pub fn check_crowd(workers: Int) {
  require workers > 0
  claim succeeds == is_within_limit(workers, beats: workers * turn_beats)

  if workers > size_limit / turn_beats / workers { fail TooLarge {} }
}

// `opening` is the place in the running order that goes first.
pub fn plan(take rhythms: List<Rhythm>, opening: Int) -> Programme {
  require rhythms.size >= 2, 0 <= opening < rhythms.size
  claim if succeeds { result.rhythms == old rhythms }
  claim if succeeds { result.first_beat == 0 }
  claim if succeeds { is_within_limit(result.rhythms.size, result.beats) }

  // A cast is only refused if no loop within the limit would do.
  claim every beats: Int, rest: Int {
    if would_do(old rhythms, beats, rest) and is_within_limit((old rhythms).size, beats) {
      succeeds
    }
  }

  claim if succeeds { result.has_no_join() and result.has_one_turn_at_a_time() }
  claim if succeeds { result.passes_the_stain_on() }
  claim if succeeds {
    every turn in result.turns { is_on_real_footfalls(turn, result.rhythms) }
  }

  claim if succeeds {
    every worker in 0..result.rhythms.size {
      any turn in result.turns { turn.worker == worker }
    }
  }

  workers = rhythms.size
  longest_rest = rhythms.map(rhythm => rhythm.longest_rest()).max() else panic("there are workers")
  most_beats = size_limit / workers
  period = common_period(rhythms, most_beats)
  round_beats = workers * (turn_beats + 2 * longest_rest)
  beats = round_beats.round_up(period)
  if beats > most_beats { fail TooLarge {} }

  // If the rhythms take long to line up, everyone has several turns.
  count = beats / round_beats * workers
  prove all_rest_at_most(rhythms, longest_rest)
  turns = spread_turns(rhythms, running_order(workers, opening), count, beats)
  Programme { rhythms, beats, turns }
}
