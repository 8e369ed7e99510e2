// A worker's rhythm: a pattern of footfalls and rests, one to a beat, that repeats for ever.
part proofs/rhythm

import random

pub type Foot = left | right

pub type Rhythm { pub readonly steps: List<Foot?> }
  claim @steps.any(step => step is not none)

pub table RhythmError | message: LogLine {
  unknown_step        | "a rhythm is made of L, R and . for a rest"
  no_footfall         | "a rhythm needs at least one L or R"
}

// Reads a pattern such as "L.R.", in either case.
pub fn parse(pattern: Str) -> Rhythm {
  var steps = List<Foot?>()
  for letter in pattern.bytes {
    steps.push(match letter {
      'L' | 'l' => :left
      'R' | 'r' => :right
      '.' => none
      else => fail RhythmError.unknown_step
    })
  }

  if not steps.any(step => step is not none) { fail RhythmError.no_footfall }
  Rhythm { steps }
}

pub fn Rhythm.pattern(self) -> Text {
  letters = @steps.map(step => match step {
    some(:left) => "L"
    some(:right) => "R"
    none => "."
  })

  letters.join("")
}

// Returns the foot that comes down on this beat, or none if it's a rest.
pub fn Rhythm.foot_at(self, beat: Int) -> Foot? { @steps[beat.floor_mod(@steps.size)] }

pub spec fn Rhythm.is_footfall(self, beat: Int) -> Bool {
  @steps[beat.floor_mod(@steps.size)] is not none
}

pub fn Rhythm.falls_on(self, beat: Int) -> Bool {
  claim result == @is_footfall(beat)

  @foot_at(beat) is not none
}

// Whether the same foot, or the same rest, always comes again this many beats later.
pub spec fn Rhythm.repeats_after(self, beats: Int) -> Bool {
  every a: Int, b: Int {
    if b == a + beats { @foot_at(a) == @foot_at(b) }
  }
}

// Returns the first footfall that's on or after this beat.
pub fn Rhythm.next_footfall(self, from: Int) -> Int {
  claim result >= from and @is_footfall(result)
  claim every beat in from..result { not @is_footfall(beat) }

  var beat = from
  while not @falls_on(beat) { beat += 1 }
  beat
}

// Whether there's a footfall on this beat, or at most `wait` beats later.
pub spec fn Rhythm.falls_within(self, from: Int, wait: Int) -> Bool {
  any beat in from..from + wait + 1 { @is_footfall(beat) }
}

pub spec fn Rhythm.rests_at_most(self, wait: Int) -> Bool {
  every from: Int { @falls_within(from, wait) }
}

// Returns the most beats that anyone has to wait for a footfall.
pub fn Rhythm.longest_rest(self) -> Int {
  claim result >= 0 and @rests_at_most(result)
  claim every wait: Int {
    if @rests_at_most(wait) { result <= wait }
  }

  var longest = 0
  for beat in 0..@steps.size {
    if @falls_on(beat) { longest = max(longest, @next_footfall(beat + 1) - beat - 1) }
  }

  prove every from: Int { @falls_within(from, longest) } by {
    every_wait_is_short(self, from, longest)
  }

  longest
}

// These all fit in 24 beats, so that a loop stays short, and none is twice as busy as another.
const repertoire: List<Text> = [
  "L.R.", "LR.", "LR..", "L.LR.R", "L..R..L.R.R.", "LL.RR.", "L.RL.R..", "LR.L.R..",
  "L.R.LRL.", "L..RL.R.", "LRLR..L..R..", "L.RR..", "LRL.R.L.",
]

fn built_in(pattern: Str) -> Rhythm {
  parse(pattern) catch _ { panic("the repertoire has only valid patterns") }
}

// Deals rhythms from the repertoire, and repeats none until it has run out.
pub fn deal(edit rng: random.Rng, count: Int) -> List<Rhythm> {
  var rhythms = List<Rhythm>(), deck = List<Text>()
  for _ in 0..count {
    if deck.is_empty() {
      deck = copy repertoire
      rng.shuffle(edit deck)
    }

    pattern = deck.pop() else panic("the deck was just filled")
    rhythms.push(built_in(pattern))
  }

  rhythms
}

// A rhythm's busyness is its footfalls divided by its beats. Returns how far apart two are, times
// the beats of both, so that it's exact.
fn busyness_gap(a: Rhythm, b: Rhythm) -> Int {
  (a.footfalls() * b.steps.size - b.footfalls() * a.steps.size).abs()
}

fn Rhythm.footfalls(self) -> Int { @steps.count(step => step is not none) }

// Deals two rhythms that are different and equally busy. Each of two workers has only the other's
// tiles to throw, so a busier one would have to sit out.
pub fn deal_pair(edit rng: random.Rng) -> List<Rhythm> {
  all = repertoire.map(pattern => built_in(pattern))
  var pairs = List<List<Rhythm>>()
  for first in all {
    for second in all {
      if first != second and busyness_gap(first, second) == 0 { pairs.push([first, second]) }
    }
  }

  rng.choice(pairs) else panic("some of the repertoire are equally busy")
}

// Deals one of the rhythms that are nearest to this one in busyness.
pub fn deal_rival(edit rng: random.Rng, given: Rhythm) -> Rhythm {
  all = repertoire.map(pattern => built_in(pattern))
  nearest = all.filter(rival => all.all(other => {
    busyness_gap(rival, given) * other.steps.size <= busyness_gap(other, given) * rival.steps.size
  }))

  rng.choice(nearest) else panic("some rhythm is nearest")
}
