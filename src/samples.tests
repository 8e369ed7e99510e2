// Casts for the tests of several modules.
import random
import ./contest { Contest }
import ./rhythm { Foot, Rhythm }

pub fn rhythms_of(patterns: Str) -> List<Rhythm> {
  patterns.words().map(word => rhythm.parse(word))
}

pub fn contest_of(rhythms: [Rhythm], seed: Int = 1) -> Contest {
  var rng = random.new(seed)
  plan = contest.schedule(rhythms, edit rng)
  contest.stage(plan, edit rng)
}

// A generated rhythm. Its size is bounded so that several of them line up in a short loop.
pub data Beats { steps: [Foot?; 8], size: PatternSize, rotation: u8 }
pub type PatternSize = Int where 1 <= it <= 8

pub fn Beats.rhythm(self) -> Rhythm {
  var letters = @steps[..@size].map(step => match step {
    some(:left) => "L"
    some(:right) => "R"
    none => "."
  })

  if letters.all(letter => letter == ".") { letters[Int(@rotation) % @size] = "R" }
  rhythm.parse(letters.join(""))
}

pub data Troupe { first: Beats, second: Beats, others: [Beats?; 4], opening_draw: u8 }

pub fn Troupe.rhythms(self) -> List<Rhythm> {
  var all: List<Rhythm> = [@first.rhythm(), @second.rhythm()]
  for other in @others {
    if other is some(beats) { all.push(beats.rhythm()) }
  }

  all
}

pub fn Troupe.opening(self) -> Int { Int(@opening_draw) % @rhythms().size }
