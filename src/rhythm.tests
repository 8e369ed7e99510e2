expect parse("l.Rr").pattern() == "L.RR"
expect parse("L x") fails RhythmError.unknown_step
expect parse("...") fails RhythmError.no_footfall
expect parse("") fails RhythmError.no_footfall

test "a rhythm repeats in both directions" {
  rhythm = parse("L.R")
  expect rhythm.foot_at(3) == :left and rhythm.foot_at(-1) == :right
  expect rhythm.foot_at(7) is none
  expect rhythm.next_footfall(1) == 2 and rhythm.next_footfall(3) == 3
}

test "a rest may run over the end of the pattern" {
  expect parse("..L.R.").longest_rest() == 3
  expect parse("L").longest_rest() == 0
}

test "the repertoire fits in 24 beats, and isn't repeated early" (seed: u8) {
  var rng = random.new(seed)
  rhythms = deal(edit rng, repertoire.size)
  expect Set.of(rhythms.map(rhythm => rhythm.pattern())).size == repertoire.size
  expect rhythms.all(rhythm => 24 % rhythm.steps.size == 0 and rhythm.longest_rest() <= 2)
}
