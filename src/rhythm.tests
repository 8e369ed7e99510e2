expect parse("l.Rr").pattern() == "L.RR"
expect parse("L x") fails RhythmError.unknown_step
expect parse("...") fails RhythmError.no_footfall
expect parse("") fails RhythmError.no_footfall

test "a rhythm repeats in both directions" {
  rhythm = parse("L.R")
  expect rhythm.foot_at(3) == :left and rhythm.foot_at(-1) == :right
  expect rhythm.foot_at(7) is none
  expect rhythm.next_footfall(1) == 2 and rhythm.next_footfall(3) == 3
}

test "a rest may run over the end of the pattern" {
  expect parse("..L.R.").longest_rest() == 3
  expect parse("L").longest_rest() == 0
}

test "the repertoire fits in 24 beats, and isn't repeated early" (seed: u8) {
  var rng = random.new(seed)
  rhythms = deal(edit rng, repertoire.size)
  expect Set.of(rhythms.map(rhythm => rhythm.pattern())).size == repertoire.size
  expect rhythms.all(rhythm => 24 % rhythm.steps.size == 0 and rhythm.longest_rest() <= 2)
}

fn busyness(pattern: Str) -> F64 { F64(pattern.size - pattern.count(".")) / F64(pattern.size) }

test "a dealt pair are different, and equally busy" (seed: Int) {
  var rng = random.new(seed)
  [first, second] = deal_pair(edit rng).map(rhythm => rhythm.pattern()) else panic("there are two")
  expect repertoire.has(first) and repertoire.has(second)
  expect first != second and busyness(first) == busyness(second)
}

// Returns every rival that some seed deals to this rhythm.
fn rivals_of(pattern: Str) -> Set<Text> {
  Set.of(List.filled_by(200, seed => {
    var rng = random.new(seed)
    deal_rival(edit rng, parse(pattern)).pattern()
  }))
}

expect rivals_of("LR") == Set.of(["LR.", "L.LR.R", "LL.RR."])
expect rivals_of("L.......") == Set.of(["L..R..L.R.R."])

// Eleven beats of 24 are halfway between five of 12 and one of two.
expect rivals_of("L".repeat(11) + ".".repeat(13))
  == Set.of(repertoire.filter(pattern => busyness(pattern) <= 0.5))

test "a dealt rival is as near in busyness as any" (footfalls: u8, rests: u8, seed: Int) {
  var rng = random.new(seed)
  given = "R" + "L".repeat(footfalls) + ".".repeat(rests)
  rival = deal_rival(edit rng, parse(given)).pattern()
  expect repertoire.has(rival)

  // The margin is for rounding. Gaps that really differ here do so by at least 1 / (24 * 511).
  gap = (busyness(rival) - busyness(given)).abs()
  expect repertoire.all(other => gap < (busyness(other) - busyness(given)).abs() + 1e-9)
}
