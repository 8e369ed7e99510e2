import ./samples { contest_of, rhythms_of }

fn milliseconds(tag: Str, attribute: Str) -> Int {
  seconds = tag.cut_text(" {attribute}='").1?.cut('s').0.to_float() else panic("it has that time")
  (seconds * 1000.0).round().to_int() else panic("a time is finite")
}

// Returns how far each animation is into its period on this beat of the picture.
fn phases(staged: Contest, beat: Int) -> List<Int> {
  var rng = random.new(1)
  svg = draw(staged, none, edit rng).text()
  svg.split_text("<animate").list()[1..].map(tag => {
    (250 * beat - milliseconds(tag, "begin")) % milliseconds(tag, "dur")
  })
}

test "a later first beat runs every motion that far ahead" {
  var staged = contest_of(rhythms_of("L.R. LR. L..R."))
  beat = each(1, 37, staged.programme.beats - 1)
  expected = phases(staged, beat)
  staged.programme.first_beat = beat
  expect phases(staged, 0) == expected
}

// Returns what follows each use of this opening, as far as the closing byte.
fn names_after(svg: Str, opening: Str, closing: u8) -> Set<Text> {
  Set.of(svg.split_text(opening).list()[1..].map(rest => copy rest.cut(closing).0))
}

// Returns the picture's ids, and checks that it refers to just those.
fn ids_of(staged: Contest, wav: [u8]?, seed: Int) -> Set<Text> {
  var rng = random.new(seed)
  svg = draw(staged, wav, edit rng).text()
  ids = names_after(svg, " id='", '\'')
  expect ids.size == svg.count(" id='")
  expect ids == names_after(svg, "url(#", ')').union(names_after(svg, "href='#", '\''))
  ids
}

test "pictures that differ in any way share no id" (seed: u8) {
  var staged = contest_of(rhythms_of("L.R. LR.."), seed)
  var all: List<Set<Text>> = [
    ids_of(staged, none, seed),
    ids_of(staged, none, Int(seed) + 1),
    ids_of(staged, "RIFF".bytes, seed),
    ids_of(contest_of(rhythms_of("L.R. RL.."), seed), none, seed),
    ids_of(contest_of(rhythms_of("L.R. LR.."), Int(seed) + 1), none, seed),
  ]

  for worker in 0..2 {
    staged.programme.open_on(worker)
    all.push(ids_of(staged, none, seed))
  }

  expect Set.of(all.flat_map(ids => ids.keys())).size == all.sum(ids => ids.size)
}
