import ./samples { contest_of, rhythms_of }

fn milliseconds(tag: Str, attribute: Str) -> Int {
  seconds = tag.cut_text(" {attribute}='").1?.cut('s').0.to_float() else panic("it has that time")
  (seconds * 1000.0).round().to_int() else panic("a time is finite")
}

// Returns how far each animation is into its period on this beat of the picture.
fn phases(staged: Contest, beat: Int) -> List<Int> {
  var rng = random.new(1)
  svg = draw(staged, none, edit rng).text()
  svg.split_text("<animate").list()[1..].map(tag => {
    (250 * beat - milliseconds(tag, "begin")) % milliseconds(tag, "dur")
  })
}

test "a later first beat runs every motion that far ahead" {
  var staged = contest_of(rhythms_of("L.R. LR. L..R."))
  beat = each(1, 37, staged.programme.beats - 1)
  expected = phases(staged, beat)
  staged.programme.first_beat = beat
  expect phases(staged, 0) == expected
}
