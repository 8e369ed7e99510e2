fn every_sound() -> List<Sound> { [:thud(:left), :thud(:right), :fanfare, :splat] }

fn peak(levels: [F64]) -> F64 {
  levels.map(level => level.abs()).max() else panic("it has frames")
}

test "each sound starts from silence within 5 milliseconds, and fades to silence" {
  worker = each(0..7)
  for sound in every_sound() {
    waveform = sound.waveform(worker)
    full = peak(waveform)
    expect waveform.size == sound.beats() * 6000
    expect waveform[0] == 0.0 and peak(waveform[..4]) < 0.1 * full
    expect peak(waveform[..120]) > 0.1 * full

    end = waveform.find_last_where(level => level != 0.0) else panic("it isn't silent")
    expect end < waveform.size - 1 and peak(waveform[end - 48..]) < 0.02 * full
  }
}

// Returns the strongest frequency from 100 Hz to 1,000, to within 2 Hz.
fn measured_pitch(waveform: [F64]) -> Int {
  List.filled_by(450, step => 100 + 2 * step).max_by(pitch => {
    var real = 0.0, imaginary = 0.0
    for frame in 0..waveform.size by 4 {
      angle = tau * F64(pitch * frame) / 24_000.0
      real += waveform[frame] * angle.cos()
      imaginary += waveform[frame] * angle.sin()
    }

    real * real + imaginary * imaginary
  }) else panic("there are pitches to try")
}

// Returns the pitches of a worker's left foot and his right.
fn pitches(worker: Int) -> List<Int> {
  Foot.all.map(foot => measured_pitch(Sound.thud(foot).waveform(worker)))
}

test "neighbors thud at clearly different pitches, and a left foot is a little lower" {
  worker = each(0..7)
  [left, right] = pitches(worker) else panic("there are two feet")
  expect left >= 290 and 104 * left < 100 * right < 108 * left
  for theirs in pitches(worker + 1) {
    expect [left, right].all(own => 100 * max(own, theirs) > 124 * min(own, theirs))
  }
}

test "a fanfare is silent two beats in, where a poster's join cuts it" {
  waveform = Sound.fanfare.waveform(each(0..7))
  expect peak(waveform[11_880..=12_000]) == 0.0
  expect peak(waveform[12_000..12_004]) < 0.1 * peak(waveform)
}
