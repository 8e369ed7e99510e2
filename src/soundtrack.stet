// Mixes one loop of the contest's sound. Its samples are the left and the right of each frame.
import ./contest { Contest }
import ./cues { Cue }
import ./programme { Programme }
import ./rules
import ./sound { Sound, frames_per_beat }

// The longest loop that may have sound, which is ten minutes.
pub const most_beats = 2400

pub type TooLong {}

pub fn check_length(programme: Programme) uses nothing {
  claim succeeds == (programme.beats <= 2400)

  if programme.beats > most_beats { fail TooLong {} }
}

const samples_per_beat = 2 * frames_per_beat

// The finished mix's loudest sample. Full scale is 32,767.
const loudest = 28_000

// How high the parts peak against each other. `thuds_peak` is for all of the thuds together, so it
// holds for any cast. A splat is over twice that, so it tops them even if they pull against it.
const thuds_peak = 10_000
const fanfare_peak = 8000
const splat_peak = 22_000

// Returns a worker's shares of the left and the right channel. At an end of the row, they're four
// to one.
fn balance(worker: Int, workers: Int) -> (Int, Int) {
  require 0 <= worker < workers, workers >= 2
  claim result.0 > 0 and result.1 > 0

  (workers - 1 + 3 * (workers - 1 - worker), workers - 1 + 3 * worker)
}

pub proof fn further_right_is_heard_further_right(a: Int, b: Int, workers: Int) {
  require 0 <= a < b < workers
  claim balance(a, workers).0 > balance(b, workers).0
    and balance(a, workers).1 < balance(b, workers).1
}

// Returns a sound in stereo, from this worker's place. It reaches `peak` in the nearer channel.
fn placed(sound: Sound, worker: Int, workers: Int, peak: Int) -> List<i32> {
  waveform = sound.waveform(worker)
  highest = waveform.map(level => level.abs()).max() else panic("a sound has frames")
  (left, right) = balance(worker, workers)
  gain = F64(peak) / highest / F64(max(left, right))
  var samples = List<i32>()
  for level in waveform {
    for share in [left, right] {
      sample = (level * gain * F64(share)).round().to_int() else panic("no sound is all silence")
      samples.push(i32(sample))
    }
  }

  samples
}

spec fn is_cued(all: [Cue], beat: Int) -> Bool {
  any cue in all { cue.beat <= beat < cue.beat + cue.sound.beats() }
}

// Adds each cue's sound to the mix, from its beat.
fn play(edit mix: List<i32>, all: [Cue], workers: Int, peak: Int) {
  claim mix.size == (old mix).size
  claim every at in 0..mix.size {
    mix[at] == (old mix)[at] or is_cued(all, at / samples_per_beat)
  }

  var clips = Map<(Sound, Int), List<i32>>()
  for cue in all {
    clip = clips.get_or_insert_by((cue.sound, cue.worker), () => {
      placed(cue.sound, cue.worker, workers, peak)
    })

    start = cue.beat * samples_per_beat
    for at in 0..cue.sound.beats() * samples_per_beat { mix[start + at] += clip[at] }
  }
}

fn highest_of(mix: [i32]) -> Int {
  claim result >= 0 and every sample in mix { -result <= sample <= result }
  claim result == 0 or any sample in mix { sample == result or sample == -result }

  var highest = 0
  for sample in mix { highest = max(highest, Int(sample).abs()) }
  highest
}

fn scaled(sample: i32, peak: Int, highest: Int) -> i32 {
  require peak > 0, highest > 0, -highest <= sample <= highest
  claim -peak <= result <= peak
  claim if sample == highest { result == peak }
  claim if sample == -highest { result == -peak }

  i32(Int(sample) * peak / highest)
}

// Turns the whole mix up or down, so that its loudest sample is `peak`.
fn level(edit mix: List<i32>, peak: Int) {
  require peak > 0
  claim mix.size == (old mix).size
  claim every at in 0..mix.size {
    if (old mix)[at] == 0 { mix[at] == 0 }
  }

  claim every sample in mix { -peak <= sample <= peak }
  claim (every sample in old mix { sample == 0 })
    or any sample in mix { sample == peak or sample == -peak }

  highest = highest_of(mix)
  if highest == 0 { return }
  for at in 0..mix.size { mix[at] = scaled(mix[at], peak, highest) }
}

// The sound starts on the same beat as the picture.
pub fn record(contest: Contest) -> List<i32> {
  proved require contest.programme.beats <= 2400
  claim result.size == contest.programme.beats * 6000 * 2
  claim every at, sample in result {
    sample == 0 or rules.may_sound(contest, rules.shown_at(contest.programme, at / 12_000))
  }

  // The loudest sample is from half to nine tenths of full scale, if there's any sound at all.
  claim every sample in result { -29_490 <= sample <= 29_490 }
  claim (every sample in result { sample == 0 })
    or any sample in result { sample >= 16_384 or sample <= -16_384 }

  workers = contest.programme.rhythms.size
  var mix = List.filled(contest.programme.beats * samples_per_beat, i32(0))
  play(edit mix, cues.of_stomps(contest), workers, thuds_peak)
  level(edit mix, thuds_peak)
  play(edit mix, cues.of_flourishes(contest.programme), workers, fanfare_peak)
  play(edit mix, cues.of_splats(contest.programme), workers, splat_peak)
  level(edit mix, loudest)
  mix.rotate_left(contest.programme.first_beat * samples_per_beat)
  mix
}
