// The sounds themselves, each in one channel and at no particular loudness.
import math { tau }
import random
import ./rhythm { Foot }

pub const frames_per_second = 24_000
pub const frames_per_beat = 6000

pub type Sound = thud(Foot) | fanfare | splat

// How long it lasts.
pub fn Sound.beats(self) -> Int {
  match self {
    :thud(_) => 1
    :fanfare => 4
    :splat => 2
  }
}

// Each worker's note, in semitones above the first one's. They repeat along the row. They're from
// a pentatonic scale, so that any of them sound well together, and they leap up and down it.
const notes: List<Int> = [0, 7, 2, 9, 4, 11]
const first_hertz = 311.0  // A laptop's speakers give out not far below this.

fn hertz(worker: Int, semitones_up: Int) -> F64 {
  first_hertz * F64.pow(2.0, F64(notes[worker % notes.size] + semitones_up) / 12.0)
}

fn seconds(frames: Int) -> F64 { F64(frames) / F64(frames_per_second) }

// Falls from 1 toward 0, by a factor of e in each `span`.
fn decay(time: F64, span: F64) -> F64 { (-time / span).exp() }

// Rises from 0 as the time starts, and is back at 0 when it reaches `length`.
fn envelope(time: F64, length: F64, attack: F64, release: F64) -> F64 {
  if time < 0.0 or time >= length { return 0.0 }
  min(time / attack, 1.0) * min((length - time) / release, 1.0)
}

// A sine wave that slides from one pitch toward another, most of the way within `span`.
fn slide(time: F64, from: F64, to: F64, span: F64) -> F64 {
  (tau * (to * time + (from - to) * span * (1.0 - decay(time, span)))).sin()
}

// A drop of water, which rises in pitch as it dies away. It's silent before its time starts.
fn drip(time: F64, pitch: F64) -> F64 {
  if time < 0.0 { return 0.0 }
  slide(time, pitch, 2.0 * pitch, 0.03) * decay(time, 0.012) * min(time / 0.002, 1.0)
}

// Noise with its highest frequencies taken off.
type Hiss { rng: random.Rng, level: F64 = 0.0 }

// `brightness` is from 0, for a rumble, to 1.
fn Hiss.next(edit self, brightness: F64) -> F64 {
  @level += brightness * (2.0 * @rng.float() - 1.0 - @level)
  @level
}

// A knock that drops onto its note, with a slosh and a drip after it.
fn thud(frames: Int, pitch: F64, edit hiss: Hiss) -> List<F64> {
  List.filled_by(frames, frame => {
    time = seconds(frame)
    knock = slide(time, 1.4 * pitch, pitch, 0.006) * decay(time, 0.045)
    slosh = hiss.next(0.35) * decay(time, 0.05) * min(time / 0.015, 1.0)
    wave = knock + 0.5 * slosh + 0.14 * drip(time - 0.055, 2.5 * pitch)
    wave * envelope(time, length: 0.22, attack: 0.003, release: 0.08)
  })
}

// A note of the fanfare, in semitones above the worker's own and in seconds.
data Note { semitones_up: Int, start: F64, length: F64 }

// Ta-ta-ta, ta-taaa. A poster's join comes half a second in, so no note may be held across that.
const tune: List<Note> = [
  Note { semitones_up: 0, start: 0.0, length: 0.075 },
  Note { semitones_up: 0, start: 0.083, length: 0.075 },
  Note { semitones_up: 0, start: 0.167, length: 0.075 },
  Note { semitones_up: 5, start: 0.25, length: 0.16 },
  Note { semitones_up: 0, start: 0.417, length: 0.075 },
  Note { semitones_up: 9, start: 0.5, length: 0.48 },
]

// A brassy note, which scoops up to its pitch, and wobbles more the longer that it's held.
fn trumpet(time: F64, length: F64, pitch: F64) -> F64 {
  loudness = envelope(time, length, attack: 0.01, release: length / 3.0)
  if loudness == 0.0 { return 0.0 }
  scoop = 0.001 * (1.0 - decay(time, 0.02))
  wobble = 0.0015 * time * (tau * 6.0 * time).sin()
  angle = tau * pitch * (time - scoop + wobble)
  var wave = 0.0
  for harmonic in 1..=7 {
    wave += (F64(harmonic) * angle).sin() * (0.7 * loudness).powi(harmonic)
  }

  wave + 0.2 * loudness * angle.sin()
}

fn fanfare(frames: Int, worker: Int) -> List<F64> {
  List.filled_by(frames, frame => tune.sum(note => {
    trumpet(seconds(frame) - note.start, note.length, hertz(worker, note.semitones_up))
  }))
}

// A slap of noise that turns dull, a sinking groan and some drips. It's overdriven, to be fat.
fn splat(frames: Int, edit hiss: Hiss) -> List<F64> {
  List.filled_by(frames, frame => {
    time = seconds(frame)
    squelch = 1.0 + 0.5 * (tau * 33.0 * time).sin()
    slap = hiss.next(0.12 + 0.7 * decay(time, 0.06)) * decay(time, 0.11) * squelch
    groan = slide(time, 620.0, 130.0, 0.08) * decay(time, 0.09)
    drips = drip(time - 0.19, 700.0) + drip(time - 0.28, 950.0) + drip(time - 0.36, 560.0)
    wave = (2.5 * slap + 0.9 * groan + 0.25 * drips).tanh()
    wave * envelope(time, length: 0.48, attack: 0.002, release: 0.15)
  })
}

// Returns the sound as this worker makes it. It starts from 0 and ends there.
pub fn Sound.waveform(self, worker: Int) -> List<F64> {
  frames = @beats() * frames_per_beat
  var hiss = Hiss { rng: random.new(worker) }
  match self {
    :thud(foot) => thud(frames, hertz(worker, if foot is :left { -1 } else { 0 }), edit hiss)
    :fanfare => fanfare(frames, worker)
    :splat => splat(frames, edit hiss)
  }
}
