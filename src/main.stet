import cli
import io
import markup
import random
import unix { Terminal }
import ./contest
import ./lineup
import ./outputs { SameFile }
import ./picture
import ./programme { NoSuchWorker, Programme, TooLarge, size_limit }
import ./rhythm { RhythmError }
import ./rules
import ./soundtrack { TooLong, most_beats }
import ./tally
import ./wav

// Makes a looping SVG of rival Roman laundry workers, who stomp their stains into each other's
// tubs.
data Options {
  rivals: Rivals?,      // how many workers (default: one for each rhythm, or else 3 to 5)
  rhythms: List<Text>,  // the next worker's rhythm, such as L.R. (left, rest, right, rest)
  seed: Int = 1,        // decides all that you don't
  poster: Poster?,      // open on the flourish of worker N, counted from 1 on the left
  out: cli.File?,       // where to save the SVG, which is otherwise printed
  wav: cli.File?,       // where to save one loop of the sound, as a WAV
  sound: Bool,          // put the sound in the SVG, with a horn to click that turns it on and off
} where rhythms.size <= (rivals?.count else rhythms.size), "there are more rhythms than rivals"

type Rivals = Headcount where it.count >= 2, "a contest needs at least 2"
type Poster = Headcount where it.count >= 1, "the workers are counted from 1"

// A number with too many digits for an Int is read as the nearest Int, so that it's refused for the
// same reason as that would be.
type Headcount { count: Int }

Headcount is Shown {
  fn text(self) -> Text { "{@count}" }
}

Headcount is FromText {
  is_number = true
  misfit = "has to be an integer"

  fn read(text: Str) -> Headcount? {
    count = text.parse_int() catch e {
      if e is :malformed { return none }
      if text.starts_with("-") { Int.min_value() } else { Int.max_value() }
    }

    Headcount { count }
  }
}

Options is cli.Cli {
  rivals as "-n --rivals N",
  rhythms as "-r --rhythm PATTERN",
  seed as "-s --seed",
  poster as "-p --poster N",
  out as "-o --out",
  wav as "-w --wav PATH"
}

fn Options.wants_sound(self) -> Bool { @sound or @wav is not none }

// The sound as a WAV, and where to save it if that was asked for.
data Recording { wav: List<u8>, file: cli.File? }

data Animation { svg: Text, recording: Recording?, warnings: List<Text> }

// Makes every refusal first, in the order that NOTES.md gives, since what follows can take seconds.
// It looks at files only to refuse, and has no clock or Random to use. So the same options always
// give the same picture and sound.
fn prepare(options: Options) -> Animation uses files.read, Terminal, markup.any_html {
  claim before picture.draw(drawn, _, _) {
    match options.poster {
      some(poster) => drawn.programme.opens_on_first_turn_of(poster.count - 1)
        and rules.opens_on_flourish(drawn, poster.count - 1)
      none => drawn.programme.first_beat == 0
    }
  }

  var play = random.stream(options.seed, 0)
  rhythms = lineup.choose(options.rhythms, options.rivals?.count, edit play)
  var plan = contest.schedule(rhythms, edit play)
  if options.wav is some(file) { outputs.refuse_same_file(options.out?.path(), file.path()) }
  if options.wants_sound() { soundtrack.check_length(plan) }
  if options.poster is some(poster) { plan.open_on(worker: poster.count - 1) }
  animate(plan, options, edit play)
}

// The decor has its own stream, so that a change of rhythm doesn't redecorate the laundry.
fn animate(take plan: Programme, options: Options, edit play: random.Rng) -> Animation
    uses markup.any_html {
  proved require programme.is_within_limit(plan.rhythms.size, plan.beats)
  proved require plan.has_one_turn_at_a_time()
  proved require not options.wants_sound() or plan.beats <= most_beats

  staged = contest.stage(plan, edit play)
  var decor = random.stream(options.seed, 1), recording: Recording? = none
  if options.wants_sound() {
    recording = Recording { wav: wav.encode(soundtrack.record(staged)), file: options.wav }
  }

  carried: [u8]? = if options.sound and recording is some(made) { made.wav } else { none }
  svg = picture.draw(staged, carried, edit decor).xml()
  Animation { svg, recording, warnings: tally.warnings(staged) }
}

// The sound goes first, so that there's no picture if it can't be saved.
fn write(animation: Animation, out: cli.File?) {
  if animation.recording is some(recording) and recording.file is some(file) {
    io.save_or_print(file.path(), add => add(recording.wav))
  }

  io.save_or_print(out?.path(), add => add(animation.svg))
}

fn main() -> u8 {
  options = cli.read<Options>("same-old-stain") catch e { return cli.report(e) }
  animation = prepare(options) catch e {
    return cli.report(cli.invalid("same-old-stain", match e {
      RhythmError(problem) => problem.message
      TooLarge(_) => "too large: workers times beats in the loop may be at most {size_limit}"
      SameFile(_) => "the picture and the sound need different files"
      TooLong(_) => "too long for sound: the loop may be at most {most_beats} beats"
      NoSuchWorker(cast) => "no such worker for the poster: there are only {cast.workers}"
    }))
  }

  write(animation, options.out) catch e { return io.report(1, "same-old-stain: {e}") }
  for warning in animation.warnings { io.print_error("same-old-stain: {warning}") }
  0
}
