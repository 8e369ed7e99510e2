import cli
import file_details
import io
import markup
import random
import unix { Terminal }
import ./contest
import ./lineup
import ./picture
import ./programme { NoSuchWorker, TooLarge, size_limit }
import ./rhythm { RhythmError }
import ./rules
import ./soundtrack { TooLong, most_beats }
import ./tally
import ./wav

// Makes a looping SVG of rival Roman laundry workers, who stomp their stains into each other's
// tubs.
data Options {
  rivals: Rivals?,      // how many workers (default: one for each rhythm, or else 3 to 5)
  rhythms: List<Text>,  // the next worker's rhythm, such as L.R. (left, rest, right, rest)
  seed: Int = 1,        // decides all that you don't
  poster: Poster?,      // open on the flourish of worker N, counted from 1 on the left
  out: cli.File?,       // where to save the SVG, which is otherwise printed
  wav: cli.File?,       // where to save one loop of the sound, as a WAV
  sound: Bool,          // put the sound in the SVG, with a horn to click that turns it on and off
} where rhythms.size <= (rivals?.count else rhythms.size), "there are more rhythms than rivals"

type Rivals = Headcount where it.count >= 2, "a contest needs at least 2"
type Poster = Headcount where it.count >= 1, "the workers are counted from 1"

// A number with too many digits for an Int is read as the nearest Int, so that it's refused for the
// same reason as that would be.
type Headcount { count: Int }

Headcount is Shown {
  fn text(self) -> Text { "{@count}" }
}

Headcount is FromText {
  is_number = true
  misfit = "has to be an integer"

  fn read(text: Str) -> Headcount? {
    count = text.parse_int() catch e {
      if e is :malformed { return none }
      if text.starts_with("-") { Int.min_value() } else { Int.max_value() }
    }

    Headcount { count }
  }
}

Options is cli.Cli {
  rivals as "-n --rivals N",
  rhythms as "-r --rhythm PATTERN",
  seed as "-s --seed",
  poster as "-p --poster N",
  out as "-o --out",
  wav as "-w --wav PATH"
}

fn Options.wants_sound(self) -> Bool { @sound or @wav is not none }

// The picture and the sound would be written to one place.
type SameFile {}

// /dev/tty stands for the terminal, but isn't the same file as it.
fn unalias(path: Path) -> Path {
  if Terminal.is_terminal(:output) and io.is_same_file(path, "/dev/tty") {
    "/dev/stdout"
  } else {
    path
  }
}

// Whether saving to each would write one file, which needn't exist yet.
fn lead_to_one_file(first: Path, second: Path) -> Bool {
  // This comes before the links are resolved, since a link to a pipe leads to no path.
  if io.is_same_file(unalias(first), unalias(second)) { return true }

  a = file_details.resolve_link(first)
  b = file_details.resolve_link(second)
  io.is_within(a, b) and io.is_within(b, a)
}

fn Options.names_one_file(self) -> Bool {
  sound = @wav?.path() else return false
  out: Path = @out?.path() else "/dev/stdout"

  // A path that can't be followed can't be written either, and that's reported when it's tried.
  out.display() == sound.display() or (lead_to_one_file(out, sound) catch _ { false })
}

// `wav` is none unless sound was asked for.
data Animation { svg: Text, wav: List<u8>?, warnings: List<Text> }

// The decor has its own stream, so that a change of rhythm doesn't redecorate the laundry. With
// no clock or Random to use, the same options always give the same picture and sound.
fn animate(options: Options, has_one_file: Bool) -> Animation uses markup.any_html {
  claim before picture.draw(drawn, _, _) {
    match options.poster {
      some(poster) => drawn.programme.opens_on_first_turn_of(poster.count - 1)
        and rules.opens_on_flourish(drawn, poster.count - 1)
      none => drawn.programme.first_beat == 0
    }
  }

  var play = random.stream(options.seed, 0), decor = random.stream(options.seed, 1)
  rhythms = lineup.choose(options.rhythms, options.rivals?.count, edit play)
  var plan = contest.schedule(rhythms, edit play)
  if has_one_file { fail SameFile {} }
  if options.wants_sound() { soundtrack.check_length(plan) }
  if options.poster is some(poster) { plan.open_on(worker: poster.count - 1) }

  staged = contest.stage(plan, edit play)
  recording = if options.wants_sound() { some(wav.encode(soundtrack.record(staged))) } else { none }
  carried = if options.sound { recording } else { none }
  Animation {
    svg: picture.draw(staged, carried, edit decor).xml(),
    wav: recording,
    warnings: tally.warnings(staged),
  }
}

// The sound goes first, so that there's no picture if it can't be saved.
fn write(animation: Animation, options: Options) {
  if options.wav is some(file) {
    recording = animation.wav else panic("sound was asked for")
    io.save_or_print(file.path(), add => add(recording))
  }

  io.save_or_print(options.out?.path(), add => add(animation.svg))
}

fn main() -> u8 {
  options = cli.read<Options>("same-old-stain") catch e { return cli.report(e) }
  animation = animate(options, options.names_one_file()) catch e {
    return cli.report(cli.invalid("same-old-stain", match e {
      RhythmError(problem) => problem.message
      TooLarge(_) => "too large: workers times beats in the loop may be at most {size_limit}"
      SameFile(_) => "the picture and the sound need different files"
      TooLong(_) => "too long for sound: the loop may be at most {most_beats} beats"
      NoSuchWorker(cast) => "no such worker for the poster: there are only {cast.workers}"
    }))
  }

  write(animation, options) catch e { return io.report(1, "same-old-stain: {e}") }
  for warning in animation.warnings { io.print_error("same-old-stain: {warning}") }
  0
}
