// These tests run the real main on a simulated machine.
import codec
import server/scenarios { CommandResult, read_file, read_file_bytes, run_command, write_file }

fn with_tool(scene: fn()) { scenarios.run(main, autostart: false, scene) }

// Returns the complaint about a wrong command line.
fn refusal(arguments: Str) -> Text {
  result = run_command(arguments)
  expect result.exit_code == 2 and result.stdout.is_empty()
  complaint = result.stderr.strip_prefix("same-old-stain: ")?.strip_suffix(" (see --help)\n")
  complaint else panic("unexpected message: {result.stderr}")
}

const unknown_step = "a rhythm is made of L, R and . for a rest"
const no_footfall = "a rhythm needs at least one L or R"
const too_large = "too large: workers times beats in the loop may be at most 100000"
const same_file = "the picture and the sound need different files"
const too_long = "too long for sound: the loop may be at most 2400 beats"

fn no_such_worker(workers: Int) -> Text {
  "no such worker for the poster: there are only {workers}"
}

fn warning(who: Str, stomps: Int, footfalls: Int) -> Text {
  "same-old-stain: worker {who} plays only {stomps} of his {footfalls} footfalls, for want of tiles\n"
}

fn rhythm_options(patterns: [Text]) -> Text { patterns.map(pattern => "-r {pattern}").join(" ") }

// These rhythms loop in 2,401 beats.
fn just_too_long() -> Text { "-r {"L.R.LR.".repeat(343)} -r L.RL.R." }

fn bays(arguments: Str) -> Int { run_command(arguments).stdout.count("class='bay'") }

// Returns each worker's rhythm, from the picture's description.
fn cast_of(arguments: Str) -> List<Text> {
  description = run_command(arguments).stdout.cut_text("tubs: ").1?.cut('<').0
    else panic("there's a description")
  description.split(',').map(entry => copy entry.cut_last(' ').1 else panic("a name and a rhythm"))
}

fn carried_wav(svg: Str) -> List<u8> {
  base64 = svg.cut_text("data:audio/wav;base64,").1?.cut('<').0 else panic("it has sound")
  codec.from_base64(base64) else panic("the sound is in base64")
}

// Returns the number that makes each id this picture's own.
fn serial_of(svg: Str) -> Str {
  svg.cut_text(" id='wall-").1?.cut('\'').0 else panic("the wall has an id")
}

fn without_serial(svg: Str) -> Text { svg.replace(serial_of(svg), "") }

// Returns the loop's length, and when its beat 0 was. The first thing that's scaled is a splash,
// whose motion starts on that beat.
fn timing(svg: Str) -> (Str, Str) {
  (_, some(splash)) = svg.cut_text("type='scale' ") else panic("there's a splash")
  [_, length, _, _, _, begin, ..] = splash.cut('>').0.split('\'').list() else panic("it's timed")
  (length, begin)
}

// The command line and the cast

test "--help lists the options" with scenarios {
  usage = """
    usage: same-old-stain [options]
    Makes a looping SVG of rival Roman laundry workers, who stomp their stains into each other's
    tubs.
      -n, --rivals N        how many workers (default: one for each rhythm, or else 3 to 5)
      -r, --rhythm PATTERN  the next worker's rhythm, such as L.R. (left, rest, right, rest) (can be repeated)
      -s, --seed N          decides all that you don't (1 by default)
      -p, --poster N        open on the flourish of worker N, counted from 1 on the left
      -o, --out PATH        where to save the SVG, which is otherwise printed
      -w, --wav PATH        where to save one loop of the sound, as a WAV
      --sound               put the sound in the SVG, with a horn to click that turns it on and off
      -h, --help

    """

  with_tool(() => {
    expect run_command("--help") == CommandResult { stdout: usage }
  })
}

test "the options or the seed choose how many rivals there are" with scenarios {
  with_tool(() => {
    expect 3 <= bays("") <= 5
    expect bays("--rivals 6") == 6
    expect bays("-r L.R. -r LR. -r L..") == 3
    expect bays("-r LR") == 2
    expect bays("-n 4 -r LR") == 4
  })
}

test "the given rhythms go to the first workers" with scenarios {
  with_tool(() => {
    [first, second, _] = cast_of("-n 3 -r ll.r. -r R..") else panic("there are three workers")
    expect first == "LL.R." and second == "R.."
  })
}

test "two workers are dealt a fair match" with scenarios {
  with_tool(() => {
    seed = each(1..=10)
    expect run_command("-n 2 -s {seed} -o a.svg") == CommandResult {}
    for arguments in ["-r LR", "-n 2 -r LR"] {
      [given, rival] = cast_of("{arguments} -s {seed}") else panic("there are two workers")
      expect given == "LR" and 3 * rival.count(".") == rival.size
    }
  })
}

// The picture

test "the same seed gives the same picture, printed or saved" with scenarios {
  with_tool(() => {
    expect run_command("--seed 7 --out a.svg") == CommandResult {}
    expect read_file("a.svg") == run_command("--seed 7").stdout
    expect read_file("a.svg") != run_command("--seed 8").stdout
  })
}

test "a picture's ids stay the same from one build to the next" with scenarios {
  with_tool(() => {
    expect serial_of(run_command("-r L.R. -r LR..").stdout) == "7149477979367226180"
    expect serial_of(run_command("-n 3 -s 7 -p 2 --sound").stdout) == "6718153129935112182"
  })
}

test "a file that can't be saved is reported" with scenarios {
  with_tool(() => {
    result = run_command("-o missing/a.svg")
    expect result.exit_code == 1 and result.stderr.contains("no such file or folder")
  })
}

// Warnings about sitting out

test "a worker who sits out much of his rhythm is named" with scenarios {
  with_tool(() => {
    expect run_command("-r LR -r L... -o a.svg")
      == CommandResult { stderr: warning("1 (LR)", 12, 48) }
    expect run_command("-r l... -r lr -o a.svg")
      == CommandResult { stderr: warning("2 (LR)", 12, 48) }
    expect run_command("-r L... -r LR -r L....... -o a.svg")
      == CommandResult { stderr: warning("2 (LR)", 38, 104) }

    printed = run_command("-r L... -r LR -r L.......")
    expect printed.exit_code == 0 and printed.stderr == warning("2 (LR)", 38, 104)
    expect read_file("a.svg") == printed.stdout
  })
}

test "a warning gives the whole of a long rhythm" with scenarios {
  with_tool(() => {
    pattern = "LR".repeat(600)
    expect run_command("-r {pattern} -r L... -o a.svg").stderr
      .contains("worker 1 ({pattern}) plays")
  })
}

test "a run that fails warns of nobody who sits out" with scenarios {
  with_tool(() => {
    result = run_command("-r LR -r L... -o missing/a.svg")
    expect result.exit_code == 1 and result.stderr.lines().size == 1
    expect not result.stderr.contains("footfalls")
  })
}

// The sound

test "the sound lasts one loop, and the picture is just as without it" with scenarios {
  with_tool(() => {
    expect run_command("-r L.R. -r LR.. -o a.svg --wav a.wav") == CommandResult {}
    expect read_file_bytes("a.wav")?.size == 44 + 4 * 360_000
    expect run_command("-r L.R. -r LR.. -w b.wav") == run_command("-r L.R. -r LR..")
    expect read_file("a.svg") == run_command("-r L.R. -r LR..").stdout
    expect read_file_bytes("a.wav") == read_file_bytes("b.wav")
  })
}

test "with --sound, the same picture carries the same WAV" with scenarios {
  with_tool(() => {
    expect run_command("-r LR -r L... -o a.svg -w a.wav --sound")
      == CommandResult { stderr: warning("1 (LR)", 12, 48) }
    svg = run_command("-r LR -r L... --sound").stdout
    expect read_file("a.svg") == svg
    expect carried_wav(svg) == read_file_bytes("a.wav")

    silent = run_command("-r LR -r L... -w b.wav").stdout
    expect read_file_bytes("b.wav") == read_file_bytes("a.wav")
    expect without_serial(silent) == without_serial(svg).cut_text("<g class='horn'").0 + "</svg>\n"
    expect not ["horn", "audio", "<script"].any(word => silent.contains(word))
  })
}

test "there's no picture if the sound can't be saved" with scenarios {
  with_tool(() => {
    result = run_command("{each("-n 3", "-r LR -r L... -o a.svg")} --wav missing/a.wav")
    expect result.exit_code == 1 and result.stdout.is_empty() and read_file("a.svg") is none
    expect result.stderr.lines().size == 1 and result.stderr.contains("missing/a.wav")
  })
}

test "the sound stays if only the picture can't be saved" with scenarios {
  with_tool(() => {
    result = run_command("-r L.R. -r LR.. -o missing/a.svg --wav a.wav")
    expect result.exit_code == 1 and result.stderr.contains("missing/a.svg")
    expect read_file_bytes("a.wav")?.size == 44 + 4 * 360_000
  })
}

// Posters

test "a poster opens three beats after that worker's last stomp, in his first turn" with scenarios {
  with_tool(() => {
    expect timing(run_command("-r L.R. -r LR..").stdout) == ("15s", "0s")
    expect timing(run_command("-r L.R. -r LR.. --poster 1").stdout) == ("15s", "-9.25s")
    expect timing(run_command("-r L.R. -r LR.. --poster 2").stdout) == ("15s", "-1.75s")
    expect timing(run_command("-r LRLLRRR -r RLLRRLRLRLR -r LRL -p 3").stdout)
      == ("57.75s", "-20.75s")
  })
}

test "a poster is saved with the same lines about sitting out" with scenarios {
  with_tool(() => {
    expect run_command("-r L.R. -r LR.. --poster 1 -o a.svg") == CommandResult {}
    expect run_command("-p 5 -o a.svg") == CommandResult {}
    expect run_command("-r LRLLRRR -r RLLRRLRLRLR -r LRL -p 3 -o a.svg") == CommandResult {}
    expect run_command("-r LR -r L... --poster 2 -o a.svg")
      == CommandResult { stderr: warning("1 (LR)", 12, 48) }
  })
}

test "a poster carries its own sound, which opens when it does" with scenarios {
  with_tool(() => {
    expect run_command("-r L.R. -r LR.. -o a.svg -w a.wav") == CommandResult {}
    usual = read_file_bytes("a.wav") else panic("it was saved")
    svg = run_command("-r L.R. -r LR.. -p 1 --sound").stdout
    cut = 44 + 4 * 222_000  // 9.25 seconds
    expect carried_wav(svg) == usual[..44] + usual[cut..] + usual[44..cut]
  })
}

// Refusals

test "a wrong command line is refused" with scenarios {
  with_tool(() => {
    expect refusal("-n 1") == "--rivals: a contest needs at least 2"
    expect refusal("-n -{"9".repeat(30)}") == "--rivals: a contest needs at least 2"
    expect refusal("-n many") == "--rivals has to be an integer"
    expect refusal("-n 2 -r L -r R -r L") == "there are more rhythms than rivals"
    expect refusal("-r LxR") == unknown_step
    expect refusal("-r ...") == no_footfall
  })
}

test "a poster's worker is a whole number from 1" with scenarios {
  with_tool(() => {
    for number in ["0", "-1", "-999999999999999999999999999999"] {
      expect refusal("-n 3 -p {number}") == "--poster: the workers are counted from 1"
    }

    for word in ["1.5", "first", "999999999999999999999999999999.5"] {
      expect refusal("-n 3 -p {word}") == "--poster has to be an integer"
    }
  })
}

test "a huge picture is refused" with scenarios {
  with_tool(() => {
    expect refusal("-n 58") == too_large
    expect refusal("-n 1000000000000") == too_large
    expect refusal(rhythm_options(List.filled(51, "L......."))) == too_large

    sizes = [101, 103, 107, 109, 113]
    expect refusal(rhythm_options(sizes.map(size => "LR".repeat(size / 2) + "L"))) == too_large
  })
}

test "a picture whose numbers are too large to count is refused" with scenarios {
  with_tool(() => {
    expect refusal("-n {Int.max_value()}") == too_large
    expect refusal("-n {"9".repeat(30)} -r LR") == too_large

    sizes = [101, 103, 107, 109, 113, 127, 131, 137, 139, 149]
    expect refusal(rhythm_options(sizes.map(size => "L".repeat(size)))) == too_large
  })
}

test "refusing a huge picture leaves the file as it was" with scenarios {
  with_tool(() => {
    expect refusal("-n 58 -o a.svg") == too_large and read_file("a.svg") is none
    write_file("a.svg", "kept")
    expect refusal("-n 58 -o a.svg") == too_large and read_file("a.svg") == "kept"
  })
}

test "the picture and the sound can't share a file, however it's spelled" with scenarios {
  with_tool(() => {
    arguments = "-o a.svg --wav {each("a.svg", "./a.svg")}"
    expect refusal(arguments) == same_file and read_file("a.svg") is none
    write_file("a.svg", "kept")
    expect refusal(arguments) == same_file and read_file("a.svg") == "kept"
    expect refusal("-o missing/a -w missing/a") == same_file
  })
}

test "the sound can't go where the picture is printed" with scenarios {
  with_tool(() => { expect refusal("-n 3 --wav /dev/stdout") == same_file })
}

test "a loop of over ten minutes can't have sound, but can be silent" with scenarios {
  with_tool(() => {
    write_file("a.wav", "kept")
    expect refusal("{just_too_long()} -o a.svg --wav a.wav") == too_long
    expect refusal("{just_too_long()} --sound") == too_long
    expect read_file("a.svg") is none and read_file("a.wav") == "kept"
    expect run_command("{just_too_long()} -o a.svg") == CommandResult {}
  })
}

test "a poster of a worker who isn't there is refused, and touches no file" with scenarios {
  with_tool(() => {
    expect refusal("-n 3 --poster 4") == no_such_worker(3)
    expect refusal("-r LR -p {"9".repeat(30)}") == no_such_worker(2)
    expect refusal("-p 6 -o a.svg") == no_such_worker(5) and read_file("a.svg") is none

    write_file("a.svg", "kept")
    expect refusal("-r LR -r L... -p 3 -o a.svg -w a.wav") == no_such_worker(2)
    expect read_file("a.svg") == "kept" and read_file("a.wav") is none
  })
}

test "a command line with several faults is refused for the first in order" with scenarios {
  huge = rhythm_options([7, 11, 13, 17, 19].map(size => "LR".repeat(size / 2) + "L"))
  long = rhythm_options(["L.R.LR.".repeat(7), "LR".repeat(25)])
  with_tool(() => {
    expect refusal("-n 58 -r LxR -p 59 -o a.svg -w a.svg") == unknown_step
    expect refusal("-r ... -o a.svg --wav a.svg") == no_footfall
    expect refusal("-r ... -p 3") == no_footfall

    expect refusal("{huge} -o a.svg --wav a.svg") == too_large
    expect refusal("-n 58 --wav /dev/stdout") == too_large
    expect refusal("{huge} --wav a.wav") == too_large
    expect refusal("-n 58 --poster 59") == too_large

    expect refusal("{just_too_long()} -o a.svg --wav a.svg") == same_file
    expect refusal("{long} -w /dev/stdout") == same_file
    expect refusal("-p 6 -o a.svg -w a.svg") == same_file
    expect refusal("-n 3 -p 4 -o a.svg -w ./a.svg") == same_file
    expect refusal("-n 3 -p 4 -w /dev/stdout") == same_file

    expect refusal("{just_too_long()} -p 3 --sound") == too_long
    expect refusal("{long} -p 3 --sound") == too_long
  })
}
