import ./samples { contest_of, rhythms_of }

fn peak(samples: [i32]) -> Int {
  var highest = 0
  for sample in samples { highest = max(highest, Int(sample).abs()) }
  highest
}

test "every splat peaks above the thuds, and the loudest sample is half to nine tenths" {
  set_time_limit(120s)
  patterns = each("L R", "LR L.........", "L....... ....R...", "L L L L L L L L")
  contest = contest_of(rhythms_of(patterns), seed: each(1, 2))
  mix = record(contest)
  expect 16_384 <= peak(mix) <= 29_490

  peaks = mix.chunks(12_000).map(beat => peak(beat))
  var only_thuds = copy peaks
  for turn in contest.programme.turns {
    for beat in turn.clean + 1..turn.clean + 5 { only_thuds[beat] = 0 }
    for beat in turn.splat()..turn.splat() + 2 { only_thuds[beat] = 0 }
  }

  expect contest.programme.turns.all(turn => only_thuds.all(thuds => thuds < peaks[turn.splat()]))
}

test "each sound comes from its worker's place, and is in both channels" {
  sound = each(Sound.thud(:left), Sound.fanfare, Sound.splat)
  workers = each(2, 3, 62)
  var rightness = 0.0
  for worker in 0..workers {
    frames = placed(sound, worker, workers, peak: 10_000)
    left = peak(frames.chunks(2).map(frame => frame[0]))
    right = peak(frames.chunks(2).map(frame => frame[1]))
    expect max(left, right) == 10_000 and min(left, right) >= 2500
    expect F64(right) / F64(left) > rightness
    rightness = F64(right) / F64(left)
  }
}

test "a later first beat starts the same sound that far in" {
  var contest = contest_of(rhythms_of("L.R. LR.."))
  usual = record(contest)
  contest.programme.first_beat = 37
  expect record(contest) == usual[37 * 12_000..] + usual[..37 * 12_000]
}
