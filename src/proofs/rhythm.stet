// Why the waits after one pattern's footfalls are the longest that there are.
part of rhythm

// Each footfall among the first `count` steps is followed by at most `wait` rests.
spec fn Rhythm.recovers_within(self, count: Int, wait: Int) -> Bool {
  every beat in 0..count {
    if @is_footfall(beat) { @falls_within(beat + 1, wait) }
  }
}

proof fn same_step(rhythm: Rhythm, beat: Int, patterns: Int) {
  claim rhythm.is_footfall(beat + patterns * rhythm.steps.size) == rhythm.is_footfall(beat)
}

proof fn every_footfall_recovers(rhythm: Rhythm, footfall: Int, wait: Int) {
  require rhythm.recovers_within(rhythm.steps.size, wait), rhythm.is_footfall(footfall)
  claim rhythm.falls_within(footfall + 1, wait)

  size = rhythm.steps.size
  step = footfall.floor_mod(size)
  patterns = footfall.floor_div(size)
  prove every next in step + 1..step + wait + 2 {
    if rhythm.is_footfall(next) { rhythm.falls_within(footfall + 1, wait) }
  } by {
    same_step(rhythm, next, patterns)
  }
}

// Goes from footfall to footfall until it reaches `from`.
proof fn wait_after_footfall(rhythm: Rhythm, footfall: Int, from: Int, wait: Int) {
  require rhythm.recovers_within(rhythm.steps.size, wait)
  require rhythm.is_footfall(footfall), footfall < from
  claim rhythm.falls_within(from, wait)
  decreases from - footfall

  every_footfall_recovers(rhythm, footfall, wait)
  prove every next in footfall + 1..from {
    if rhythm.is_footfall(next) { rhythm.falls_within(from, wait) }
  } by {
    wait_after_footfall(rhythm, next, from, wait)
  }
}

proof fn every_wait_is_short(rhythm: Rhythm, from: Int, wait: Int) {
  require rhythm.recovers_within(rhythm.steps.size, wait)
  claim rhythm.falls_within(from, wait)

  if rhythm.steps.find_where(step => step is not none) is some(step) {
    patterns = min(from, 0) - 1
    wait_after_footfall(rhythm, step + patterns * rhythm.steps.size, from, wait)
  }
}
