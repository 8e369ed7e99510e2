// Why a contest that passes the check keeps the rules.
part of contest

proof fn takeoffs_rise(circuit: Circuit, beats: Int, earlier: Int, later: Int) {
  require rules.is_unbroken(circuit, beats), 0 <= earlier < later <= circuit.throws.size
  claim rules.takeoff(circuit, earlier, beats) < rules.takeoff(circuit, later, beats)
  decreases later

  if earlier < later - 1 { takeoffs_rise(circuit, beats, earlier, later - 1) }
}

proof fn unbroken_is_in_one_place(circuit: Circuit, beats: Int) {
  require beats > 0, circuit.throws.size > 0, rules.is_unbroken(circuit, beats)
  claim rules.is_always_in_one_place(circuit, beats)

  size = circuit.throws.size
  takeoffs_rise(circuit, beats, 0, size)
  prove every later in 0..size, earlier in 0..later {
    rules.takeoff(circuit, earlier + 1, beats) <= rules.takeoff(circuit, later, beats)
  } by {
    // A leg ends as the next begins, and every later one begins after that.
    if earlier + 1 < later { takeoffs_rise(circuit, beats, earlier + 1, later) }
  }
}
