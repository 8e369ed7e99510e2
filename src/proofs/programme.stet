// The arithmetic behind the length of the loop and the spacing of its turns.
part of programme

proof fn divides_a_multiple(small: Int, middle: Int, large: Int) {
  require small > 0, middle > 0, large >= 0, middle % small == 0, large % middle == 0
  claim large % small == 0

  prove large == small * (middle / small * (large / middle))
}

proof fn is_common_multiple(a: Int, b: Int, factor: Int) {
  require a > 0, b > 0, factor > 0, a % factor == 0, b % factor == 0
  claim a * (b / factor) > 0 and a * (b / factor) % a == 0 and a * (b / factor) % b == 0

  prove a * (b / factor) == b * (a / factor)
}

spec fn exact_start(index: Int, count: Int, beats: Int) -> Int {
  if count > 0 { lead_in + index * beats / count } else { 0 }
}

proof fn shares_are_wide(earlier: Int, later: Int, count: Int, beats: Int, share: Int) {
  require 0 <= earlier < later <= count, share > 0, count * share <= beats
  claim lead_in <= exact_start(earlier, count, beats)
  claim exact_start(earlier, count, beats) + share <= exact_start(later, count, beats)

  prove earlier * beats + count * share <= later * beats
}

proof fn whole_rounds_fit(beats: Int, workers: Int, share: Int) {
  require workers > 0, share > 0, beats >= workers * share
  claim beats / (workers * share) * workers * share <= beats
  claim beats / (workers * share) * workers % workers == 0
}

// Going back one turn goes back one place in the running order, even across the join.
proof fn rings_agree(index: Int, count: Int, size: Int) {
  require size > 0, count % size == 0, 0 <= index < count
  claim (index + size - 1) % size == previous(index, count) % size
  claim (index + size - 1) % size == previous(index % size, size)
}
