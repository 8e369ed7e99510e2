// The arithmetic behind the length of the loop and the spacing of its turns.
part of programme

proof fn divides_a_multiple(small: Int, middle: Int, large: Int) {
  require small > 0, middle > 0, large >= 0, middle % small == 0, large % middle == 0
  claim large % small == 0
}

spec fn exact_start(index: Int, count: Int, beats: Int) -> Int {
  if count > 0 { lead_in + index * beats / count } else { 0 }
}

proof fn shares_are_wide(earlier: Int, later: Int, count: Int, beats: Int, share: Int) {
  require 0 <= earlier < later <= count, share > 0, count * share <= beats
  claim lead_in <= exact_start(earlier, count, beats)
  claim exact_start(earlier, count, beats) + share <= exact_start(later, count, beats)
}
