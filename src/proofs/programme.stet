// The arithmetic behind the length of the loop and the spacing of its turns.
part of programme

proof fn divides_a_multiple(small: Int, middle: Int, large: Int) {
  require small > 0, middle > 0, large >= 0, middle % small == 0, large % middle == 0
  claim large % small == 0
}

// The least common multiple of two numbers divides all of their others.
proof fn least_multiple_divides(a: Int, b: Int, multiple: Int) {
  require a > 0, b > 0, 0 < multiple <= size_limit, multiple % a == 0, multiple % b == 0
  claim multiple % (b * (a / a.gcd(b))) == 0

  // If `shared` were less than `least`, then a and b would have a divisor above their greatest.
  greatest = a.gcd(b)
  least = b * (a / greatest)
  prove least == a * (b / greatest)
  prove least % a == 0 and least % b == 0
  shared = least.gcd(multiple)
  prove shared % a == 0 and shared % b == 0
  excess = least / shared
  prove a * b == greatest * excess * shared
  prove a == greatest * excess * (shared / b)
  prove b == greatest * excess * (shared / a)
  prove a % (greatest * excess) == 0 and b % (greatest * excess) == 0
  prove greatest % (greatest * excess) == 0
  prove excess == 1
}

spec fn exact_start(index: Int, count: Int, beats: Int) -> Int {
  if count > 0 { lead_in + index * beats / count } else { 0 }
}

proof fn shares_are_wide(earlier: Int, later: Int, count: Int, beats: Int, share: Int) {
  require 0 <= earlier < later <= count, share > 0, count * share <= beats
  claim lead_in <= exact_start(earlier, count, beats)
  claim exact_start(earlier, count, beats) + share <= exact_start(later, count, beats)
}
