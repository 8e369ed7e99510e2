// The arithmetic behind the length of the loop and the spacing of its turns.
part of programme

// The least common multiple of two numbers divides all of their others.
proof fn least_multiple_divides(a: Int, b: Int, multiple: Int) {
  require a > 0, b > 0, 0 < multiple <= size_limit, multiple % a == 0, multiple % b == 0
  claim multiple % (b * (a / a.gcd(b))) == 0

  // If `shared` were less than `least`, then a and b would have a divisor above their greatest.
  greatest = a.gcd(b)
  least = b * (a / greatest)
  shared = least.gcd(multiple)
  excess = least / shared
  prove a == greatest * excess * (shared / b)
  prove b == greatest * excess * (shared / a)
  prove greatest % (greatest * excess) == 0
  prove excess == 1  // So `least` is `shared`, which divides `multiple`.
}

spec fn exact_start(index: Int, count: Int, beats: Int) -> Int {
  if count > 0 { lead_in + index * beats / count } else { 0 }
}

proof fn shares_are_wide(earlier: Int, later: Int, count: Int, beats: Int, share: Int) {
  require 0 <= earlier < later <= count, share > 0, count * share <= beats
  claim lead_in <= exact_start(earlier, count, beats)
  claim exact_start(earlier, count, beats) + share <= exact_start(later, count, beats)
}
