import ./samples { Troupe, contest_of }
import ./worker as figure

expect Tally { stomps: 89, footfalls: 99 }.falls_short()
expect not Tally { stomps: 90, footfalls: 100 }.falls_short()

test "a tally counts the stomps that are drawn, and no more than could be" (
  troupe: Troupe,
  seed: u8,
) {
  staged = contest_of(troupe.rhythms(), seed)
  feet = figure.footwork(staged)
  for worker, tally in of_workers(staged) {
    expect tally.stomps == feet[worker].count(foot => foot is not none)
    expect 0 < tally.stomps <= tally.footfalls
  }
}
