test "a loft never rules a throw out" {
  from = Stomp { worker: 0, beat: 0, since_splat: 30, role: :plain, loft: each(0..3) }
  to = Stomp { ..from, worker: 1, since_splat: 7 }

  // The tile has to stay up until two beats after the splat, and can stay up for 20.
  expect flight_between(from, to, lag: 25) == 20
  expect flight_between(from, to, lag: 26) is none
}
