fn there_and_back() -> Track {
  var track = Track(40, 30, [0, 0])
  track.shift(35, 45, [100, -20], :rise)
  track
}

test "a track repeats, and finds its own way back to the start" {
  track = there_and_back()
  expect track.value_at(33) == [0, 0]
  expect track.value_at(40) == [75, -15] and track.value_at(0) == [75, -15]
  expect track.value_at(65) == [20, -4]
}

// Returns the value at each tick of a move from 0 to 100 that takes four ticks.
fn quarters(ease: Ease) -> List<Int> {
  var track = Track(8, 0, [0])
  track.move(4, [100], ease)
  List.filled_by(5, tick => track.value_at(tick)[0])
}

test quarters {
  :steady => [0, 25, 50, 75, 100]
  :rise   => [0, 44, 75, 94, 100]
  :fall   => [0, 6, 25, 56, 100]
  :smooth => [0, 14, 50, 86, 100]
}

fn opening_on(first_tick: Int) -> Canvas { Canvas { first_tick, serial: 0 } }

test "a track is written with its first pose and its closing key" {
  expect there_and_back().transform(:translate, "<rect/>", opening_on(0)).text()
    == "<g transform='translate(75 -15)'>"
      + "<animateTransform attributeName='transform' type='translate' dur='1s'"
      + " repeatCount='indefinite' begin='-0.25s' keyTimes='0.0000;0.1250;0.3750;1.0000'"
      + " values='0 0;0 0;100 -20;0 0' calcMode='spline'"
      + " keySplines='0 0 1 1;.333 .667 .667 1;0 0 1 1'/><rect/></g>"
}

test "a later first tick runs a transform ahead" {
  written = there_and_back().transform(:translate, "", opening_on(5))
  expect written.text().contains("translate(100 -20)") and written.text().contains("'-0.375s'")
}

test "a later first tick runs a line or a fade ahead" {
  line = there_and_back().polyline(opening_on(5)).text()
  expect line.contains("points='100 -20'") and line.contains("begin='-0.375s'")

  shown = shown_during(100, [(11, 20)], "", opening_on(15)).text()
  expect shown.contains("opacity='1'") and shown.contains("begin='-0.125s'")
}

test "content is hidden outside its spans" {
  written = shown_during(100, [(11, 20)], "", opening_on(0))
  expect written.text().contains("opacity='0'") and written.text().contains("values='0;1;1;0;0'")
}

test "a still has the first pose of each motion, and no animation" {
  line = there_and_back().polyline(opening_on(5))
  moving = there_and_back()
    .transform(:translate, shown_during(9, [(1, 5)], line, opening_on(2)), opening_on(0))
  expect still(moving).text()
    == "<g transform='translate(75 -15)'><g opacity='1'><polyline points='100 -20'></polyline></g></g>"
}
