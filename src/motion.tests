fn there_and_back() -> Track {
  var track = Track(40, 30, [0, 0])
  track.shift(35, 45, [100, -10], :rise)
  track
}

test "a track repeats, and finds its own way back to the start" {
  track = there_and_back()
  expect track.value_at(33) == [0, 0]
  expect track.value_at(40) == [50, -5] and track.value_at(0) == [50, -5]
  expect track.value_at(65) == [20, -2]
}

test "a track is written with its first pose and its closing key" {
  expect there_and_back().transform(:translate, "<rect/>").text()
    == "<g transform='translate(50 -5)'>"
      + "<animateTransform attributeName='transform' type='translate' dur='1s'"
      + " repeatCount='indefinite' begin='-0.25s' keyTimes='0.0000;0.1250;0.3750;1.0000'"
      + " values='0 0;0 0;100 -10;0 0' calcMode='spline'"
      + " keySplines='0 0 1 1;.333 .667 .667 1;0 0 1 1'/><rect/></g>"
}

test "a lead runs the track ahead" {
  written = there_and_back().transform(:translate, "", lead: 5)
  expect written.text().contains("translate(100 -10)") and written.text().contains("'-0.375s'")
}

test "content is hidden outside its spans" {
  written = shown_during(100, [(11, 20)], "")
  expect written.text().contains("opacity='0'") and written.text().contains("values='0;1;1;0;0'")
}
