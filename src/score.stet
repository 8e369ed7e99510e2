// A worker's rhythm, laid in the floor before his tub as a row of tiles with a marker that keeps
// time.
import markup
import ./canvas { Canvas }
import ./layout { cream, gold, ink }
import ./motion { Track, ticks }
import ./rhythm { Rhythm }

const cell = 18
const widest = 170  // A longer row is shrunk to this.
const hop_ticks = 2

fn marker(steps: Int) -> Track {
  var track = Track(ticks(steps), 0, [0, 0])
  for step in 1..steps {
    track.shift(ticks(step) - hop_ticks, ticks(step), [step * cell, 0], :steady)
  }

  track.hold(ticks(steps) - hop_ticks)
  track
}

// Draws around x = 0.
pub fn draw(rhythm: Rhythm, color: Str, canvas: Canvas) -> Html {
  var cells = List<Html>()
  for step, letter in rhythm.pattern().char_list() {
    x = step * cell
    cells.push(
      if rhythm.falls_on(step) {
        "<rect x='{x + 1}' width='16' height='16' rx='2' fill='{color}'/><text x='{x + 9}' y='12.5' fill='{ink}' stroke='none'>{letter}</text>"
      } else {
        "<rect x='{x + 1}' width='16' height='16' rx='2' fill='{cream}'/>"
      }
    )
  }

  width = rhythm.steps.size * cell
  scale = min(F64(widest) / F64(width), 1.0)
  pointer: Html = "<path d='M9 18L15 27H3Z' fill='{gold}'/>"
  """
    <g transform='translate(0 638) scale({scale}) translate({-width / 2} 0)' font-size='12' stroke='{ink}'>
    {cells}{marker(rhythm.steps.size).transform(:translate, pointer, canvas)}</g>
    """
}

test "the marker is on each step at its beat" {
  expect marker(3).value_at(ticks(5)) == [2 * cell, 0]
  expect marker(3).value_at(ticks(6)) == [0, 0]
  expect marker(1).value_at(7) == [0, 0]
}
