// Looping motion, written as SVG's own animation elements.
import markup
import ./canvas { Canvas }

pub const ticks_per_beat = 10
const ms_per_tick = 25

pub fn ticks(beats: Int) -> Int { beats * ticks_per_beat }

// `rise` and `fall` are the two halves of a parabola.
pub table Ease | spline: Str {
  steady       | "0 0 1 1"
  rise         | ".333 .667 .667 1"
  fall         | ".333 0 .667 .333"
  smooth       | ".4 0 .6 1"
}

// Returns one coordinate of a spline that runs from 0 to 1, and has these two control points.
fn bezier(first: F64, second: F64, along: F64) -> F64 {
  left = 1.0 - along
  3.0 * along * left * (first * left + second * along) + along.powi(3)
}

// Returns how much of a move is made in this fraction of its time. It reads the same spline that
// the viewer is given, so that the two can't disagree.
fn Ease.progress(self, fraction: F64) -> F64 {
  [x1, y1, x2, y2] = @spline.words().filter_map(word => word.to_float())
    else panic("a spline has two control points")

  var low = 0.0, high = 1.0
  for _ in 0..40 {
    middle = (low + high) / 2.0
    if bezier(x1, x2, middle) < fraction { low = middle } else { high = middle }
  }

  bezier(y1, y2, low)
}

// `ease` is how the value is reached from the key before.
pub data Key { tick: Int, value: List<Int>, ease: Ease }

// Some numbers that change over one period, and then repeat. It may start at any tick.
pub type Track { period: Int, keys: List<Key> }
  claim @keys.size > 0

  // No two keys share a tick, so the value never jumps.
  claim every index in 1..@keys.size { @keys[index - 1].tick < @keys[index].tick }
  claim @keys[@keys.size - 1].tick < @keys[0].tick + @period

pub fn Track.new(period: Int, start: Int, take value: List<Int>) -> Track {
  require period > 0

  Track { period, keys: [Key { tick: start, value, ease: :steady }] }
}

// Moves from the last key to this value, and arrives at this tick.
pub fn Track.move(edit self, tick: Int, take value: List<Int>, ease: Ease = :steady) {
  require @keys[@keys.size - 1].tick < tick < @keys[0].tick + @period

  @keys.push(Key { tick, value, ease })
}

// Stays still until this tick.
pub fn Track.hold(edit self, until: Int) {
  last = @keys[@keys.size - 1]
  if until != last.tick { @move(until, last.value) }
}

// Stays still until `start`, and then moves.
pub fn Track.shift(edit self, start: Int, end: Int, take value: List<Int>, ease: Ease = :smooth) {
  @hold(start)
  @move(end, value, ease)
}

// Returns the keys of one whole period, which ends as it began.
fn Track.closed(self) -> List<Key> {
  claim result.size >= 2 and result[result.size - 1].value == result[0].value
  claim result[result.size - 1].tick == result[0].tick + @period
  claim every index in 1..result.size { result[index - 1].tick < result[index].tick }

  @keys + [Key { ..@keys[0], tick: @keys[0].tick + @period }]
}

// Returns the value that a viewer shows at any tick, to the nearest whole number.
pub fn Track.value_at(self, tick: Int) -> List<Int> {
  keys = @closed()
  time = keys[0].tick + (tick - keys[0].tick).floor_mod(@period)
  after = keys.partition_point(key => key.tick <= time)
  from = keys[after - 1]
  to = keys[after]
  progress = to.ease.progress(F64(time - from.tick) / F64(to.tick - from.tick))
  List.filled_by(from.value.size, index => {
    change = F64(to.value[index] - from.value[index]) * progress
    from.value[index] + (change.round().to_int() else panic("a move stays between its ends"))
  })
}

// What a track drives. A scale and an opacity are in percent.
pub table Channel | opening: Str                      | is_percent: Bool {
  translate       | "animateTransform attributeName='transform' type='translate'" | false
  rotate          | "animateTransform attributeName='transform' type='rotate'" | false
  scale           | "animateTransform attributeName='transform' type='scale'" | true
  opacity         | "animate attributeName='opacity'" | true
  points          | "animate attributeName='points'"  | false
}

fn Channel.format(self, value: [Int]) -> Text {
  value.map(number => if @is_percent { "{F64(number) / 100.0}" } else { "{number}" }).join(" ")
}

fn seconds(tick_count: Int) -> Text { "{F64(tick_count * ms_per_tick) / 1000.0}s" }

// The element has always begun by the time that the picture opens.
fn Track.animation(self, channel: Channel, canvas: Canvas) -> Html {
  keys = @closed()
  start = keys[0].tick
  places = "{@period}".size + 2
  times = keys.map(key => (F64(key.tick - start) / F64(@period)).to_fixed(places))

  var tag = "<{channel.opening} dur='{seconds(@period)}' repeatCount='indefinite'"
  tag.add(" begin='{seconds(-(canvas.first_tick - start).floor_mod(@period))}'")
  tag.add(" keyTimes='{times.join(";")}'")
  tag.add(" values='{keys.map(key => channel.format(key.value)).join(";")}'")
  if keys.any(key => key.ease != :steady) {
    tag.add(" calcMode='spline' keySplines='{keys[1..].map(key => key.ease.spline).join(";")}'")
  }

  // An Html template takes no data in `values`. This holds only numbers and the tables above.
  markup.any_html("{tag}/>")
}

// The functions below also write the first frame's pose, for viewers that don't animate.

// Puts the content in a group that the track translates, rotates or scales.
pub fn Track.transform(self, channel: Channel, content: Html, canvas: Canvas) -> Html {
  require channel is :translate | :rotate | :scale

  pose = "{channel.name}({channel.format(@value_at(canvas.first_tick))})"
  "<g transform='{pose}'>{@animation(channel, canvas)}{content}</g>"
}

pub fn Track.fade(self, content: Html, canvas: Canvas) -> Html {
  pose = Channel.opacity.format(@value_at(canvas.first_tick))
  "<g opacity='{pose}'>{@animation(:opacity, canvas)}{content}</g>"
}

// Draws a line through the track's points. It takes its stroke and fill from the group around it.
pub fn Track.polyline(self, canvas: Canvas) -> Html {
  pose = Channel.points.format(@value_at(canvas.first_tick))
  "<polyline points='{pose}'>{@animation(:points, canvas)}</polyline>"
}

// Shows the content only during these spans of ticks, which are in order.
pub fn shown_during(period: Int, spans: [(Int, Int)], content: Html, canvas: Canvas) -> Html {
  var track = Track(period, spans[0].0 - 1, [0])
  for (start, end) in spans {
    track.shift(start - 1, start, [100], :steady)
    track.shift(end - 1, end, [0], :steady)
  }

  track.fade(content, canvas)
}

// Takes every animation out of the content, which leaves it in its first pose.
pub fn still(content: Html) -> Html {
  var kept = ""
  for index, piece in content.text().split_text("<animate").list() {
    kept.add(if index == 0 { piece } else { piece.cut_text("/>").1 else panic("a tag is closed") })
  }

  // Only whole elements have been removed.
  markup.any_html(kept)
}
