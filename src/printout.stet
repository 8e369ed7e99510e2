// What a browser puts on paper. Left to itself it prints whatever moment is playing, and only a
// script could stop the animation. So the paper gets a still copy in its place.
import markup
import ./motion

// The classes of what's left off the paper, and of what's on it even if it's hidden on screen.
pub const left_off = "same-old-stain-unprinted"
pub const put_on = "same-old-stain-printed"

// In a web page, this applies to the whole page. Hence the long names.
pub fn style() -> Html {
  rules = ".{left_off} \{ display: none } .{put_on} \{ display: inline }"

  // An Html template takes no data in a style. This holds only the names above.
  markup.any_html("<style>@media print \{ {rules} }</style>")
}

// Plays the scene on screen, and prints its first frame. The scene mustn't define a pattern or a
// gradient, since one that's in the hidden copy wouldn't paint.
pub fn as_first_frame(scene: Html) -> Html {
  """
    {style()}
    <g class='{left_off}'>{scene}</g>
    <g class='{put_on}' display='none'>{motion.still(scene)}</g>
    """
}
