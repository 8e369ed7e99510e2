// The parts of the laundry that stay still: the enamel wall, the floor, the borders and the tubs.
import markup
import random
import ./canvas { Canvas }
import ./layout {
  bay, cream, gold, ink, margin, rim, teal, terracotta, tile, tub_foot, wall_foot, water,
}

// Mint, peach and powder blue, each in three slightly different firings.
const enamels: List<List<Text>> = [
  ["#bfe8d2", "#b7e3cb", "#c7ecd8"],
  ["#fdd9bd", "#fcd2b3", "#fedfc7"],
  ["#c2def2", "#bad8ef", "#cae3f5"],
]

pub type Motif = diamonds | chevrons | arches | harlequin

// Returns the band of color that a tile is in. `across` counts outward from the worker, and `up`
// from the floor.
fn Motif.band(self, across: Int, up: Int) -> Int {
  match self {
    :diamonds => across + (up % 8 - 4).abs()
    :chevrons => (up + across) / 2
    :arches => max(across, up - 9) + max(up - 13, 0) / 2
    :harlequin => (across + 1) / 2 + up / 2
  }
}

// Each is one repeat of a line that runs along a strip 30 pixels high.
pub table Border | path: Str {
  meander        | "M0 24H6V6H24V18H18V12H12V24H30"
  waves          | "M0 24C10 24 6 6 17 6C25 6 25 16 18 15C16 22 24 24 30 24"
  guilloche      | "M0 7C15 7 15 23 30 23M0 23C15 23 15 7 30 7"
  lozenges       | "M0 15L15 5L30 15L15 25ZM13 15H17"
}

fn wall_pattern(canvas: Canvas, edit rng: random.Rng) -> Html {
  motif = Motif.all[rng.below(Motif.all.size)]
  first_color = rng.below(enamels.size)
  columns = bay / tile
  rows = wall_foot / tile
  var tiles = List<Html>()
  for row in 0..rows {
    for column in 0..columns {
      band = motif.band((2 * column + 1 - columns).abs() / 2, rows - 1 - row)
      firings = enamels[(first_color + band) % enamels.size]
      fill = firings[rng.below(firings.size)]
      tiles.push(canvas.place(:enamel, column * tile, row * tile, fill))
    }
  }

  """
    <g id='{canvas.id(:enamel)}'><rect x='1' y='1' width='28' height='28' rx='3'/>
    <path d='M5 12V7Q5 5 7 5H14' fill='none' stroke='#fff' stroke-width='2' opacity='.55'/></g>
    <pattern id='{canvas.id(:wall)}' x='{margin}' width='{bay}' height='{wall_foot}' patternUnits='userSpaceOnUse'>
    <rect width='{bay}' height='{wall_foot}' fill='{cream}'/>{tiles}</pattern>
    """
}

// Defines the patterns and the gradient that the rest of the picture is filled with.
pub fn patterns(canvas: Canvas, edit rng: random.Rng) -> Html {
  wall = wall_pattern(canvas, edit rng)
  border = Border.all[rng.below(Border.all.size)]
  """
    <defs>{wall}
    <pattern id='{canvas.id(:border)}' width='30' height='30' patternUnits='userSpaceOnUse'>
    <rect width='30' height='30' fill='{teal}'/>
    <path d='{border.path}' fill='none' stroke='{cream}' stroke-width='3' stroke-linecap='square'/>
    </pattern>
    <pattern id='{canvas.id(:floor)}' width='60' height='30' patternUnits='userSpaceOnUse'>
    <rect width='60' height='30' fill='#f6e6cb'/><path d='M0 15L30 0L60 15L30 30Z' fill='#ecd0aa'/>
    </pattern>
    <pattern id='{canvas.id(:grout)}' width='20' height='20' patternUnits='userSpaceOnUse'>
    <path d='M0 .5H20M0 10.5H20M.5 0V10M10.5 0V10M5.5 10V20M15.5 10V20' stroke='#fff' opacity='.3'/>
    </pattern>
    <linearGradient id='{canvas.id(:beam)}' x1='0' y1='1' x2='.3' y2='0'><stop stop-color='#fff3a8' stop-opacity='.65'/>
    <stop offset='1' stop-color='#fff3a8' stop-opacity='0'/></linearGradient></defs>
    """
}

pub fn room(workers: Int, canvas: Canvas) -> Html {
  width = layout.width(workers)
  bottom = layout.height - tile
  """
    <rect width='{width}' height='{wall_foot}' fill='{canvas.fill(:wall)}'/>
    <rect y='{wall_foot}' width='{width}' height='{bottom - wall_foot}' fill='{canvas.fill(:floor)}'/>
    <rect y='{wall_foot - 4}' width='{width}' height='8' fill='{teal}'/>
    <rect width='{width}' height='{tile}' fill='{canvas.fill(:border)}'/>
    <rect y='{bottom}' width='{width}' height='{tile}' fill='{canvas.fill(:border)}'/>
    <rect x='{width / 2 - 150}' y='{bottom}' width='300' height='{tile}' fill='{teal}'/>
    <text x='{width / 2}' y='{bottom + 21}' font-size='17' letter-spacing='2' fill='{cream}'>THE SAME OLD STAIN</text>
    """
}

// The partition on the left of this worker's bay.
pub fn partition(worker: Int) -> Html {
  x = margin + worker * bay
  top = layout.partition_top
  half = layout.partition_half_width
  """
    <g stroke='{ink}' stroke-width='2' fill='#f3ead9'>
    <rect x='{x - 11}' y='{top}' width='22' height='{tub_foot - top - 10}'/>
    <path d='M{x - 4} {top + 16}V{tub_foot - 26}M{x + 4} {top + 16}V{tub_foot - 26}' stroke='#cdbfa6'/>
    <rect x='{x - half}' y='{top}' width='{2 * half}' height='10' rx='3'/>
    <rect x='{x - half}' y='{tub_foot - 20}' width='{2 * half}' height='10' rx='3'/></g>
    """
}

// The functions below draw around x = 0, and are moved into a bay by their caller.

// The far side of a tub, and the water in it.
pub fn tub_back() -> Html {
  """
    <ellipse cy='{tub_foot}' rx='96' ry='9' fill='{ink}' opacity='.18'/>
    <ellipse cy='{rim}' rx='98' ry='19' fill='#e08a62' stroke='{ink}' stroke-width='2'/>
    <ellipse cy='{rim}' rx='88' ry='13' fill='{water}' stroke='{ink}' stroke-width='1.5'/>
    """
}

// The tub that the old stain calls home has a gold name plate.
pub fn tub_front(name: Str, is_home: Bool, canvas: Canvas) -> Html {
  outline =
    "M-98 {rim}A98 19 0 0 0 98 {rim}L86 {tub_foot - 6}Q0 {tub_foot + 10} -86 {tub_foot - 6}Z"
  plate = if is_home { gold } else { cream }
  """
    <path d='{outline}' fill='{terracotta}'/>
    <path d='{outline}' fill='{canvas.fill(:grout)}' stroke='{ink}' stroke-width='2'/>
    <path d='M-52 596H52V602L62 597V615L52 610V616H-52V610L-62 615V597L-52 602Z' fill='{plate}' stroke='{ink}' stroke-width='1.5'/>
    <text y='611' font-size='13' letter-spacing='1' fill='{ink}'>{name}</text>
    """
}
