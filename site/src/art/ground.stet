// What lies on the paving: the shade, and a mat at each stall's counter.
import browser
import math { pi }

import ../rules/grid { Facing, Spot }
import ../rules/layout { Layout }
import ./brush { Pen, cream, line, placed, shape, tint_square }
import ./fruit { awning_color }
import ./stage { center, point }

// Shade that's joined to the banana counter is deeper than the rest, and has a line round it.
pub fn paint_shade(pen: Pen, shaded: [Spot], unbroken: [Spot]) {
  for spot in shaded {
    tint_square(pen, "rgb(20 110 165 / {if unbroken.has(spot) { 0.36 } else { 0.15 }})", spot)
  }

  outline(pen, "rgb(20 85 135 / 0.7)", unbroken)
}

table edge(side: Facing) -> Str {
  :north => "M-44-39h88"
  :south => "M-44 39h88"
  :west  => "M-44-39v78"
  :east  => "M44-39v78"
}

// Draws a line round the outside of a group of squares.
pub fn outline(pen: Pen, color: Str, squares: [Spot]) {
  for spot in squares {
    for side in Facing.all {
      if spot.ahead(side) is some(next) and squares.has(next) { continue }
      placed(pen, center(spot), () => line(pen, color, 2.5, edge(side)))
    }
  }
}

// A mat starts at its stall, and points the way that the stallholder looks.
pub fn paint_mats(pen: Pen, layout: Layout) {
  for spot, piece in layout.pieces {
    :stall(fruit, facing) = piece else continue
    offset = point(F64(facing.across) * 40.0, F64(facing.down) * 40.0)
    lift = match facing {
      :north => -10.0
      :south => -6.0
      else => 16.0
    }

    placed(pen, center(spot) + offset + point(0.0, lift), () => {
      pen.rotate(F64(Int(facing)) * pi / 2.0)
      shape(pen, awning_color(fruit), "M-17 0h34v17l-17 13l-17-13z")
      line(pen, cream, 2.5, "M-10 13l10 8l10-8")
    })
  }
}
