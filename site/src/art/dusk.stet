// Evening falls over whatever has been painted, and the lanterns come on.
import browser

import ../rules/layout { Layout }
import ./brush { Pen, placed }
import ./stage { Point, center, height, point, width }

// The lights are painted on a canvas of their own, which then filters the picture. That way any
// number of lanterns make a square as bright as day, and no brighter. `depth` is 0 by day, and 1
// once night has fallen.
pub fn paint_dusk(pen: Pen, lights: Pen, layout: Layout, depth: F64) {
  if depth <= 0.0 { return }
  lights.fill_style = "#6670b0"
  lights.fill_rect(0, 0, width, height)
  for spot, piece in layout.pieces {
    if piece == :lanterns { paint_glow(lights, center(spot), 165.0, 0.9) }
    if piece is :stall(_, _) { paint_glow(lights, center(spot), 62.0, 0.8) }
  }

  placed(pen, Point {}, opacity: depth, () => {
    pen.global_composite_operation = :multiply
    pen.draw_image(lights.canvas, 0, 0, width, height)
  })
}

pub fn paint_glow(pen: Pen, middle: Point, radius: F64, strength: F64) {
  glow = pen.create_radial_gradient(middle.x, middle.y, 0, middle.x, middle.y, radius)
  glow.add_color_stop(0, "rgb(255 225 160 / {strength})")
  glow.add_color_stop(0.55, "rgb(255 190 120 / {strength * 0.45})")
  glow.add_color_stop(1, "rgb(255 170 110 / 0)")
  pen.fill_style = glow
  corner = middle - point(radius, radius)
  pen.fill_rect(corner.x, corner.y, 2.0 * radius, 2.0 * radius)
}
