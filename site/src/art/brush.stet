// The few shapes that everything is painted with.
import browser
import math { tau }

import ../rules/grid { Spot }
import ./stage { Point, center, square_height, square_width }

pub type Pen = CanvasRenderingContext2D

pub const ink = "#3a2418"
pub const wood = "#8a5a33"
pub const dark_wood = "#5f3b20"
pub const cream = "#fff6e0"
pub const shadow = "rgb(70 40 30 / 0.2)"

pub fn oval(pen: Pen, color: Str, x: F64, y: F64, across: F64, down: F64, tilt: F64 = 0.0) {
  pen.fill_style = color
  pen.begin_path()
  pen.ellipse(x, y, across, down, tilt, 0, tau)
  pen.fill()
}

pub fn disc(pen: Pen, color: Str, x: F64, y: F64, radius: F64) {
  oval(pen, color, x, y, radius, radius)
}

pub fn slab(pen: Pen, color: Str, x: F64, y: F64, across: F64, down: F64, corner: F64 = 0.0) {
  pen.fill_style = color
  pen.begin_path()
  pen.round_rect(x, y, across, down, corner)
  pen.fill()
}

// Fills an outline that's written as an SVG path.
pub fn shape(pen: Pen, color: Str, outline: Str) {
  pen.fill_style = color
  pen.fill(Path2D(outline))
}

pub fn line(pen: Pen, color: Str, thickness: F64, path: Str) {
  pen.stroke_style = color
  pen.line_width = thickness
  pen.line_cap = :round
  pen.line_join = :round
  pen.stroke(Path2D(path))
}

pub fn words(pen: Pen, color: Str, font: Str, text: Str, x: F64, y: F64) {
  pen.fill_style = color
  pen.font = font
  pen.text_align = :center
  pen.text_baseline = :middle
  pen.fill_text(text, x, y)
}

pub fn tint_square(pen: Pen, color: Str, spot: Spot) {
  middle = center(spot)
  pen.fill_style = color
  pen.fill_rect(
    middle.x - square_width / 2.0,
    middle.y - square_height / 2.0,
    square_width,
    square_height,
  )
}

// Paints with the origin moved to `place`, and then puts the pen back as it was.
pub fn placed(pen: Pen, place: Point, paint: fn(), scale: F64 = 1.0, opacity: F64 = 1.0) {
  pen.save()
  pen.translate(place.x, place.y)
  pen.scale(scale, scale)
  pen.global_alpha = pen.global_alpha * opacity
  paint()
  pen.restore()
}
