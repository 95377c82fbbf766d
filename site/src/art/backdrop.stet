// The part of the picture that never changes: the paving, the houses and the street.
import browser

import ../rules/grid { all_spots, column_letter, columns, rows, at }
import ../rules/layout { gate }
import ./brush { Pen, cream, dark_wood, disc, line, oval, placed, shape, slab, words }
import ./stage { Point, bottom, center, height, left, point, right, scatter, top, width }

const eaves = 64.0
const house_colors: List<Text> = ["#f0b35c", "#5fb0a8", "#e98a76", "#f5dfb0", "#8aa5d6"]
const roof_colors: List<Text> = ["#d98358", "#dd8b60", "#d47c52", "#e09469"]

pub fn paint_backdrop(pen: Pen) {
  slab(pen, "#dcbd8a", 0.0, 0.0, width, height)
  paint_paving(pen)
  paint_street(pen)
  house_width = (width - 2.0 * eaves) / F64(house_colors.size)
  for i, color in house_colors {
    placed(
      pen,
      point(eaves + F64(i) * house_width, eaves),
      () => paint_house(pen, color, house_width),
    )
  }

  slab(pen, "rgb(60 25 15 / 0.22)", 0.0, eaves, width, 12.0)
  paint_roof(pen, 0.0, eaves, bottom + 14.0)
  paint_roof(pen, width - eaves, eaves, bottom + 14.0)
  paint_roof(pen, 0.0, width, eaves)
  paint_square_names(pen)
}

fn paint_paving(pen: Pen) {
  for spot in all_spots().filter(spot => spot.is_paved()) {
    placed(pen, center(spot), () => {
      lightness = 82.0 + 3.0 * scatter(spot.column, spot.row)
      slab(pen, "hsl(40 72% {lightness}%)", -42.5, -37.5, 85.0, 75.0, corner: 6.0)
      for pebble in 0..3 {
        x = 70.0 * scatter(spot.column * 7 + pebble, spot.row) - 35.0
        y = 60.0 * scatter(spot.row * 5 + pebble, spot.column + 20) - 30.0
        oval(pen, "rgb(170 125 70 / 0.14)", x, y, 2.0 + F64(pebble), 1.5)
      }
    })
  }
}

fn paint_house(pen: Pen, color: Str, across: F64) {
  down = top - eaves - 4.0
  slab(pen, color, 0.0, 0.0, across + 1.0, down)
  slab(pen, "rgb(60 25 15 / 0.16)", 0.0, down - 12.0, across, 12.0)
  slab(pen, "rgb(60 25 15 / 0.1)", 0.0, 0.0, 3.0, down)
  placed(pen, point(across / 2.0, down), () => {
    shape(pen, cream, "M-20 0V-38a20 20 0 0 1 40 0V0z")
    shape(pen, dark_wood, "M-15 0V-38a15 15 0 0 1 30 0V0z")
    line(pen, "#432814", 1.5, "M0 0V-52")
    for x in [-54.0, 54.0] { placed(pen, point(x, -44.0), () => paint_window(pen)) }
  })
}

fn paint_window(pen: Pen) {
  slab(pen, "#2f6f6a", -19.0, -15.0, 38.0, 30.0, corner: 2.0)
  slab(pen, cream, -11.0, -16.0, 22.0, 32.0, corner: 2.0)
  slab(pen, "#45384d", -8.0, -13.0, 16.0, 26.0)
  for i in 0..5 {
    x = F64(i) * 6.0 - 12.0
    disc(pen, "#4c9147", x, 12.0, 4.5)
    disc(pen, if i % 2 == 0 { "#e2457a" } else { "#ffd65a" }, x, 9.0, 2.4)
  }

  slab(pen, "#a8512f", -16.0, 14.0, 32.0, 7.0, corner: 2.0)
}

// Rows of tiles, from the bottom up so that each overlaps the one below.
fn paint_roof(pen: Pen, x: F64, across: F64, down: F64) {
  slab(pen, "#b4613c", x, 0.0, across, down - 4.0)
  for row in 0..(down / 14.0).to_int_clamped() + 1 {
    for column in 0..(across / 16.0).to_int_clamped() {
      color = roof_colors[(scatter(column, row) * 4.0).to_int_clamped(0, 3)]
      (tile_x, tile_y) = (x + F64(column) * 16.0, down - F64(row + 1) * 14.0)
      slab(pen, "#b4613c", tile_x, tile_y - 4.0, 16.0, 20.0, corner: 7.0)
      slab(pen, color, tile_x + 0.6, tile_y - 6.0, 14.8, 20.0, corner: 7.0)
    }
  }
}

fn paint_street(pen: Pen) {
  slab(pen, "#b99a72", 0.0, bottom + 24.0, width, height - bottom)
  for i in 0..64 {
    x = F64(i / 2) * 32.0 + F64(i % 2) * 16.0 - 12.0
    slab(pen, "#c7a981", x, bottom + 28.0 + F64(i % 2) * 16.0, 29.0, 13.0, corner: 5.0)
  }

  way_in = center(gate).x
  slab(pen, "#f0dcb2", way_in - 42.5, bottom + 1.0, 85.0, 64.0, corner: 6.0)
  for (from, to) in [(eaves, way_in - 48.0), (way_in + 48.0, width - eaves)] {
    slab(pen, "#d8c3a0", from, bottom + 8.0, to - from, 24.0, corner: 3.0)
    slab(pen, cream, from, bottom + 3.0, to - from, 9.0, corner: 3.0)
  }

  for x in [way_in - 54.0, way_in + 54.0] {
    slab(pen, "#e9d6b2", x - 10.0, bottom + 16.0, 20.0, 24.0, corner: 3.0)
    slab(pen, cream, x - 13.0, bottom + 14.0, 26.0, 9.0, corner: 3.0)
    disc(pen, "#4c9147", x, bottom + 8.0, 9.0)
  }
}

// The columns are named along the street, and the rows down both sides.
fn square_names() -> List<(Text, Point)> {
  var names = List<(Text, Point)>()
  for column in 0..columns {
    names.push((column_letter(column), point(center(at(column, 0)).x, bottom + 22.0)))
  }

  for row in 0..rows {
    for x in [left - 10.0, right + 10.0] {
      names.push(("{row + 1}", point(x, center(at(0, row)).y)))
    }
  }

  names
}

fn paint_square_names(pen: Pen) {
  for (name, place) in square_names() {
    words(pen, "#7d5a35", "700 14px Georgia, serif", name, place.x, place.y)
  }
}

// The dusk swallows the backdrop's names, so these are painted over it. Each has a dark plate,
// which keeps it clear of lantern light and chalk.
pub fn paint_night_names(pen: Pen, depth: F64) {
  if depth <= 0.0 { return }
  for (name, place) in square_names() {
    placed(pen, place, opacity: depth, () => {
      slab(pen, "#2b2838", -10.0, -12.0, 20.0, 22.0, corner: 4.0)
      words(pen, "#ffe2a8", "700 18px sans-serif", name, 0.0, 0.0)
    })
  }
}
