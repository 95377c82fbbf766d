// Where things are in the picture. The canvas is scaled so that it's always this wide and high.
import ../rules/grid { Spot, columns, paved_at, rows }

pub const width = 960.0
pub const height = 756.0
pub const square_width = 88.0
pub const square_height = 78.0

// The edges of the paving.
pub const left = 84.0
pub const top = 150.0
pub const right = left + square_width * F64(columns)
pub const bottom = top + square_height * F64(rows)

pub data Point { x: F64 = 0.0, y: F64 = 0.0 }
pub Point is vector

pub fn point(x: F64, y: F64) -> Point { Point { x, y } }

pub fn Point.length(self) -> F64 { @x.hypot(@y) }

pub fn Point.toward(self, other: Point, share: F64) -> Point { self + (other - self) * share }

pub fn center(spot: Spot) -> Point {
  point(left + (F64(spot.column) + 0.5) * square_width, top + (F64(spot.row) + 0.5) * square_height)
}

// Where the monkey's feet go when he's on whatever is at this spot.
pub fn overhead(spot: Spot) -> Point {
  if spot.row < 0 { point(center(spot).x, 62.0) } else { center(spot) - point(0.0, 30.0) }
}

pub fn square_at(place: Point) -> Spot? {
  column = try ((place.x - left) / square_width).floor().to_int()
  row = try ((place.y - top) / square_height).floor().to_int()
  paved_at(column, row)
}

// A number from 0 to 1 that looks random, but is the same in every frame.
pub fn scatter(a: Int, b: Int) -> F64 {
  ((F64(a) * 12.9898 + F64(b) * 78.233).sin() * 43758.5453).floor_mod(1.0)
}

test "a square is found from any point in it, and the roofs and the street have none" {
  expect square_at(point(left, top))?.name() == "A1"
  expect square_at(point(right - 0.1, bottom - 0.1))?.name() == "I7"
  expect square_at(point(left - 0.1, top)) is none and square_at(point(left, bottom)) is none
}
