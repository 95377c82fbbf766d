// The squares of the market, the roofs around it, and the distances between them.
import json { Json }

pub const columns = 9
pub const rows = 7

// The ranges go one past the paving to the west, north and east, where the houses' roofs are.
pub type Column = Int where -1 <= it <= columns
pub type Row = Int where -1 <= it < rows
pub data Spot { column: Column, row: Row }
pub Spot is Json

// A distance in half squares, measured in a straight line between the squares' centers.
pub type Stride = Int where 2 <= it <= 6

// One square up, down or sideways, but not diagonally.
pub const one_step: Stride = 2

pub table Facing | across: i8 | down: i8 {
  south          | 0          | 1
  west           | -1         | 0
  north          | 0          | -1
  east           | 1          | 0
}

pub Facing is Json

// A quarter turn clockwise.
pub table turned(facing: Facing) -> Facing {
  :south => :west
  :west  => :north
  :north => :east
  :east  => :south
}

pub fn at(column: Column, row: Row) -> Spot { Spot { column, row } }

pub fn Spot.is_paved(self) -> Bool {
  claim result == not (@column == -1 or @column == 9 or @row == -1)

  0 <= @column < columns and 0 <= @row
}

// The paved square at this column and row, if there is one.
pub fn paved_at(column: Int, row: Int) -> Spot? {
  if 0 <= column < columns and 0 <= row < rows { at(column, row) } else { none }
}

// How far `other` is ahead of someone who stands here, and how far to one side of them.
pub spec fn bearing(here: Spot, facing: Facing, other: Spot) -> (Int, Int) {
  (east, south) = (other.column - here.column, other.row - here.row)
  match facing {
    :south => (south, east.abs())
    :north => (-south, east.abs())
    :east => (east, south.abs())
    :west => (-east, south.abs())
  }
}

pub fn Spot.ahead(self, facing: Facing) -> Spot? {
  claim every other: Spot {
    (result == some(other)) == (other.is_paved() and bearing(self, facing, other) == (1, 0))
  }

  paved_at(@column + facing.across, @row + facing.down)
}

pub fn Spot.squared_distance(self, other: Spot) -> Int {
  spec apart = bearing(self, :east, other)
  claim result == apart.0 * apart.0 + apart.1 * apart.1

  across = @column - other.column
  down = @row - other.row
  across * across + down * down
}

pub fn Spot.is_within(self, stride: Stride, other: Spot) -> Bool {
  // No jump clears more columns or rows than it's long, and a shopper never cuts a corner.
  spec across = (@column - other.column).abs()
  spec down = (@row - other.row).abs()
  claim if result { 2 * across <= stride and 2 * down <= stride }
  claim if stride == one_step { result == (across + down <= 1) }

  // A reach of 1½ adds the diagonals, 2 a gap in a straight line, and 2½ the knight's moves.
  claim if stride == 3 { result == (across <= 1 and down <= 1) }
  claim if stride == 4 { result == (across + down <= 2) }
  claim if stride == 5 { result == (across <= 2 and down <= 2 and across + down <= 3) }

  4 * @squared_distance(other) <= stride * stride
}

// A paved square is named as on a chessboard, from A1 in the northwest corner.
pub fn Spot.name(self) -> Text {
  if @row < 0 { return "the north roofs" }
  if @column < 0 { return "the west roofs" }
  if @column == columns { return "the east roofs" }
  "{column_letter(@column)}{@row + 1}"
}

pub fn column_letter(column: Int) -> Text { "{Char(u8(65 + column))}" }

// Every spot, paved or not, in reading order.
pub fn all_spots() -> List<Spot> {
  claim every spot: Spot { result.has(spot) }

  var spots = List<Spot>()
  for row in -1..rows {
    for column in -1..columns + 1 { spots.push(at(column, row)) }
  }

  spots
}
