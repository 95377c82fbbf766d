// Lets a test draw its layout as text.
import ./grid { at }
import ./layout { Layout, Piece }

table piece_for(mark: Char) -> Piece? {
  'B'  => :stall(:banana, :south)
  'v'  => :stall(:mango, :south)
  '^'  => :stall(:melon, :north)
  '<'  => :stall(:plum, :west)
  '>'  => :stall(:lime, :east)
  '#'  => :cloth
  'T'  => :tree
  '*'  => :lanterns
  else => none
}

pub fn sketch(picture: Str) -> Layout {
  var drawn = Layout {}
  for row, line in picture.lines() {
    for column, mark in line.bytes {
      if piece_for(Char(mark)) is some(piece) { drawn = drawn.plus(at(column, row), piece) }
    }
  }

  drawn
}
