// What stands where, and what follows from it on the ground: where shoppers can walk, what's in the
// shade or the light, and what each stallholder can see.
import ./grid { Facing, Spot, all_spots, at, bearing, one_step }
import ./paths { Terrain }

pub const gate = at(4, 6)
pub const banana_stand = at(4, 3)

// How many squares ahead a stallholder sees, in the dusk and by lantern light.
pub const dusk_sight = 2
pub const lantern_sight = 4

pub type Fruit = banana | mango | melon | plum | lime | lychee | coconut
pub type Piece = stall(fruit: Fruit, facing: Facing) | cloth | tree | lanterns

// The pieces are kept in the order that they came to their squares.
pub data Layout { pieces: Map<Spot, Piece> = Map() }

fn Piece.blocks_the_way(self) -> Bool { self is :stall(_, _) | :tree }

// Only a stall has a front, so any other piece stays as it is.
pub fn Piece.turned_to(self, facing: Facing) -> Piece {
  claim match self {
    :stall(fruit, _) => result == :stall(fruit, facing)
    else => result == self
  }

  if self is :stall(fruit, _) { :stall(fruit, facing) } else { self }
}

pub fn Layout.plus(self, spot: Spot, piece: Piece) -> Layout {
  claim result.pieces.get(spot) == some(piece)
  claim every other: Spot {
    other == spot or result.pieces.get(other) == @pieces.get(other)
  }

  var pieces = copy @pieces
  pieces[spot] = piece
  Layout { pieces }
}

pub fn Layout.minus(self, spot: Spot) -> Layout {
  claim result.pieces.get(spot) is none
  claim result.pieces.size == @pieces.size - Int(@pieces.has(spot))
  claim every other: Spot {
    other == spot or result.pieces.get(other) == @pieces.get(other)
  }

  Layout { pieces: @pieces.filter((other, _) => other != spot) }
}

// The square that was filled last. A move counts, even in place, since it empties a square first.
pub fn Layout.newest(self) -> Spot? { @pieces.keys().last() }

pub fn Layout.stalls(self) -> List<Spot> {
  claim every spot: Spot {
    result.has(spot) == (@pieces.get(spot) is some(:stall(_, _)))
  }

  claim result.all_distinct(it => it)

  @pieces.keys().filter(spot => @pieces.get(spot) is some(:stall(_, _)))
}

// Shoppers buy from the square that a stall faces. It's none if the stall faces a wall.
pub fn Layout.counter_of(self, stall: Spot) -> Spot? {
  claim every spot: Spot {
    (result == some(spot))
      == (@pieces.get(stall) is some(:stall(_, side))
        and spot.is_paved()
        and bearing(stall, side, spot) == (1, 0))
  }

  some(:stall(_, facing)) = @pieces.get(stall) else return none
  stall.ahead(facing)
}

pub fn Layout.is_walkway(self, spot: Spot) -> Bool {
  claim result == (spot.is_paved() and @pieces.get(spot) is none | some(:cloth) | some(:lanterns))

  spot.is_paved() and not (@pieces.get(spot) is some(piece) and piece.blocks_the_way())
}

// A cloth shades its own square, and a tree the four beside it.
pub fn Layout.is_shaded(self, spot: Spot) -> Bool {
  spec is_beside_a_tree = any other, piece in @pieces {
    piece == :tree and other.is_paved() and other != spot and other.is_within(one_step, spot)
  }

  claim result == (@pieces.get(spot) == some(:cloth) or is_beside_a_tree)

  @pieces.get(spot) == some(:cloth)
    or Facing.all.any(side => spot.ahead(side) is some(next) and @pieces.get(next) == some(:tree))
}

// Lanterns light their own square, and the eight around it.
pub fn Layout.is_lit(self, spot: Spot) -> Bool {
  claim result == any other, piece in @pieces {
    piece == :lanterns
      and (other.column - spot.column).abs() <= 1
      and (other.row - spot.row).abs() <= 1
  }

  @pieces.any((other, piece) => piece == :lanterns and other.is_within(3, spot))
}

// A stallholder watches a wedge that widens from their counter, so never their own awning.
pub fn Layout.is_in_view(self, stall: Spot, spot: Spot) -> Bool {
  // The wedge is 2 squares deep, or 4 where it's lit, and goes as far to each side as it does
  // ahead.
  spec depth = if @is_lit(spot) { 4 } else { 2 }
  claim result
    == (@pieces.get(stall) is some(:stall(_, side))
      and spot.is_paved()
      and bearing(stall, side, spot) is (forward, sideways)
      and 1 <= forward <= depth
      and sideways <= forward)

  some(:stall(_, facing)) = @pieces.get(stall) else return false
  (across, down) = (spot.column - stall.column, spot.row - stall.row)
  (ahead, aside) = match facing {
    :south => (down, across)
    :north => (-down, across)
    :east => (across, down)
    :west => (-across, down)
  }

  spot.is_paved()
    and 1 <= ahead <= lantern_sight
    and aside.abs() <= ahead
    and (ahead <= dusk_sight or @is_lit(spot))
}

// The given squares as ground to walk on, a step at a time, with nobody watching.
pub fn footpaths(squares: [Spot], start: Spot) -> Terrain {
  claim every spot: Spot { result.watchers.has(spot) == squares.has(spot) }
  claim every _, watchers in result.watchers { watchers.is_empty() }
  claim result.starts == [start] and result.stride == one_step

  var watchers = Map<Spot, List<Spot>>()
  for spot in squares { watchers[spot] = [] }
  Terrain { watchers, starts: [start], stride: one_step }
}

pub fn Layout.walkways(self) -> List<Spot> {
  claim every spot: Spot { result.has(spot) == @is_walkway(spot) }

  all_spots().filter(spot => @is_walkway(spot))
}
