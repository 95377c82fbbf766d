// What the player has picked up. pointer.stet has the square that it's held over.
import ./rules/game { Action }
import ./rules/grid { Facing, Spot, turned }
import ./rules/layout { Piece }
import ./rules/preview { Preview, preview_of, preview_of_move }
import ./session
import ./sound

// A tile comes from a slot of the hand, and a standing piece from its square.
pub type Source = slot(Int) | square(from: Spot, standing: Piece)

pub type Grasp =
  | empty
  // A finger has tapped this square once, and its next tap there tries to pick the piece up.
  | tapped(Spot)
  // The piece on this square wouldn't come up, and the line says why.
  | stuck(Spot)
  | holding(source: Source, facing: Facing)

pub var grasp = Grasp.empty

// A tile starts facing the way that the last one did. A standing piece starts as it stands.
var tile_facing = Facing.south

// It's none while what was picked up can't be played, as when another tab has used it.
pub live held: Piece? = if @grasp is :holding(source, facing) {
  piece_from(source)?.turned_to(facing)
} else {
  none
}

// A standing piece that's held, with its square, as it still stands there.
pub live lifted: (Spot, Piece)? = match (@grasp, @held) {
  (:holding(:square(from, standing), _), some(_)) => (from, standing)
  else => none
}

pub live can_turn = @held is some(:stall(_, _))

pub fn holds_tile(slot: Int) -> Bool {
  @held is not none and @grasp is :holding(source, _) and source == :slot(slot)
}

// The tile in this slot, if there is one and it may be placed now.
pub fn tile_in(slot: Int) -> Piece? {
  if session.game.tiles_left == 0 or session.show is not none { return none }
  try session.game.hand.get(slot)
}

// During a show the page still has the game from before it, but that turn has ended.
pub fn can_lift(spot: Spot) -> Bool {
  session.show is none and session.game.hindrance_at(spot) is none
}

fn piece_from(source: Source) -> Piece? {
  match source {
    :slot(slot) => tile_in(slot)
    :square(from, standing) => {
      is_there = session.game.market.layout.pieces.get(from) == standing
      if is_there and can_lift(from) { standing } else { none }
    }
  }
}

pub fn preview_on(spot: Spot) -> Preview? {
  (:holding(source, facing), some(_)) = (@grasp, @held) else return none
  match source {
    :slot(slot) => preview_of(session.game, slot, spot, facing)
    :square(from, _) => preview_of_move(session.game, from, spot, facing)
  }
}

pub fn pick_up(slot: Int) {
  if tile_in(slot) is none { return }
  put_down()
  @grasp = :holding(:slot(slot), @tile_facing)
}

pub fn lift(from: Spot) {
  standing = session.game.market.layout.pieces.get(from) else return
  put_down()
  if can_lift(from) {
    facing = if standing is :stall(_, side) { side } else { :south }
    @grasp = :holding(:square(from, standing), facing)
  } else {
    @grasp = :stuck(from)
    sound.refused()
  }
}

// This also lets go of a tile that another tab has used, which an undo would otherwise bring back
// over this square, untried.
pub fn lift_on_second_tap(spot: Spot?) {
  is_second = @grasp is :tapped(first) and first == spot
  put_down()
  square = spot else return
  @grasp = :tapped(square)
  if is_second { lift(square) }
}

pub fn turn() {
  if @can_turn and @grasp is :holding(source, facing) { @grasp = :holding(source, turned(facing)) }
}

pub fn place_on(spot: Spot) {
  :holding(source, facing) = @grasp else return
  action: Action = match source {
    :slot(slot) => :place(slot, spot, facing)
    :square(from, _) => :move(from, spot, facing)
  }

  if session.play(action) {
    sound.placed()
    put_down()
  } else if @held is not none {
    sound.refused()
  }
}

pub fn put_down() {
  if @grasp is :holding(:slot(_), facing) { @tile_facing = facing }
  @grasp = :empty
}

// A held tile outlasts an undo, but a standing piece doesn't.
pub fn undo() {
  if @lifted is not none { put_down() }
  session.undo()
}

// In another turn the slot may have a different tile, which the player never picked up.
task put_down_when_the_turn_ends {
  restart on session.turn

  put_down()
}

// The market may open, or another tab may take a lifted piece away or use up the day's move. The
// piece doesn't come back to the hand if that's undone, though a tile does.
task forget_a_lost_piece {
  restart on @lifted

  if @lifted is none and @grasp is :holding(:square(_, _), _) { put_down() }
}
