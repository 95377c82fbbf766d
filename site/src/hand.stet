// The tile that the player has picked up, and the square that it's over.
import ./rules/grid { Facing, Spot, turned }
import ./rules/layout { Piece, gate }
import ./rules/preview as previews
import ./session
import ./sound

pub var slot: Int? = none
pub var facing = Facing.south
pub var aim: Spot? = none
pub var is_by_touch = false

// Whether the pointer went down on a tile or on the market, and hasn't come up yet.
pub var is_gripping = false

pub live held: Piece? = piece_in(@slot else -1)?.turned_to(@facing)
pub live can_turn = @held is some(:stall(_, _))
pub live preview = try_held_tile()

fn try_held_tile() -> previews.Preview? {
  if @held is none { return none }
  previews.preview_of(session.game, try @slot, try @aim, @facing)
}

// The tile in this slot, if there is one and it may be placed now.
pub fn piece_in(index: Int) -> Piece? {
  if session.game.tiles_left == 0 or session.show is not none { return none }
  try session.game.hand.get(index)
}

pub fn pick_up(index: Int) {
  if piece_in(index) is not none { @slot = index }
}

pub fn put_down() { @slot = none }

// In another turn the slot may have a different tile, which the player never picked up.
task put_down_when_the_turn_ends {
  restart on session.turn

  put_down()
}

pub fn grip() { @is_gripping = true }

pub fn loosen() { @is_gripping = false }

pub fn turn() {
  if @can_turn { @facing = turned(@facing) }
}

pub fn aim_at(spot: Spot?) {
  @aim = spot
  @is_by_touch = false
}

// The first arrow key starts at the gate.
pub fn nudge(direction: Facing) {
  aim_at(@aim.map(from => from.ahead(direction) else from) else gate)
}

// A finger can't hover, so its first tap on a square only tries the tile there.
pub fn tap(spot: Spot?) {
  if spot == @aim { place() }
  @aim = spot
  @is_by_touch = true
}

pub fn place() {
  (some(index), some(spot)) = (@slot, @aim) else return
  if session.play(:place(index, spot, @facing)) {
    sound.placed()
    put_down()
  } else if @held is not none {
    sound.refused()
  }
}
