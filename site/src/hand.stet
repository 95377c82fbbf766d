// The tile or standing piece that the player has picked up, and the square that it's over.
import ./rules/game { Action }
import ./rules/grid { Facing, Spot, turned }
import ./rules/layout { Piece, gate }
import ./rules/preview as previews
import ./session
import ./sound

// A piece that's picked up from the market, as it stands there, and the way that it's held.
pub data Lifted { from: Spot, piece: Piece, facing: Facing }

pub var slot: Int? = none
pub var facing = Facing.south
pub var aim: Spot? = none

// Whether a finger chose that square, and no tile has been picked up since.
pub var is_by_touch = false

// Whether the pointer went down on a tile or on the market, and hasn't come up yet.
pub var is_gripping = false

var last_lifted: Lifted? = none

// The squares where a press began, and where a finger last tapped, with nothing held.
var pressed: Spot? = none
var tapped: Spot? = none

// The square whose piece the player has just failed to pick up.
pub var stuck: Spot? = none

pub live lifted = still_lifted()

pub live held: Piece? =
  @lifted.map(it => it.piece.turned_to(it.facing)) else piece_in(@slot else -1)?.turned_to(@facing)

pub live can_turn = @held is some(:stall(_, _))
pub live would_tap_lift = @tapped is some(spot) and can_lift(spot)
pub live preview = try_held_piece()

// The market may open, or another tab may take the piece away or use up the day's move.
fn still_lifted() -> Lifted? {
  it = try @last_lifted
  is_there = session.game.market.layout.pieces.get(it.from) == it.piece
  if is_there and can_lift(it.from) { it } else { none }
}

// During a show the page still has the game from before it, but that turn has ended.
fn can_lift(spot: Spot) -> Bool {
  session.show is none and session.game.hindrance_at(spot) is none
}

fn try_held_piece() -> previews.Preview? {
  if @held is none { return none }
  if @lifted is some(it) {
    return previews.preview_of_move(session.game, it.from, try @aim, it.facing)
  }

  previews.preview_of(session.game, try @slot, try @aim, @facing)
}

// The tile in this slot, if there is one and it may be placed now.
pub fn piece_in(index: Int) -> Piece? {
  if session.game.tiles_left == 0 or session.show is not none { return none }
  try session.game.hand.get(index)
}

pub fn pick_up(index: Int) {
  if piece_in(index) is none { return }
  put_down()
  @slot = index
  @is_by_touch = false
}

// A mouse's aim ends as it leaves the market, but a finger's would still be there.
pub fn grip_tile(index: Int) {
  if @is_by_touch { aim_at(none) }
  pick_up(index)
  grip()
}

pub fn tap_tile(index: Int) {
  aim_at(none)
  if @slot == index { put_down() } else { pick_up(index) }
}

fn lift(from: Spot) {
  piece = session.game.market.layout.pieces.get(from) else return
  put_down()
  if not can_lift(from) {
    @stuck = from
    return sound.refused()
  }

  @last_lifted = Lifted {
    from,
    piece,
    facing: if piece is :stall(_, side) { side } else { :south },
  }
}

pub fn put_down() {
  @slot = none
  @last_lifted = none
  @tapped = none
  @stuck = none
}

// A held tile outlasts an undo, but a standing piece doesn't.
pub fn undo() {
  @last_lifted = none
  session.undo()
}

// In another turn the slot may have a different tile, which the player never picked up.
task put_down_when_the_turn_ends {
  restart on session.turn

  put_down()
}

// A piece that has slipped out of the hand doesn't come back to it if another tab undoes the cause.
task forget_a_lost_piece {
  restart on @lifted

  if @lifted is none { @last_lifted = none }
}

fn grip() { @is_gripping = true }

pub fn loosen() {
  @is_gripping = false
  @pressed = none
}

// A press on a piece picks it up as it ends, or as it's dragged off the square. By then it's known
// whether it was the second half of a double click.
pub fn press_on(spot: Spot?) {
  grip()
  @pressed = if @held is none { spot } else { none }
}

pub fn point_at(spot: Spot?) {
  if @pressed is some(from) and spot != from {
    @pressed = none
    if @held is none { lift(from) }
  }

  aim_at(spot)
}

pub fn let_go(spot: Spot?) {
  point_at(spot)
  if @pressed is not none { lift_or_place() } else { place() }
}

pub fn turn() {
  if not @can_turn { return }
  if edit @last_lifted is some(it) {
    it.facing = turned(it.facing)
  } else {
    @facing = turned(@facing)
  }
}

pub fn aim_at(spot: Spot?) {
  // The reason that a piece won't come up stays on show for the rest of a drag.
  if spot != @aim and not @is_gripping { @stuck = none }
  @aim = spot
  @tapped = none
  @is_by_touch = false
}

// The first arrow key starts at the gate.
pub fn nudge(direction: Facing) {
  aim_at(@aim.map(from => from.ahead(direction) else from) else gate)
}

// A finger can't hover, so its first tap on a square only tries the held piece there, or describes
// what's there already.
pub fn tap(spot: Spot?) {
  is_second = if @held is none { spot == @tapped } else { spot == @aim and @is_by_touch }
  if @held is none {
    // A tile that another tab has used mustn't come back over this square, untried, by an undo.
    put_down()
    @tapped = spot
  }

  @aim = spot
  if is_second { lift_or_place() }
  @is_by_touch = true
}

pub fn lift_or_place() {
  if @held is none { lift(@aim else return) } else { place() }
}

fn place() {
  spot = @aim else return
  if @preview?.outcome is some(:unchanged) { return put_down() }
  action: Action = match @lifted {
    some(it) => :move(it.from, spot, it.facing)
    none => :place(@slot else return, spot, @facing)
  }

  if session.play(action) {
    sound.placed()
    put_down()
  } else if @held is not none {
    sound.refused()
  }
}
