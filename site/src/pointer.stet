// Where the player is aiming, and what a press, a drag or a tap does with the hand.
import ./hand
import ./rules/grid { Facing, Spot }
import ./rules/layout { gate }

// It's by touch if a finger chose the square, and no tile has been picked up since.
data Aiming { spot: Spot, is_by_touch: Bool }

// What the mouse's button is doing.
type Press =
  // It's up, or went down somewhere that can't begin a placement.
  | idle
  // It went down on this square with nothing held, and hasn't left it.
  | on_square(Spot)
  // It went down on a tile or on the market, and places whatever is held as it comes up.
  | dragging

// What last pressed a tile. It's kept for the click, which comes once the press is over.
type TilePress = finger | mouse(was_held: Bool)

var aiming: Aiming? = none
var press = Press.idle
var tile_press = TilePress.finger

pub live aim = @aiming?.spot
pub live is_by_touch = @aiming?.is_by_touch == true
pub live preview = if @aim is some(spot) { hand.preview_on(spot) } else { none }

pub fn aim_at(spot: Spot?) {
  match hand.grasp {
    :tapped(_) => hand.put_down()

    // The reason that a piece won't come up stays on show for the rest of a drag.
    :stuck(_) if spot != @aim and @press == :idle => hand.put_down()
    else => {}
  }

  @aiming = spot.map(it => Aiming { spot: it, is_by_touch: false })
}

// The first arrow key starts at the gate.
pub fn nudge(direction: Facing) {
  aim_at(@aim.map(from => from.ahead(direction) else from) else gate)
}

pub fn lift_or_place() {
  if hand.held is none { hand.lift(@aim else return) } else { place() }
}

fn place() {
  spot = @aim else return
  if @preview?.outcome is some(:unchanged) { hand.put_down() } else { hand.place_on(spot) }
}

// A press on a piece picks it up as it ends, or as it's dragged off the square. By then it's known
// whether it was the second half of a double click.
pub fn press_on(spot: Spot?) {
  @press = if spot is some(from) and hand.held is none { :on_square(from) } else { :dragging }
}

pub fn point_at(spot: Spot?) {
  if copy @press is :on_square(from) and spot != from {
    @press = :dragging
    if hand.held is none { hand.lift(from) }
  }

  aim_at(spot)
}

pub fn let_go(spot: Spot?) {
  if @press == :idle { return }
  point_at(spot)
  if @press is :on_square(_) { lift_or_place() } else { place() }
}

pub fn end_press() { @press = :idle }

// A finger can't hover, so its first tap on a square only tries the held piece there, or describes
// what's there already.
pub fn tap(spot: Spot?) {
  if hand.held is none {
    hand.lift_on_second_tap(spot)
  } else if @is_by_touch and spot == @aim {
    place()
  }

  @aiming = spot.map(it => Aiming { spot: it, is_by_touch: true })
}

// A mouse picks a tile up as it goes down, in case of a drag. A finger waits for the click.
pub fn press_tile(slot: Int, is_finger: Bool) {
  @tile_press = if is_finger { :finger } else { :mouse(hand.holds_tile(slot)) }
  if is_finger { return }

  // A mouse's aim ends as it leaves the market, but a finger's would still be there.
  if @is_by_touch { aim_at(none) }
  hand.pick_up(slot)
  @press = :dragging
}

pub fn click_tile(slot: Int, count: Int) {
  // Enter and Space click with a count of 0, and only ever pick up.
  if count == 0 { return pick_up(slot) }
  stays_held = match @tile_press {
    :finger => not hand.holds_tile(slot)

    // A double click counts once, so its second half leaves the tile as the first did.
    :mouse(was_held) => if count == 1 { not was_held } else { was_held }
  }

  if @tile_press == :finger { aim_at(none) }
  if stays_held { pick_up(slot) } else { hand.put_down() }
}

// No finger has tried this tile yet, so the next tap mustn't place it.
fn pick_up(slot: Int) {
  hand.pick_up(slot)
  if edit @aiming is some(it) { it.is_by_touch = false }
}
