// The hand of tiles, and the buttons that go with it.
import browser
import icons { Icon }

import ./art/pieces { Look, paint_piece }
import ./hand
import ./names { capitalized, piece_name }
import ./rules/layout { Piece }
import ./session

pub view Tiles() {
  <div class="tiles" role="group" aria-label="Your tiles">
    for slot, tile in session.game.hand key slot {
      if tile is some(piece) {
        <Tile slot={slot} piece={piece}/>
      } else {
        <div class="tile played"></div>
      }
    }
  </div>
}

view Tile(slot: Int, piece: Piece) {
  live is_held = hand.slot == slot and hand.held is not none
  live shown = if @is_held { piece.turned_to(hand.facing) } else { piece }

  // A mouse picks a tile up as it goes down, in case of a drag, so its click has to go by whether
  // the tile was held before that. It's none for a finger.
  var was_held: Bool? = none

  fn press(is_finger: Bool) {
    @was_held = if is_finger { none } else { @is_held }
    if not is_finger { hand.grip_tile(slot) }
  }

  fn click(count: Int) {
    // Enter and Space click with a count of 0, and only ever pick up.
    if count == 0 { return hand.pick_up(slot) }
    held_before = @was_held else return hand.tap_tile(slot)

    // A double click counts once, so its second half leaves the tile as the first did.
    stays_held = if count == 1 { not held_before } else { held_before }
    if stays_held { hand.pick_up(slot) } else { hand.put_down() }
  }

  <button
    class="tile plain"
    aria-label="Tile {slot + 1}: {piece_name(piece)}"
    aria-pressed={@is_held}
    disabled={hand.piece_in(slot) is none}
    on.pointerdown={press(event.touch)}
    on.click={click(event.click_count)}
  >
    <Portrait piece={@shown}/>
    <span>{capitalized(piece_name(piece))}</span>
  </button>
}

pub view Portrait(piece: Piece) {
  <canvas key={piece} width="200" height="200" on.mount={paint_tile(element, piece)}></canvas>
}

fn paint_tile(canvas: HTMLCanvasElement, piece: Piece) {
  pen = canvas.get_context("2d") else return
  pen.set_transform(2, 0, 0, 2, 100, 118)
  paint_piece(pen, piece, Look {})
}

pub view TileButtons() {
  <button disabled={not hand.can_turn} on.click={hand.turn()}>
    <Icon name={icons.rotate_cw}/>"Turn"
  </button>
  <button disabled={not session.can_undo} on.click={hand.undo()}>
    <Icon name={icons.undo_2}/>"Undo"
  </button>
}
