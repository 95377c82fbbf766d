// The hand of tiles, and the buttons that go with it.
import browser
import icons { Icon }

import ./art/pieces { Look, paint_piece }
import ./hand
import ./names { capitalized, piece_name }
import ./pointer
import ./rules/layout { Piece }
import ./session

pub view Tiles() {
  <div class="tiles" role="group" aria-label="Your tiles">
    for slot, tile in session.game.hand key slot {
      if tile is some(piece) {
        <Tile slot={slot} piece={piece}/>
      } else {
        <div class="tile played"></div>
      }
    }
  </div>
}

view Tile(slot: Int, piece: Piece) {
  live is_held = hand.holds_tile(slot)
  live shown = if @is_held and hand.held is some(turned) { turned } else { piece }

  <button
    class="tile plain"
    aria-label="Tile {slot + 1}: {piece_name(piece)}"
    aria-pressed={@is_held}
    disabled={hand.tile_in(slot) is none}
    on.pointerdown={pointer.press_tile(slot, event.touch)}
    on.click={pointer.click_tile(slot, event.click_count)}
  >
    <Portrait piece={@shown}/>
    <span>{capitalized(piece_name(piece))}</span>
  </button>
}

pub view Portrait(piece: Piece) {
  <canvas key={piece} width="200" height="200" on.mount={paint_tile(element, piece)}></canvas>
}

fn paint_tile(canvas: HTMLCanvasElement, piece: Piece) {
  pen = canvas.get_context("2d") else return
  pen.set_transform(2, 0, 0, 2, 100, 118)
  paint_piece(pen, piece, Look {})
}

pub view TileButtons() {
  <button disabled={not hand.can_turn} on.click={hand.turn()}>
    <Icon name={icons.rotate_cw}/>"Turn"
  </button>
  <button disabled={not session.can_undo} on.click={hand.undo()}>
    <Icon name={icons.undo_2}/>"Undo"
  </button>
}
