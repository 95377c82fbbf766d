// The canvas, and the loop that paints it.
import browser

import ./art/backdrop { paint_backdrop }
import ./art/brush { Pen }
import ./art/scene { Frame, paint_scene }
import ./art/stage
import ./hand
import ./picture
import ./pointer
import ./rules/game { Game }
import ./rules/grid { Spot }
import ./session

// Sizes a canvas so that its lines are sharp, and returns a pen that works in the stage's units.
fn pen_for(canvas: HTMLCanvasElement, pixels: Int) -> Pen {
  scale = F64(pixels) / stage.width
  canvas.width = pixels
  canvas.height = (stage.height * scale).round()
  pen = canvas.get_context("2d") else panic("this browser can't draw on a canvas")
  pen.scale(scale, scale)
  pen
}

// Enough pixels for this window, in coarse steps, so that dragging its edge seldom repaints all.
fn pixels_wanted() -> Int {
  widest = min(F64(Window.size().0), 1200.0) * window.device_pixel_ratio
  (widest / 480.0).ceil().to_int_clamped(1, 4) * 480
}

// Brings everything that changes gradually nearer to where the game has got to.
fn advance(edit frame: Frame, elapsed: F64) {
  now = session.game
  if not Window.matches_media("(prefers-reduced-motion: reduce)") { frame.seconds += elapsed }
  frame.on_display = now.bananas.on_display
  frame.show_seconds = session.seconds_into_show()
  darkening = if now.phase == :morning { -elapsed } else { elapsed }
  frame.dusk = (frame.dusk + darkening * 1.4).clamp(0.0, 1.0)
  has_diagram = picture.current.diagram is not none
  frame.sketched = if has_diagram { min(frame.sketched + elapsed * 0.6, 1.0) } else { 0.0 }
  follow_placements(edit frame, now, elapsed)
}

// A piece wobbles as it lands, whichever tab put it there, so a placement is spotted by comparing
// the game with the last frame's. A tile adds one to the pieces, and a move, which adds none, sets
// `has_moved`. So their sum goes up by one with either, and not with an undo or a new day.
fn follow_placements(edit frame: Frame, now: Game, elapsed: F64) {
  placements = now.market.layout.pieces.size + Int(now.has_moved)
  if placements == frame.placements + 1 {
    frame.landing = now.market.layout.newest().map(spot => (spot, 0.0))
  }

  frame.landing = frame.landing.map(((spot, age)) => (spot, age + elapsed))
  frame.placements = placements
}

fn animate(canvas: HTMLCanvasElement) {
  var frame = Frame {}, last_time = await Window.next_frame()
  lights = pen_for(document.create_element("canvas"), 240)
  loop {
    pixels = pixels_wanted()
    backdrop = document.create_element("canvas")
    paint_backdrop(pen_for(backdrop, pixels))
    pen = pen_for(canvas, pixels)
    while pixels == pixels_wanted() {
      now = await Window.next_frame()

      // A hidden tab gets no frames, so a long gap counts as a short one.
      advance(edit frame, min(now - last_time, 250.0) / 1000.0)
      last_time = now
      pen.draw_image(backdrop, 0, 0, stage.width, stage.height)
      paint_scene(pen, lights, picture.current, frame)
    }
  }
}

fn square_under(event: PointerEvent) -> Spot? {
  stage.square_at(stage.point(event.x, event.y) * (stage.width / event.width))
}

fn is_main_button(event: PointerEvent) -> Bool {
  not event.touch and event.button == 0 and not event.ctrl
}

// Placing happens on release, so a tile can also be dragged here from the hand.
fn release(event: PointerEvent) {
  if event.touch { return pointer.tap(square_under(event)) }
  if is_main_button(event) { pointer.let_go(square_under(event)) }
}

pub view Board() {
  <canvas
    id="market"
    tabindex="0"
    role="application"
    aria-label="The market square. Aim with the arrow keys, and press Enter to pick up or place a piece."
    on.keydown.enter.prevent={if not event.repeat { pointer.lift_or_place() }}
    on.keydown.space.prevent={if not event.repeat { pointer.lift_or_place() }}
    on.mount={await animate(element)}
    on.pointerdown={if is_main_button(event) { pointer.press_on(square_under(event)) }}
    on.pointercancel={pointer.end_press()}
    // The first half of a double click may have closed a dialog that was over this square.
    on.mousedown={if event.click_count > 1 { pointer.end_press() }}
    on.pointermove={if not event.touch { pointer.point_at(square_under(event)) }}
    on.pointerleave={if not event.touch { pointer.aim_at(none) }}
    on.pointerup={release(event)}
    on.contextmenu.prevent={hand.turn()}
  ></canvas>
}
