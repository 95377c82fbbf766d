// The canvas, and the loop that paints it.
import browser

import ./art/backdrop { paint_backdrop }
import ./art/brush { Pen }
import ./art/scene { Frame, paint_scene }
import ./art/stage
import ./hand
import ./picture
import ./rules/grid { Spot }
import ./session

// Sizes a canvas so that its lines are sharp, and returns a pen that works in the stage's units.
fn pen_for(canvas: HTMLCanvasElement, pixels: Int) -> Pen {
  scale = F64(pixels) / stage.width
  canvas.width = pixels
  canvas.height = (stage.height * scale).round()
  pen = canvas.get_context("2d") else panic("this browser can't draw on a canvas")
  pen.scale(scale, scale)
  pen
}

// Enough pixels for this window, in coarse steps, so that dragging its edge seldom repaints all.
fn pixels_wanted() -> Int {
  widest = min(F64(Window.size().0), 1200.0) * window.device_pixel_ratio
  (widest / 480.0).ceil().to_int_clamped(1, 4) * 480
}

fn animate(canvas: HTMLCanvasElement) {
  loop {
    pixels = pixels_wanted()
    backdrop = document.create_element("canvas")
    paint_backdrop(pen_for(backdrop, pixels))
    pen = pen_for(canvas, pixels)
    while pixels == pixels_wanted() {
      seconds = (await Window.next_frame()) / 1000.0
      pen.draw_image(backdrop, 0, 0, stage.width, stage.height)
      paint_scene(pen, picture.current, Frame {
        seconds,
        on_display: session.game.bananas.on_display,
      })
    }
  }
}

fn square_under(event: PointerEvent) -> Spot? {
  stage.square_at(stage.point(event.x, event.y) * (stage.width / event.width))
}

// Placing happens on release, so a tile can also be dragged here from the hand.
fn release(event: PointerEvent) {
  if event.button != 0 { return }
  hand.aim_at(square_under(event))
  hand.place()
}

pub view Board() {
  <canvas
    id="market"
    aria-label="The market square"
    on.mount={await animate(element)}
    on.pointermove={hand.aim_at(square_under(event))}
    on.pointerleave={hand.aim_at(none)}
    on.pointerup={release(event)}
    on.contextmenu.prevent={hand.turn()}
  ></canvas>
}
