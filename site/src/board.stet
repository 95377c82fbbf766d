// The canvas, and the loop that paints it.
import browser

import ./art/backdrop { paint_backdrop }
import ./art/brush { Pen }
import ./art/scene { Frame, paint_scene, scene_of }
import ./art/stage
import ./rules/game { Game }

const first = Game(1)

live scene = scene_of(first.market.layout)

// Sizes a canvas so that its lines are sharp, and returns a pen that works in the stage's units.
fn pen_for(canvas: HTMLCanvasElement, pixels: Int) -> Pen {
  scale = F64(pixels) / stage.width
  canvas.width = pixels
  canvas.height = (stage.height * scale).round()
  pen = canvas.get_context("2d") else panic("this browser can't draw on a canvas")
  pen.scale(scale, scale)
  pen
}

// Enough pixels for this window, in coarse steps, so that dragging its edge seldom repaints all.
fn pixels_wanted() -> Int {
  widest = min(F64(Window.size().0), 1200.0) * window.device_pixel_ratio
  (widest / 480.0).ceil().to_int_clamped(1, 4) * 480
}

fn animate(canvas: HTMLCanvasElement) {
  loop {
    pixels = pixels_wanted()
    backdrop = document.create_element("canvas")
    paint_backdrop(pen_for(backdrop, pixels))
    pen = pen_for(canvas, pixels)
    while pixels == pixels_wanted() {
      seconds = (await Window.next_frame()) / 1000.0
      pen.draw_image(backdrop, 0, 0, stage.width, stage.height)
      paint_scene(pen, @scene, Frame { seconds, on_display: first.bananas.on_display })
    }
  }
}

pub view Board() {
  <canvas id="market" aria-label="The market square" on.mount={await animate(element)}></canvas>
}
