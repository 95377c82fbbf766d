// Paints the market, from the ground up and from the back to the front.
import browser

import ../rules/bananas { Count, crop }
import ../rules/customers { unbroken_shade }
import ../rules/grid { Spot, at, columns, rows }
import ../rules/layout { Layout, banana_stand }
import ./brush { Pen, placed }
import ./ground { paint_mats, paint_shade }
import ./pieces { Look, paint_piece }
import ./stage { center }

// A layout and what follows from it, worked out once and not in every frame.
pub data Scene { layout: Layout, shaded: List<Spot>, unbroken: List<Spot> }

pub fn scene_of(layout: Layout) -> Scene {
  Scene {
    layout,
    shaded: layout.walkways().filter(spot => layout.is_shaded(spot)),
    unbroken: unbroken_shade(layout),
  }
}

// What changes from frame to frame.
pub data Frame { seconds: F64, on_display: Count }

pub fn paint_scene(pen: Pen, scene: Scene, frame: Frame) {
  paint_shade(pen, scene.shaded, scene.unbroken)
  paint_mats(pen, scene.layout)
  for row in 0..rows {
    for column in 0..columns {
      spot = at(column, row)
      piece = scene.layout.pieces.get(spot) else continue
      placed(pen, center(spot), () => paint_piece(pen, piece, look_at(spot, frame)))
    }
  }
}

fn look_at(spot: Spot, frame: Frame) -> Look {
  Look {
    breeze: (frame.seconds * 1.6 - F64(spot.column) * 0.7 + F64(spot.row) * 0.4).sin(),
    stock: if spot == banana_stand { F64(frame.on_display) / F64(crop) } else { 1.0 },
    variant: spot.column + spot.row * 2,
  }
}
