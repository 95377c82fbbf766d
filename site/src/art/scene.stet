// Paints the market, from the ground up and from the back to the front.
import browser

import ../rules/bananas { Count, crop }
import ../rules/customers { unbroken_shade }
import ../rules/grid { Spot, at, columns, rows }
import ../rules/layout { Layout, Piece, banana_stand }
import ./backdrop { paint_night_names }
import ./brush { Pen, placed }
import ./caper { Caper, paint_commotion }
import ./chalk { Diagram, paint_caption, paint_diagram }
import ./dusk { paint_dusk }
import ./ground { paint_mats, paint_shade }
import ./marks { Marks, paint_ground_marks, paint_night_corners, paint_no_entry }
import ./pieces { Look, paint_piece }
import ./rascal { Pose, paint_monkey }
import ./road { Foothold, paint_road }
import ./shoppers { Errand, Shopper, paint_shopper, rushing }
import ./stage { Point, center, overhead, point, square_at, width }

// A layout and what follows from it, worked out once and not in every frame.
pub data Scene {
  layout: Layout,
  shaded: List<Spot>,
  unbroken: List<Spot>,
  errands: List<Errand> = [],
  marks: Marks = Marks {},
  diagram: Diagram? = none,
  road: List<Foothold>? = none,

  // The customers who come while the market is open, and the raid while it's under way.
  rush: List<Errand> = [],
  caper: Caper? = none,

  // The piece that the player is trying out, and the one that they've picked up from the market.
  ghost: (Spot, Piece)? = none,
  faded: (Spot, Piece)? = none,
}

pub fn scene_of(layout: Layout) -> Scene {
  claim identical(result.layout, layout) and result.unbroken == unbroken_shade(layout)
  claim every spot: Spot {
    result.shaded.has(spot) == (layout.is_walkway(spot) and layout.is_shaded(spot))
  }

  Scene {
    layout,
    shaded: layout.walkways().filter(spot => layout.is_shaded(spot)),
    unbroken: unbroken_shade(layout),
  }
}

// What changes from frame to frame.
pub data Frame {
  // The time for the breeze and the strolling shoppers, which stands still for reduced motion.
  seconds: F64 = 0.0,
  on_display: Count = crop,

  // How far night has fallen, and how much of the scheme has been drawn, from 0 to 1.
  dusk: F64 = 0.0,
  sketched: F64 = 0.0,

  // How long the rush or the raid has been going.
  show_seconds: F64 = 0.0,

  // A count that goes up by one with each tile or move, which board.stet keeps.
  placements: Int = 0,

  // The square of the latest of those, and the seconds since.
  landing: (Spot, F64)? = none,
}

pub fn paint_scene(pen: Pen, lights: Pen, scene: Scene, frame: Frame) {
  paint_shade(pen, scene.shaded, scene.unbroken)
  paint_ground_marks(pen, scene.marks)
  paint_mats(pen, scene.layout)
  shoppers = scene.errands.map(errand => errand.strolling(frame.seconds))
    + rushing(scene.rush, frame.show_seconds)
  paint_rows(pen, scene, frame, shoppers.sorted_by(shopper => shopper.place.y.to_int_clamped()))
  paint_dusk(pen, lights, scene.layout, frame.dusk)
  paint_overhead(pen, scene, frame)
  paint_no_entry(pen, scene.marks)
}

fn paint_overhead(pen: Pen, scene: Scene, frame: Frame) {
  if scene.road is some(footholds) {
    paint_road(pen, footholds)
  } else if scene.diagram is some(diagram) {
    opacity = if scene.caper is none { 1.0 } else { 0.35 }
    placed(pen, Point {}, opacity: opacity, () => paint_diagram(pen, diagram, frame.sketched))
  }

  paint_night_names(pen, frame.dusk)
  paint_night_corners(pen, scene.marks, frame.dusk)
  if scene.caper is some(raid) {
    paint_commotion(pen, raid, frame.show_seconds)
    paint_monkey(pen, raid.pose(frame.show_seconds), frame.seconds)
  } else {
    paint_monkey(pen, waiting_monkey(scene), frame.seconds)
  }

  paint_caption(pen, caption(scene, frame))
}

fn caption(scene: Scene, frame: Frame) -> Text {
  if scene.caper is some(raid) { return raid.caption(frame.show_seconds) }
  if scene.road is not none { return "HIS ROAD, and how many eyes are on each perch" }
  if frame.sketched < 0.8 { "" } else { scene.diagram?.caption() else "" }
}

// He spends the day on the north roofs, and the evening where his scheme starts.
fn waiting_monkey(scene: Scene) -> Pose {
  place = overhead(scene.diagram?.route.first() else at(2, -1))
  Pose { place, faces_left: place.x > width / 2.0 }
}

// Each row's shoppers are painted before its pieces, so that they pass under the cloths.
fn paint_rows(pen: Pen, scene: Scene, frame: Frame, shoppers: [Shopper]) {
  for row in 0..rows {
    for shopper in shoppers {
      if (square_at(shopper.place)?.row else rows - 1) != row { continue }
      placed(pen, Point {}, opacity: 1.0 - frame.dusk, () => paint_shopper(pen, shopper))
    }

    for column in 0..columns { paint_square(pen, scene, frame, at(column, row)) }
  }
}

fn paint_square(pen: Pen, scene: Scene, frame: Frame, spot: Spot) {
  look = look_at(spot, frame)
  if scene.ghost is some((tried, piece)) and tried == spot {
    placed(pen, center(spot) - point(0.0, 7.0), opacity: 0.7, () => paint_piece(pen, piece, look))
  } else if scene.faded is some((from, piece)) and from == spot {
    placed(pen, center(spot), opacity: 0.33, () => paint_piece(pen, piece, look))
  } else if scene.layout.pieces.get(spot) is some(piece) {
    placed(pen, center(spot), scale: bounce(spot, frame), () => paint_piece(pen, piece, look))
  }
}

// A piece that has just been placed wobbles as it settles.
fn bounce(spot: Spot, frame: Frame) -> F64 {
  some((landed, age)) = frame.landing else return 1.0
  if landed == spot { 1.0 + 0.3 * (-8.0 * age).exp() * (22.0 * age).cos() } else { 1.0 }
}

fn look_at(spot: Spot, frame: Frame) -> Look {
  Look {
    breeze: (frame.seconds * 1.6 - F64(spot.column) * 0.7 + F64(spot.row) * 0.4).sin(),
    stock: if spot == banana_stand { F64(frame.on_display) / F64(crop) } else { 1.0 },
    variant: spot.column + spot.row * 2,
  }
}
