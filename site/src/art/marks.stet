// Marks that help the player aim: a stallholder's view, the lanterns' light, and the chosen square.
import browser

import ../rules/grid { Spot, all_spots }
import ../rules/layout { Layout }
import ./brush { Pen, cream, disc, ink, line, placed, shape, tint_square }
import ./ground { outline }
import ./stage { center }

const corners = "M-42-22v-15h15M42-22v-15h-15M-42 22v15h15M42 22v15h-15"

pub data Marks {
  in_view: List<Spot> = [],
  lit: List<Spot> = [],
  aim: Spot? = none,

  // The stall that shoppers would be cut off from.
  cut_off: Spot? = none,
}

// Shows what the piece at `aim` does, if there's one there.
pub fn marks_at(layout: Layout, aim: Spot) -> Marks {
  // The wedge that's drawn is the one that he's judged by.
  claim every spot: Spot { result.in_view.has(spot) == layout.is_in_view(aim, spot) }

  alone = Layout {}.plus(aim, layout.pieces.get(aim) else return Marks { aim })
  Marks {
    in_view: all_spots().filter(spot => layout.is_in_view(aim, spot)),
    lit: all_spots().filter(spot => spot.is_paved() and alone.is_lit(spot)),
    aim,
  }
}

pub fn paint_ground_marks(pen: Pen, marks: Marks) {
  for spot in marks.lit { tint_square(pen, "rgb(255 190 40 / 0.38)", spot) }
  outline(pen, "#e08a00", marks.lit)
  for spot in marks.in_view {
    tint_square(pen, "rgb(255 255 255 / 0.42)", spot)
    placed(pen, center(spot), opacity: 0.45, () => paint_eye(pen))
  }

  outline(pen, "white", marks.in_view)
  aim = marks.aim else return
  if marks.cut_off is not none { tint_square(pen, "rgb(215 40 40 / 0.4)", aim) }
  placed(pen, center(aim), () => line(pen, ink, 4.0, corners))
}

// The dusk swallows the ground's corner marks, so these are painted over it. Their dark edge keeps
// them clear in lantern light.
pub fn paint_night_corners(pen: Pen, marks: Marks, depth: F64) {
  if depth <= 0.0 { return }
  placed(pen, center(marks.aim else return), opacity: depth, () => {
    line(pen, ink, 8.0, corners)
    line(pen, cream, 4.5, corners)
  })
}

pub fn paint_no_entry(pen: Pen, marks: Marks) {
  placed(pen, center(marks.cut_off else return), () => {
    disc(pen, "white", 0.0, 0.0, 20.0)
    disc(pen, "#d62828", 0.0, 0.0, 17.0)
    line(pen, "white", 6.0, "M-9 0h18")
  })
}

fn paint_eye(pen: Pen) {
  lids = "M-12 0q12-13 24 0q-12 13-24 0z"
  shape(pen, cream, lids)
  line(pen, ink, 1.8, lids)
  disc(pen, ink, 0.0, 0.0, 4.0)
}
