// The pieces, each painted around the center of its square.
import browser

import ../rules/grid { Facing }
import ../rules/layout { Fruit, Piece }
import ./brush { Pen, cream, dark_wood, disc, ink, line, oval, placed, shadow, shape, slab, wood }
import ./fruit { awning_color, paint_fruit }
import ./stage { Point, point }

// What varies between two pieces of one kind, or from one moment to the next.
pub data Look {
  // The wind's push, from -1 to 1.
  breeze: F64 = 0.0,

  // How full a stall's display is, from 0 to 1.
  stock: F64 = 1.0,
  variant: Int = 0,
}

pub const skin_colors: List<Text> = ["#c98a5b", "#8d5a36", "#eab88a", "#6e4328"]
const cloth_colors: List<Text> = ["#2f6fb5", "#d9485f", "#1f9a9a"]
const lantern_colors: List<Text> = ["#ee4b3c", "#ffb62e", "#f0699a"]

pub fn paint_piece(pen: Pen, piece: Piece, look: Look) {
  match piece {
    :stall(fruit, facing) => paint_stall(pen, fruit, facing, look)
    :cloth => paint_cloth(pen, look)
    :tree => paint_tree(pen, look)
    :lanterns => paint_lanterns(pen, look)
  }
}

fn paint_stall(pen: Pen, fruit: Fruit, facing: Facing, look: Look) {
  color = awning_color(fruit)
  oval(pen, shadow, 0.0, 30.0, 40.0, 8.0)
  slab(pen, "rgb(70 40 30 / 0.25)", -32.0, -28.0, 64.0, 40.0)
  line(pen, dark_wood, 3.5, "M-33 30V-30M33 30V-30")
  placed(pen, point(F64(facing.across) * 14.0, -6.0), () => paint_keeper(pen, color, facing, look))
  slab(pen, "#b47c45", -36.0, 7.0, 72.0, 12.0, corner: 3.0)
  slab(pen, wood, -36.0, 17.0, 72.0, 14.0, corner: 2.0)
  slab(pen, color, -36.0, 21.0, 72.0, 5.0)
  for i in 0..(look.stock * 9.0).ceil().to_int_clamped(0, 9) {
    (x, y) = if i < 5 { (F64(i) * 13.5 - 27.0, 14.0) } else { (F64(i - 5) * 13.5 - 20.0, 8.0) }
    placed(pen, point(x, y), () => paint_fruit(pen, fruit))
  }

  paint_awning(pen, color, look.breeze)
  if fruit == :banana { placed(pen, point(0.0, -46.0), () => paint_banana_sign(pen)) }
}

fn paint_banana_sign(pen: Pen) {
  oval(pen, cream, 0.0, 0.0, 23.0, 16.0)
  oval(pen, "#17343a", 0.0, 0.0, 20.5, 13.5)
  placed(pen, Point {}, scale: 1.7, () => paint_fruit(pen, :banana))
}

fn paint_awning(pen: Pen, color: Str, breeze: F64) {
  for stripe in 0..7 {
    (back, front) = (F64(stripe) * 9.0 - 31.5, F64(stripe) * 12.0 - 42.0)
    paint = if stripe % 2 == 0 { color } else { cream }
    shape(pen, paint, "M{back} -50h9.3L{front + 12.3} -28v3q{breeze - 6.0} 9-12.3 0v-3z")
  }

  shape(pen, "rgb(60 25 15 / 0.13)", "M-42-28h84v3h-84z")
}

// The keeper's eyes show which way the stall faces.
fn paint_keeper(pen: Pen, color: Str, facing: Facing, look: Look) {
  oval(pen, color, 0.0, 14.0, 13.0, 11.0)
  disc(pen, "#2c1b14", 0.0, -4.0, 10.5)
  if facing == :north { return }
  turn = F64(facing.across) * 4.0
  oval(pen, skin_colors[look.variant % skin_colors.size], turn * 0.6, -1.5, 8.5, 8.0)
  for x in [turn - 3.2, turn + 3.2] {
    disc(pen, "white", x, -2.5, 2.6)
    disc(pen, ink, x + turn * 0.25, -2.2, 1.5)
  }
}

fn paint_cloth(pen: Pen, look: Look) {
  color = cloth_colors[look.variant % cloth_colors.size]
  line(pen, wood, 2.5, "M-38-42V-20M38-42V-20M-43 0V32M43 0V32")
  sag = 9.0 + 3.0 * look.breeze
  outline = "M-38-42q38 {sag} 76 0q-5 22 5 42q-43 {sag - 12.0}-86 0q10-20 5-42z"
  placed(pen, Point {}, opacity: 0.9, () => shape(pen, color, outline))
  line(pen, "rgb(255 246 224 / 0.8)", 1.6, "M-30-34q30 {sag - 3.0} 60 0M-33-7q33 {sag - 11.0} 66 0")
  for i in 0..5 {
    (x, y) = (F64(i) * 13.0 - 26.0, sag * 0.35 - 22.0)
    shape(pen, "rgb(255 246 224 / 0.85)", "M{x} {y - 4.5}l4.5 4.5l-4.5 4.5l-4.5-4.5z")
  }
}

const leaf_clumps: List<(F64, F64, F64)> = [
  (-23.0, -12.0, 19.0),
  (23.0, -12.0, 19.0),
  (-14.0, -33.0, 19.0),
  (15.0, -32.0, 20.0),
  (0.0, -12.0, 22.0),
]

fn paint_tree(pen: Pen, look: Look) {
  oval(pen, shadow, 0.0, 27.0, 30.0, 9.0)
  oval(pen, "#d8c3a0", 0.0, 26.0, 20.0, 8.0)
  oval(pen, "#7b5533", 0.0, 25.0, 15.0, 5.0)
  shape(pen, dark_wood, "M-9 27Q-3 14-6-6H6Q3 14 9 27z")
  placed(pen, point(look.breeze * 1.5, 0.0), () => {
    for (x, y, radius) in leaf_clumps { disc(pen, "#2b6e45", x, y, radius) }
    for (x, y, radius) in leaf_clumps { disc(pen, "#3f8f4c", x - 2.0, y - 4.0, radius - 4.0) }
    for (x, y, radius) in leaf_clumps {
      oval(pen, "#62ad55", x - 5.0, y - 9.0, radius * 0.42, radius * 0.28, tilt: -0.4)
      disc(pen, if look.variant % 2 == 0 { "#ffb3c7" } else { "#ffe9a8" }, x + 7.0, y + 2.0, 2.3)
    }
  })
}

// Where the three lanterns hang on their string.
fn lantern_places(breeze: F64) -> List<Point> {
  [point(-23.0, -19.0), point(0.0, -14.0), point(23.0, -19.0)].map(it => it + point(breeze, 0.0))
}

fn paint_lanterns(pen: Pen, look: Look) {
  for x in [-41.0, 41.0] { oval(pen, shadow, x, 23.0, 6.0, 2.5) }
  line(pen, dark_wood, 3.0, "M-41 22V-42M41 22V-42")
  line(pen, ink, 1.4, "M-41-40q41 26 82 0")
  for i, place in lantern_places(look.breeze * 1.5) {
    placed(pen, place, () => {
      line(pen, "#c9302c", 1.4, "M0 9l{look.breeze * 2.0} 8")
      slab(pen, ink, -4.0, -11.5, 8.0, 23.0, corner: 2.0)
      oval(pen, lantern_colors[(i + look.variant) % lantern_colors.size], 0.0, 0.0, 10.0, 9.5)
      oval(pen, "rgb(255 245 190 / 0.6)", 0.0, 0.0, 4.5, 8.5)
    })
  }
}
