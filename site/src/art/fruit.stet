// Each fruit, at about the size that it has on a stall.
import browser

import ../rules/layout { Fruit }
import ./brush { Pen, disc, line, oval, shape }

// The color of a fruit's awning, its mat and its seller's apron.
pub table awning_color(fruit: Fruit) -> Str {
  :banana  => "#f7c21e"
  :mango   => "#f0792b"
  :melon   => "#1f9a7a"
  :plum    => "#8448a8"
  :lime    => "#86b82e"
  :lychee  => "#e2456b"
  :coconut => "#3f86cf"
}

pub fn paint_fruit(pen: Pen, fruit: Fruit) {
  match fruit {
    :banana => paint_banana(pen, "#ffd633")
    :mango => {
      oval(pen, "#f7941e", 0.0, 0.0, 7.0, 5.2, tilt: -0.5)
      oval(pen, "#e8532b", -2.0, 0.0, 4.0, 3.0, tilt: -0.5)
    }
    :melon => {
      shape(pen, "#217a45", "M-8.5-4a8.5 9.5 0 0 0 17 0z")
      shape(pen, "#f4555a", "M-6.5-4a6.5 7 0 0 0 13 0z")
      line(pen, "#3a2418", 1.3, "M-3-1.5v.2M0 0v.2M3-1.5v.2")
    }
    :plum => paint_round_fruit(pen, "#64308c", "#b184d1")
    :lime => paint_round_fruit(pen, "#6fae24", "#c8e878")
    :lychee => paint_round_fruit(pen, "#d9345c", "#ffa5b5")
    :coconut => {
      disc(pen, "#5f3b20", 0.0, 0.0, 6.6)
      oval(pen, "#fffaf0", 0.0, -1.8, 5.0, 3.2)
    }
  }
}

fn paint_round_fruit(pen: Pen, color: Str, shine: Str) {
  disc(pen, color, 0.0, 0.0, 5.6)
  disc(pen, shine, -1.8, -1.8, 1.6)
}

pub fn paint_banana(pen: Pen, color: Str) {
  outline = "M-8-3Q-1 2 6-6L8-5Q7 6-2 5Q-7 4-8-3z"
  line(pen, "rgb(90 55 10 / 0.55)", 1.2, outline)
  shape(pen, color, outline)
}
