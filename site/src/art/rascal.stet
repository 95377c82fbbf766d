// The monkey himself, painted from his feet.
import browser

import ./brush { Pen, disc, ink, line, oval, placed, shape }
import ./dusk { paint_glow }
import ./fruit { paint_banana }
import ./stage { Point, point }

const fur = "#6b3f26"
const face = "#f6d3a8"

pub type Mood = scheming | gleeful | startled | glum

pub data Pose {
  place: Point,
  mood: Mood = :scheming,
  faces_left: Bool = false,
  is_leaping: Bool = false,
  carrying: Int = 0,
}

pub fn paint_monkey(pen: Pen, pose: Pose, seconds: F64) {
  placed(pen, pose.place, scale: 1.1, () => {
    if pose.faces_left { pen.scale(-1, 1) }

    // A pale halo keeps him clear of the roofs and the night.
    paint_glow(pen, point(-2.0, -22.0), 46.0, 0.95)
    paint_body(pen, pose.is_leaping, (seconds * 2.4).sin() * 4.0)
    head = if pose.is_leaping { point(12.0, -26.0) } else { point(2.0, -31.0) }
    placed(pen, head, () => paint_head(pen, pose.mood, seconds))
    for i in 0..pose.carrying.ceil_div(5) {
      held = point(10.0 + F64(i % 2) * 5.0, -6.0 - F64(i) * 3.0)
      placed(pen, held, scale: 1.35, () => paint_banana(pen, "#ffd633"))
    }
  })
}

fn paint_body(pen: Pen, is_leaping: Bool, swish: F64) {
  if is_leaping {
    line(pen, fur, 3.5, "M-10-12q-16 4-22-8t6-12")
    line(pen, fur, 5.0, "M-8-10l-13 11M-5-8l-7 13M8-17l20 3M8-19l20-8")
    oval(pen, fur, 0.0, -15.0, 14.0, 9.0, tilt: -0.5)
  } else {
    line(pen, fur, 3.5, "M-8-3q-17 2-17-12t{swish + 3.0}-15q8 1 3 8")
    oval(pen, fur, 0.0, -11.0, 11.0, 13.0)
    line(pen, fur, 5.5, "M-7-2h-3M6-2h6M8-18q7 5 3 10")
    oval(pen, face, 2.0, -9.0, 5.5, 7.5)
  }
}

table mouth(mood: Mood) -> Str {
  :scheming => "M-3 6q5 2.5 8-2"
  :gleeful  => "M-4 4.5q5 7 10 0z"
  :startled => "M1 4.5a2 2.4 0 1 0 .1 0"
  :glum     => "M-3 7.5q4-4 8 0"
}

fn paint_head(pen: Pen, mood: Mood, seconds: F64) {
  for x in [-13.0, 13.0] { disc(pen, fur, x, -1.0, 5.5) }
  disc(pen, fur, 0.0, 0.0, 12.5)
  for x in [-14.0, 14.0] { disc(pen, face, x, -1.0, 2.8) }
  for x in [-3.0, 5.0] { disc(pen, face, x, -2.0, 5.6) }
  oval(pen, face, 1.0, 5.0, 8.5, 6.0)
  glance = if mood == :scheming { (seconds * 0.9).sin() * 1.5 } else { 0.0 }
  for x in [-3.0, 5.0] {
    disc(pen, ink, x + glance, -1.5, if mood == :startled { 2.6 } else { 1.8 })
  }

  if mood == :scheming { line(pen, ink, 1.4, "M-6.5-6l5.5 2M8.5-6l-5.5 2") }
  line(pen, ink, 1.4, mouth(mood))
  shape(pen, "#c9302c", "M-7-10l1-10l10 1l1.5 10z")
  line(pen, "#ffd633", 1.3, "M-1-19.5q-8 0-8 6")
}
