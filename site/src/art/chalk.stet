// The monkey's scheme, sketched in chalk over the market.
import browser
import math { tau }

import ../rules/grid { Spot }
import ../rules/layout { Layout, banana_stand }
import ../rules/monkey { witnesses, would_see }
import ./brush { Pen, disc, line, placed, words }
import ./stage { Point, center, height, overhead, point, width }

pub const white_chalk = "#fbfbf2"
pub const pink_chalk = "#ff9db1"
pub const yellow_chalk = "#ffe36e"
const slate = "rgb(24 32 44 / 0.72)"
const landing_radius = 17.0

// A stallholder, and the first perch on the route at which they'd see him.
pub data Sighting { stall: Spot, perch: Spot }

// The route is a dead end if it stops short of the bananas.
pub data Diagram { route: List<Spot>, sightings: List<Sighting> = [] }

pub fn diagram_of(layout: Layout, route: [Spot]) -> Diagram {
  claim result.route == route
  claim result.sightings.map(it => it.stall) == witnesses(layout, route)
  claim every it in result.sightings {
    route.has(it.perch) and would_see(layout, it.stall, it.perch)
  }

  sightings = witnesses(layout, route).map(stall => {
    perch =
      route.first_where(it => would_see(layout, stall, it)) else panic("a witness saw nothing")
    Sighting { stall, perch }
  })

  Diagram { route, sightings }
}

// The top of a jump's curve pulls it this way.
pub fn bend(from: Point, to: Point) -> Point {
  from.toward(to, 0.5) - point((to.y - from.y).abs() * 0.22, 20.0 + (to.x - from.x).abs() * 0.22)
}

// `drawn` goes from 0 to 1 as he sketches it, a jump at a time.
pub fn paint_diagram(pen: Pen, diagram: Diagram, drawn: F64) {
  route = diagram.route
  strokes = drawn * F64(route.size)
  for i in 1..route.size {
    placed(pen, Point {}, opacity: (strokes - F64(i - 1)).clamp(0.0, 1.0), () => {
      paint_jump(pen, overhead(route[i - 1]), overhead(route[i]))
      placed(pen, overhead(route[i]), () => paint_landing(pen, route[i], i))
    })
  }

  placed(pen, Point {}, opacity: (strokes - F64(route.size - 1)).clamp(0.0, 1.0), () => {
    keep_off_the_landings(pen, route[1..])
    for sighting in diagram.sightings { paint_sighting(pen, sighting) }
    last = route[route.size - 1]
    if last != banana_stand {
      chalk_words(pen, yellow_chalk, 46, "?", overhead(last) + point(34.0, -26.0))
    }
  })
}

pub fn Diagram.caption(self) -> Text {
  if @route.last() != banana_stand { return "NO PLAN: too far to jump" }
  seen_by = if @sightings.is_empty() { "nobody" } else { "{@sightings.size}" }
  "THE PLAN: {(@route.size - 1).with_noun("jump", "jumps")}, seen by {seen_by}"
}

// A caption is chalked on the street.
pub fn paint_caption(pen: Pen, caption: Str) {
  chalk_words(pen, white_chalk, 24, caption, point(width / 2.0, 741.0))
}

fn paint_jump(pen: Pen, from: Point, to: Point) {
  pull = bend(from, to)
  start = from + (pull - from) * (21.0 / (pull - from).length())
  heading = (to - pull) / (to - pull).length()
  tip = to - heading * 23.0
  chalk_line(pen, white_chalk, "M{start.x} {start.y}Q{pull.x} {pull.y} {tip.x} {tip.y}")
  placed(pen, tip, () => {
    pen.rotate(heading.y.atan2(heading.x))
    chalk_line(pen, white_chalk, "M-12-9L0 0L-13 7")
  })
}

fn paint_landing(pen: Pen, perch: Spot, number: Int) {
  disc(pen, slate, 0.0, 0.0, landing_radius)
  if perch == banana_stand {
    chalk_line(pen, yellow_chalk, "M-14-15L15 14M14-14L-15 15")
  } else {
    chalk_line(pen, white_chalk, "M3-17C-24-19-23 19 0 17C23 17 23-17-5-14")
    chalk_words(pen, white_chalk, 20, "{number}", point(0.0, 1.0))
  }
}

// Until the pen is put back, it can't paint inside these landings' rings.
fn keep_off_the_landings(pen: Pen, perches: [Spot]) {
  pen.begin_path()
  pen.rect(0, 0, width, height)
  for middle in perches.map(perch => overhead(perch)) {
    pen.move_to(middle.x + landing_radius, middle.y)
    pen.arc(middle.x, middle.y, landing_radius, 0, tau)
  }

  pen.clip(:evenodd)
}

fn paint_sighting(pen: Pen, sighting: Sighting) {
  (eye, perch) = (center(sighting.stall) + point(0.0, 16.0), overhead(sighting.perch))
  gaze = (perch - eye) / (perch - eye).length()
  (from, to) = (eye + gaze * 20.0, perch - gaze * 23.0)
  pen.set_line_dash([1, 9])
  line(pen, slate, 8.0, "M{from.x} {from.y}L{to.x} {to.y}")
  line(pen, pink_chalk, 5.0, "M{from.x} {from.y}L{to.x} {to.y}")
  pen.set_line_dash(List<F64>())
  placed(pen, eye, () => paint_chalk_eye(pen))
}

fn paint_chalk_eye(pen: Pen) {
  disc(pen, slate, 0.0, 0.0, 12.0)
  chalk_line(pen, pink_chalk, "M-16 0q16-18 32 0q-16 17-32 0")
  disc(pen, pink_chalk, 0.0, 0.0, 4.5)
}

// Thin broken strokes, laid over each other a little out of line, look like chalk on stone.
fn chalk_line(pen: Pen, color: Str, path: Str) {
  line(pen, "rgb(24 32 44 / 0.4)", 8.0, path)
  for pass in 0..3 {
    placed(pen, point(F64(pass) - 1.0, F64(pass * 2 % 3) - 1.0), opacity: 0.8, () => {
      pen.set_line_dash([5 + 4 * pass, 3, 1, 3])
      line(pen, color, 2.2, path)
    })
  }
}

pub fn chalk_words(pen: Pen, color: Str, size: Int, text: Str, place: Point) {
  font = "700 {size}px 'Chalkboard SE', 'Segoe Print', 'Comic Sans MS', sans-serif"
  words(pen, slate, font, text, place.x + 1.5, place.y + 1.5)
  words(pen, color, font, text, place.x, place.y)
}
