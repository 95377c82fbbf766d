// The market as the monkey sees it: what joins up overhead, and how many eyes are on each perch.
import browser

import ../rules/grid { Spot, Stride }
import ../rules/layout { Layout, banana_stand }
import ../rules/monkey { can_get_to, road, watchers_of }
import ./brush { Pen, disc, line, placed, slab }
import ./chalk { chalk_words, pink_chalk, white_chalk, yellow_chalk }
import ./stage { height, overhead, point, width }

// A perch that he can get to, and the places that he could jump to it from.
pub data Foothold { perch: Spot, from: List<Spot>, watchers: Int }

// There's a foothold for each piece that he can get to, and for nothing else.
pub spec fn is_his_road(layout: Layout, reach: Stride, footholds: [Foothold]) -> Bool {
  (every spot: Spot {
    footholds.any(it => it.perch == spot) == (spot.is_paved() and can_get_to(layout, reach, spot))
  }) and every foothold in footholds { is_true_to(layout, reach, foothold) }
}

// It counts the eyes on its perch, and has just the jumps that he could make, except that one roof
// may stand for them all.
spec fn is_true_to(layout: Layout, reach: Stride, foothold: Foothold) -> Bool {
  foothold.watchers == watchers_of(layout, foothold.perch).size and every from: Spot {
    is_a_jump = from != foothold.perch
      and can_get_to(layout, reach, from)
      and from.is_within(reach, foothold.perch)
    stands_in = not from.is_paved() and foothold.from.any(other => not other.is_paved())
    if foothold.from.has(from) { is_a_jump } else { not is_a_jump or stands_in }
  }
}

pub fn footholds_in(layout: Layout, reach: Stride) -> List<Foothold> {
  claim is_his_road(layout, reach, result)

  reached = perches_reached(layout, reach)
  reached.filter(spot => spot.is_paved()).map(perch => Foothold {
    perch,
    from: ways_onto(
      perch,
      reached.filter(other => other != perch and other.is_within(reach, perch)),
    ),
    watchers: watchers_of(layout, perch).size,
  })
}

fn perches_reached(layout: Layout, reach: Stride) -> List<Spot> {
  claim every spot: Spot { result.has(spot) == can_get_to(layout, reach, spot) }

  road(layout, reach).map(trail => trail.end)
}

// One roof is as good as another to him, so only the nearest is drawn.
fn ways_onto(perch: Spot, nearby: [Spot]) -> List<Spot> {
  claim every way in result { nearby.has(way) }
  claim every spot in nearby { result.has(spot) or not spot.is_paved() }
  claim result.any(way => not way.is_paved()) == nearby.any(spot => not spot.is_paved())

  var ways = nearby.filter(spot => spot.is_paved())
  roofs = nearby.filter(spot => not spot.is_paved())
  if roofs.min_by(roof => roof.squared_distance(perch)) is some(nearest) { ways.push(nearest) }
  ways
}

pub fn paint_road(pen: Pen, footholds: [Foothold]) {
  slab(pen, "rgb(24 32 44 / 0.5)", 0.0, 0.0, width, height)
  for foothold in footholds { paint_jumps(pen, foothold, "rgb(251 251 242 / 0.4)", 1.8) }
  if footholds.first_where(it => it.perch == banana_stand) is some(prize) {
    paint_jumps(pen, prize, yellow_chalk, 4.5)
  }

  for foothold in footholds {
    placed(pen, overhead(foothold.perch), () => paint_foothold(pen, foothold))
  }
}

fn paint_jumps(pen: Pen, foothold: Foothold, color: Str, thickness: F64) {
  to = overhead(foothold.perch)
  for from in foothold.from.map(spot => overhead(spot)) {
    line(pen, color, thickness, "M{from.x} {from.y}L{to.x} {to.y}")
  }
}

fn paint_foothold(pen: Pen, foothold: Foothold) {
  color = if foothold.watchers == 0 { white_chalk } else { pink_chalk }
  label = if foothold.perch == banana_stand { "✕" } else { "{foothold.watchers}" }
  disc(pen, color, 0.0, 0.0, 15.0)
  disc(pen, "#18202c", 0.0, 0.0, 12.5)
  chalk_words(pen, color, 17, label, point(0.0, 1.0))
}
