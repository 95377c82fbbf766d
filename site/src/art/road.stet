// The market as the monkey sees it: what joins up overhead, and how many eyes are on each perch.
import browser

import ../rules/grid { Spot, Stride }
import ../rules/layout { Layout, banana_stand }
import ../rules/monkey { road, watchers_of }
import ../rules/week
import ./brush { Pen, disc, line, placed, slab }
import ./chalk { chalk_words, pink_chalk, white_chalk }
import ./stage { height, overhead, point, width }

// A perch that he can get to, by way of `from`.
pub data Foothold { perch: Spot, from: Spot, watchers: Int }

pub fn footholds_in(layout: Layout, reach: Stride) -> List<Foothold> {
  road(layout, reach).filter(trail => trail.end.is_paved()).map(trail => Foothold {
    perch: trail.end,
    from: trail.path[trail.path.size - 2],
    watchers: watchers_of(layout, trail.end).size,
  })
}

pub fn paint_road(pen: Pen, footholds: [Foothold]) {
  slab(pen, "rgb(24 32 44 / 0.38)", 0.0, 0.0, width, height)
  pen.set_line_dash([7, 7])
  for foothold in footholds {
    (from, to) = (overhead(foothold.from), overhead(foothold.perch))
    line(pen, white_chalk, 3.0, "M{from.x} {from.y}L{to.x} {to.y}")
  }

  pen.set_line_dash(List<F64>())
  for foothold in footholds {
    placed(pen, overhead(foothold.perch), () => paint_foothold(pen, foothold))
  }
}

fn paint_foothold(pen: Pen, foothold: Foothold) {
  color = if foothold.watchers == 0 { white_chalk } else { pink_chalk }
  label = if foothold.perch == banana_stand { "✕" } else { "{foothold.watchers}" }
  disc(pen, color, 0.0, 0.0, 15.0)
  disc(pen, "#18202c", 0.0, 0.0, 12.5)
  chalk_words(pen, color, 17, label, point(0.0, 1.0))
}

test "market 1's road runs from the west to the bananas, and leaves out what he can't reach" {
  footholds = footholds_in(week.opening(1).layout, 3)
  expect footholds.map(it => "{it.perch.name()}:{it.watchers}").sorted()
    == ["A3:0", "B4:0", "C5:0", "D5:1", "E4:0", "E5:2", "G1:0"]
}
