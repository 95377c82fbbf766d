// A raid as it plays out: there, a grab, back the same way, and a moment on the roof.
import browser

import ../rules/game { Raid, dropped_a_witness }
import ../rules/layout { Layout, banana_stand }
import ./brush { Pen, disc, placed, shape, words }
import ./chalk { Sighting, bend, diagram_of }
import ./fruit { paint_banana }
import ./rascal { Mood, Pose }
import ./stage { Point, center, overhead, point }

pub const seconds_a_jump = 0.55
const seconds_to_grab = 0.7
const seconds_a_jump_home = 0.42
const seconds_to_gloat = 1.4
const seconds_to_fall = 0.7

pub data Caper { raid: Raid, sightings: List<Sighting> }

pub fn caper_of(layout: Layout, raid: Raid) -> Caper {
  Caper { raid, sightings: diagram_of(layout, raid.route).sightings }
}

fn Caper.jumps(self) -> F64 { F64(@raid.route.size - 1) }
fn Caper.arrives(self) -> F64 { @jumps() * seconds_a_jump }
fn Caper.leaves(self) -> F64 { @arrives() + seconds_to_grab }
fn Caper.is_home(self, seconds: F64) -> Bool { seconds >= @length() - seconds_to_gloat }

pub fn Caper.length(self) -> F64 {
  @leaves() + @jumps() * seconds_a_jump_home + seconds_to_gloat
}

fn Caper.jumps_to(self, sighting: Sighting) -> F64 {
  F64(@raid.route.find(sighting.perch) else panic("he was seen off his route"))
}

// A witness notices him on the way in, and makes him drop some as he passes on the way out.
fn Caper.noticed(self, sighting: Sighting) -> F64 { @jumps_to(sighting) * seconds_a_jump }

fn Caper.startled(self, sighting: Sighting) -> F64 {
  @leaves() + (@jumps() - @jumps_to(sighting)) * seconds_a_jump_home
}

fn Caper.carrying(self, seconds: F64) -> Int {
  if seconds < @arrives() + seconds_to_grab / 2.0 { return 0 }
  scares = @sightings.count(sighting => @startled(sighting) <= seconds)
  max(@raid.grabbed - dropped_a_witness * scares, 0)
}

pub fn Caper.pose(self, seconds: F64) -> Pose {
  is_leaving = seconds > @leaves()
  back = @jumps() - (seconds - @leaves()) / seconds_a_jump_home
  along = (if is_leaving { back } else { seconds / seconds_a_jump }).clamp(0.0, @jumps())
  jump = along.to_int_clamped(0, @raid.route.size - 2)
  (from, to) = (overhead(@raid.route[jump]), overhead(@raid.route[jump + 1]))

  // He rests for a moment at each end of a jump.
  share = ((along - F64(jump) - 0.15) / 0.7).clamp(0.0, 1.0)
  Pose {
    place: on_curve(from, to, share),
    mood: @mood(seconds),
    faces_left: (to.x < from.x) != is_leaving,
    is_leaping: 0.0 < share < 1.0,
    carrying: @carrying(seconds),
  }
}

fn Caper.mood(self, seconds: F64) -> Mood {
  if @is_home(seconds) {
    return if @raid.stolen > 0 { :gleeful } else { :glum }
  }

  if @sightings.any(it => 0.0 <= seconds - @startled(it) < seconds_to_fall) { return :startled }
  if @carrying(seconds) > 0 { :gleeful } else { :scheming }
}

pub fn Caper.caption(self, seconds: F64) -> Text {
  if not @is_home(seconds) { return "" }
  if @raid.stolen == 0 { "FOILED! He dropped the lot." } else { "He got away with {@raid.stolen}!" }
}

fn on_curve(from: Point, to: Point, share: F64) -> Point {
  pull = bend(from, to)
  from.toward(pull, share).toward(pull.toward(to, share), share)
}

// The witnesses' shouts, and the bananas that he drops, which fly back to the stand.
pub fn paint_commotion(pen: Pen, caper: Caper, seconds: F64) {
  for sighting in caper.sightings {
    since_noticed = seconds - caper.noticed(sighting)
    if since_noticed < 0.0 { continue }
    size = min(since_noticed * 6.0, 1.0) + 0.06 * (seconds * 14.0).sin()
    placed(pen, center(sighting.stall) + point(22.0, -22.0), scale: size, () => paint_shout(pen))

    startled = caper.startled(sighting)
    fallen = (seconds - startled) / seconds_to_fall
    if not (0.0 <= fallen < 1.0) { continue }
    for i in 0..min(caper.carrying(startled - 0.01), dropped_a_witness) {
      landing = center(banana_stand) + point(F64(i) * 14.0 - 28.0, 10.0)
      placed(pen, on_curve(overhead(sighting.perch), landing, fallen), scale: 1.5, () => {
        pen.rotate(fallen * 7.0 + F64(i))
        paint_banana(pen, "#ffd633")
      })
    }
  }
}

fn paint_shout(pen: Pen) {
  shape(pen, "white", "M-8 8L2-14L14-4z")
  disc(pen, "white", 12.0, -18.0, 18.0)
  words(pen, "#c9302c", "900 28px sans-serif", "!", 12.0, -16.0)
}
