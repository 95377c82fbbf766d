import test_tabs { BrowserTab, TestColor, wait }

import ./player {
  click_square, color_of, end_turn, hover_over, idle_days, open_game, place, resume,
}
import ./reader { expect_caption, number_in, number_on, patch_at }
import ./rules/grid { at }
import ./rules/history { History }

with test_tabs

// Each landing has a ring of white chalk, above the center of its square.
fn is_chalked(tab: BrowserTab, square: Str) -> Bool {
  [-1.0, 0.0, 1.0].any(nudge => {
    ring = color_of(tab, square, right: -17.5 + nudge, down: -30.0)
    ring.r > 190 and ring.g > 190 and ring.b > 190
  })
}

// A witness has an eye in pink chalk on their stall.
fn is_witness(tab: BrowserTab, square: Str) -> Bool {
  pupil = color_of(tab, square, down: 16.0)
  (pupil.r, pupil.g, pupil.b) == (255, 157, 177)
}

test "the chalk marks the perches on his route and the stallholders who'd see him, and no others" {
  set_time_limit(120s)
  tab = open_game()
  perches = ["A3", "B4", "C5", "D5", "E5", "G1", "H6"]
  wait(200ms)
  expect not is_chalked(tab, "A3")
  end_turn(tab, "Open the market")
  wait(3s)
  expect perches.filter(square => is_chalked(tab, square)) == ["A3", "B4", "C5", "D5"]
  expect ["E4", "G3", "B2"].filter(square => is_witness(tab, square)) == ["E4"]

  tab.click("Tile 1: lime stall")
  hover_over(tab, "B2")
  wait(200ms)
  expect is_witness(tab, "B2")
  click_square(tab, "B2")
  wait(200ms)
  expect ["E4", "G3", "B2"].filter(square => is_witness(tab, square)) == ["E4", "B2"]
  end_turn(tab, "Let him try")
  wait(2s)
  expect not is_chalked(tab, "A3")
}

test "an evening's move shows who would see him after it, and leaves the chalk where it was" {
  set_time_limit(120s)
  tab = open_game()
  resume(tab, History { actions: [:open_market] })
  wait(3s)
  click_square(tab, "G3")
  hover_over(tab, "B2")
  for is_placed in [false, true] {
    if is_placed { click_square(tab, "B2") }
    wait(200ms)
    expect ["E4", "G3", "B2"].filter(square => is_witness(tab, square)) == ["E4", "B2"]
    expect ["A3", "B4", "C5", "D5"].all(square => is_chalked(tab, square))
  }
}

test "the scheme appears in chalk even if the monkey's view was left on" {
  set_time_limit(120s)
  tab = open_game()
  tab.click("Monkey's view")
  end_turn(tab, "Open the market")
  wait(3s)
  expect is_chalked(tab, "D5") and is_witness(tab, "E4")

  // Having seen it, the player can still look at his road.
  tab.click("Monkey's view")
  wait(200ms)
  expect tab.attribute("Monkey's view", "aria-pressed") == "true" and not is_witness(tab, "E4")
}

test "with no route, the chalk goes as near to the bananas as he can get" {
  set_time_limit(120s)
  tab = open_game()
  tab.store(:local, "week", `{"number":3,"moves":["open_market"]}`)
  tab.reload()
  wait(2s)
  expect ["I6", "H5", "G4", "A5"].filter(square => is_chalked(tab, square)) == ["I6", "H5", "G4"]
}

test "a line of sight never covers a landing's number" {
  set_time_limit(5m)
  tab = open_game()
  end_turn(tab, "Open the market")
  wait(2s)
  tab.click("Tile 1: lime stall")

  // The first two are just above the landing that they see. The others see A3, past the rest.
  for (square, turns) in [("B3", 0), ("D4", 0), ("E6", 1), ("D6", 0), ("C4", 0)] {
    for _ in 0..turns { tab.click("Turn") }
    hover_over(tab, square)
    wait(200ms)
    expect is_witness(tab, square)
    for i, landing in ["A3", "B4", "C5", "D5"] {
      expect number_on(tab, landing) == "{i + 1}"
      inside = patch_at(tab, landing, 20, 22, down: -30.0).flat_map(column => column)
      expect inside.count(color => color.r > 190 and color.r > color.g + 50) == 0
    }
  }
}

test "the street shows the plan once it's drawn, and then the haul" {
  set_time_limit(5m)
  tab = open_game()
  end_turn(tab, "Open the market")
  wait(2s)
  expect_caption(tab, "THE PLAN: 5 jumps, seen by 1")
  tab.click("Let him try")
  wait(1s)
  expect_caption(tab, "")
  wait(5s)
  expect_caption(tab, "He got away with 5!")
}

// A good share of it is very light, and a good share very dark.
fn stands_out(patch: [List<TestColor>]) -> Bool {
  colors = patch.flat_map(column => column)
  colors.count(color => color.r > 200 and color.g > 180) > colors.size / 16
    and colors.count(color => color.r < 90 and color.g < 75) > colors.size / 3
}

test "at night the rows' and columns' names stand out, even by lanterns and in the monkey's view" {
  set_time_limit(5m)
  tab = open_game()
  resume(tab, History { actions: [:place(4, at(0, 6), :south), :open_market] })
  if each(false, true) { tab.click("Monkey's view") }
  wait(2s)
  for column in "ABCDEFGHI".chars {
    expect stands_out(patch_at(tab, "{column}7", 14, 18, down: 60.0))
  }

  for row in 1..=7 {
    for (column, right) in [("A", -54.0), ("I", 54.0)] {
      name = patch_at(tab, "{column}{row}", 14, 18, right: right, down: -1.0)
      expect stands_out(name) and number_in(name) == "{row}"
    }
  }
}

// Counts the corner marks that are pale, with a dark edge.
fn pale_corners(tab: BrowserTab, square: Str) -> Int {
  [(-1.0, -1.0), (1.0, -1.0), (-1.0, 1.0), (1.0, 1.0)].count(((right, down)) => {
    stroke = color_of(tab, square, right: 42.0 * right, down: 28.0 * down)
    edge = patch_at(tab, square, 5, 1, right: 38.5 * right, down: 28.0 * down)
    stroke.r > 230 and stroke.b > 200 and edge.any(column => column[0].r < 110)
  })
}

test "at night the aim's corner marks stand out, even by lanterns and in the monkey's view" {
  set_time_limit(120s)
  tab = open_game()
  resume(tab, History { actions: [:open_market] })
  if each(false, true) { tab.click("Monkey's view") }
  wait(2s)
  for square in ["H2", "B3", "H6"] {
    expect pale_corners(tab, square) == 0
    hover_over(tab, square)
    wait(200ms)
    expect pale_corners(tab, square) == 4
  }
}

// The paving is sandy, so there's less red in it as the shade deepens.
fn ground_at(tab: BrowserTab, square: Str) -> Str {
  red = color_of(tab, square, right: -33.0, down: -20.0).r
  if red > 230 { "sun" } else if red > 190 { "shade" } else { "unbroken" }
}

test "shade deepens once it's joined to the banana counter" {
  tab = open_game()
  wait(200ms)
  expect ["G6", "H7", "G7"].map(square => ground_at(tab, square)) == ["shade", "shade", "sun"]
  place(tab, "Tile 3: tree", "F6")
  place(tab, "Tile 2: shade cloth", "G5")
  wait(200ms)
  expect ["G6", "H7", "G7"].map(square => ground_at(tab, square)) == ["unbroken", "shade", "sun"]
}

test "a piece that's picked up shows faded on its old square, wherever it's held" {
  tab = open_game()
  wait(200ms)
  standing = color_of(tab, "H6", down: -8.0).r
  click_square(tab, "H6")

  // These are its own square, a free one, a taken one and one that would cut a stall off.
  for square in ["H6", "A1", "C5", "G4"] {
    hover_over(tab, square)
    wait(200ms)
    expect standing + 30
      < color_of(tab, "H6", down: -8.0).r
      < color_of(tab, "B2", down: -8.0).r - 30
  }

  tab.press("escape")
  wait(200ms)
  expect color_of(tab, "H6", down: -8.0).r < standing + 30
}

// The light is orange and a stallholder's view is white, so they take blue from the paving or add
// it.
fn mark_at(tab: BrowserTab, square: Str) -> Str {
  blue = color_of(tab, square, right: -33.0, down: 10.0).b
  if blue < 150 { "lit" } else if blue > 203 { "seen" } else { "plain" }
}

test "the shade, light and sight are shown as they would be after a move" {
  set_time_limit(120s)
  tab = open_game()
  click_square(tab, "H6")
  hover_over(tab, "F6")
  wait(200ms)
  expect ["H7", "F7", "G6"].map(square => ground_at(tab, square)) == ["sun", "shade", "shade"]
  expect ground_at(tab, "F5") == "unbroken"

  tab.press("escape")
  click_square(tab, "B4")
  hover_over(tab, "D2")
  wait(200ms)
  expect ["C3", "A5", "E1"].map(square => mark_at(tab, square)) == ["lit", "plain", "lit"]

  tab.press("escape")
  click_square(tab, "G3")
  tab.press("r")
  wait(200ms)
  expect ["E2", "I5"].map(square => mark_at(tab, square)) == ["seen", "plain"]
}

test "a stall's mat lies on the side that it faces" {
  tab = open_game()
  tab.click("Tile 1: lime stall")
  tab.click("Turn")
  click_square(tab, "D2")
  wait(1s)
  lime = TestColor { r: 134, g: 184, b: 46, a: 255 }
  expect color_of(tab, "D2", right: -49.0, down: 16.0) == lime
  expect color_of(tab, "D2", right: 49.0, down: 16.0) != lime
}

// Whether the last place in the stand's back row has a banana in it.
fn is_stand_full(tab: BrowserTab) -> Bool {
  wait(200ms)
  color_of(tab, "E4", right: 20.0, down: 7.5) == TestColor { r: 255, g: 214, b: 51, a: 255 }
}

test "the stand empties as the bananas go" {
  tab = open_game()
  expect is_stand_full(tab)
  resume(tab, History { actions: idle_days(6) })
  expect not is_stand_full(tab)
}

test "the shoppers stand still for someone who has asked for less motion" {
  set_time_limit(120s)
  tab = open_game()
  wait(400ms)
  before = glimpse_of_the_gate(tab)
  wait(2s)
  expect glimpse_of_the_gate(tab) != before

  tab.set_reduced_motion(true)
  wait(400ms)
  still = glimpse_of_the_gate(tab)
  wait(2s)
  expect glimpse_of_the_gate(tab) == still
}

fn glimpse_of_the_gate(tab: BrowserTab) -> List<TestColor> {
  List.filled_by(
    25,
    i => color_of(tab, "E7", right: F64(i % 5) * 12.0 - 24.0, down: F64(i / 5) * 15.0 - 30.0),
  )
}
