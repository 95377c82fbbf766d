import test_tabs { css }

import ./player {
  advice, click_square, drag_between, has_tree, hover_over, open_game, open_on_a_phone, tap_square,
  text_of, tiles,
}
import ./rules/game { Action }
import ./rules/grid { at }
import ./rules/history { History }

with test_tabs

// The square whose piece starts to wobble when one frame has `before` and the next has `after`.
fn wobbling(before: List<Action>, after: List<Action>) -> Spot? {
  var frame = Frame {}
  for actions in [before, after] {
    follow_placements(edit frame, History { actions }.game(), 0.0)
  }

  frame.landing?.0
}

test "a piece wobbles when it's placed, moved or turned, and none does for an undo or a new day" {
  (b6, f6, g3) = (at(1, 5), at(5, 5), at(6, 2))
  (tile, move) = (Action.place(2, b6, :south), Action.move(at(2, 4), f6, :south))
  expect wobbling([], [tile]) == b6 and wobbling([move], [move, tile]) == b6
  expect wobbling([tile], [tile, move]) == f6
  expect wobbling([tile], [tile, :move(g3, g3, :west)]) == g3
  expect wobbling([], []) is none and wobbling([tile], []) is none and wobbling([move], []) is none
  expect wobbling([move, :open_market], [move, :open_market, :let_him_try]) is none
}

test "a finger can't hover, so one tap tries a square and a second places the tile" {
  tab = open_on_a_phone()
  expect not tab.overflows_horizontally(css("html"))
  tab.tap("Tile 3: tree")
  tap_square(tab, "B1")
  tap_square(tab, "F6")
  expect advice(tab) == "Tree at F6: +2 customers a day. Tap again to place it."
  expect tiles(tab).size == 5
  tap_square(tab, "F6")
  expect tiles(tab).size == 4
}

test "a tile that's dragged off the paving isn't placed" {
  tab = open_game()
  tab.click("Tile 3: tree")
  hover_over(tab, "B1")
  tab.pointer_down()
  tab.point_at(css("#market"), 200.0, 20.0)
  tab.pointer_up()
  expect tiles(tab).size == 5
}

test "a right click turns the held stall, and doesn't place it" {
  tab = open_game()
  tab.click("Tile 1: lime stall")
  hover_over(tab, "B7")
  tab.right_click(css("#market"))
  expect tiles(tab).size == 5
  click_square(tab, "B7")
  expect advice(tab).starts_with("B7: lime stall, facing west.")
}

test "a double click on a dialog's button doesn't place the held tile behind it" {
  tab = open_game()
  tab.click("Tile 2: shade cloth")
  tab.click("Market 1")
  tab.double_click("Cancel")
  expect tiles(tab).size == 5
}

test "sliding off a button and onto the market doesn't place the held tile" {
  tab = open_game()
  tab.click("Tile 1: lime stall")
  tab.hover("Turn")
  tab.pointer_down()
  hover_over(tab, "H2")
  tab.pointer_up()
  expect tiles(tab).size == 5
}

test "a press places a tile only if it began on a tile or on the market" {
  set_time_limit(120s)
  tab = open_game()
  tab.click("Tile 2: shade cloth")
  others =
    css("header > *, #advice, .panel:not(.turn), .turn > h2, #instruction, .turn .buttons > *")
  page = tab.bounding_box(css("main"))
  for part in tab.bounding_boxes(others) {
    tab.point_at(css("main"), part.x + 9.0 - page.x, part.y + 9.0 - page.y)
    tab.pointer_down()
    hover_over(tab, "H2")
    tab.pointer_up()
    expect tiles(tab).size == 5
  }

  click_square(tab, "H2")
  expect tiles(tab).size == 4
}

test "a piece is moved by two clicks, or by a drag" {
  tab = open_game()
  if each(false, true) {
    drag_between(tab, "C5", "F6")
  } else {
    click_square(tab, "C5")
    click_square(tab, "F6")
  }

  expect has_tree(tab, "F6") and not has_tree(tab, "C5") and tiles(tab).size == 5
}

test "a second click puts a piece back, and so does a drag that comes home" {
  tab = open_game()
  for _ in 0..2 { click_square(tab, "C5") }
  expect advice(tab).starts_with("C5: tree.")
  tab.pointer_down()
  hover_over(tab, "F6")
  expect advice(tab).starts_with("Tree from C5 to F6:")
  hover_over(tab, "C5")
  tab.pointer_up()
  expect advice(tab).starts_with("C5: tree.") and tab.is_disabled("Undo")
}

test "a drag picks up only the piece that it began on, and says why if it can't" {
  tab = open_game()
  drag_between(tab, "A1", "C5")
  expect advice(tab).starts_with("C5: tree.")
  drag_between(tab, "E4", "C5")
  expect advice(tab) == "The banana stand can't be moved."
  hover_over(tab, "A1")
  expect advice(tab) == "A1: full sun."

  // One that's dropped on a taken square stays in the hand.
  drag_between(tab, "C5", "D5")
  hover_over(tab, "F6")
  expect advice(tab).starts_with("Tree from C5 to F6:")
}

test "a double click picks up or places just once, and a right click picks up nothing" {
  tab = open_game()
  tab.click("Tile 3: tree")
  hover_over(tab, "H2")
  tab.double_click(css("#market"))
  expect advice(tab).starts_with("H2: tree.")
  hover_over(tab, "G3")
  tab.right_click(css("#market"))
  expect advice(tab).starts_with("G3: mango stall, facing south.")
  hover_over(tab, "G3")
  tab.double_click(css("#market"))
  expect advice(tab).starts_with("You've picked up the mango stall at G3.")
  hover_over(tab, "G3")
  tab.right_click(css("#market"))
  expect advice(tab).starts_with("Mango stall at G3, turned west:")
}

test "one tap describes a piece and a second picks it up, or says why not" {
  set_time_limit(120s)
  tab = open_on_a_phone()
  tap_square(tab, "C5")
  expect advice(tab) == "C5: tree. Nobody would see a monkey up there. Tap again to pick it up."
  tap_square(tab, "C5")
  expect advice(tab).starts_with("You've picked up the tree at C5.")
  tap_square(tab, "F6")
  expect advice(tab).ends_with("It breaks his road to the bananas! Tap again to place it.")
  tap_square(tab, "F6")
  expect has_tree(tab, "F6") and not has_tree(tab, "C5")

  // The tap that placed it doesn't count toward picking it up.
  tap_square(tab, "F6")
  expect advice(tab) == "F6: tree. Nobody would see a monkey up there."
  tap_square(tab, "F6")
  expect advice(tab) == "You've already moved a piece today."
  tap_square(tab, "A1")
  expect advice(tab) == "A1: full sun."
}

test "a finger turns a stall where it stands, or puts it back" {
  tab = open_on_a_phone()
  for _ in 0..3 { tap_square(tab, "G3") }
  expect advice(tab).starts_with("G3: mango stall, facing south.") and tab.is_disabled("Undo")
  for _ in 0..2 { tap_square(tab, "G3") }
  tab.tap("Turn")
  tap_square(tab, "G3")
  expect advice(tab).starts_with("G3: mango stall, facing west.")
}

test "a tile that's picked up by touch is described, and starts over no square" {
  set_time_limit(120s)
  tab = open_on_a_phone()
  tab.tap("Tile 3: tree")
  for _ in 0..2 { tap_square(tab, "B6") }
  tab.tap("Tile 5: lantern string")
  expect advice(tab)
    == "Lantern string. It lights the squares around it. Lit stalls sell, and a lit monkey shows."
  expect tab.count(css("#advice.refused")) == 0

  tap_square(tab, "C2")
  tab.tap("Tile 2: shade cloth")
  tap_square(tab, "C2")
  expect advice(tab) == "Shade cloth at C2: no more customers. Tap again to place it."
  expect text_of(tab, "#tiles-left") == "2 tiles to place"
}
