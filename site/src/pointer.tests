// Which presses and taps place what's held, and which don't.
import test_tabs { BrowserTab, css }

import ./player {
  advice, click_square, drag_between, has_tree, held_tile, hover_over, open_game, open_on_a_phone,
  resume, tap_square, tile_at, tiles,
}
import ./rules/history { History }

with test_tabs

test "a tile can be dragged to its square" {
  tab = open_game()
  tab.hover("Tile 3: tree")
  tab.pointer_down()
  hover_over(tab, "H2")
  tab.pointer_up()
  expect has_tree(tab, "H2") and tiles(tab).size == 4
}

test "a tile that's dragged off the paving isn't placed" {
  tab = open_game()
  tab.click("Tile 3: tree")
  hover_over(tab, "B1")
  tab.pointer_down()
  tab.point_at(css("#market"), 200.0, 20.0)
  tab.pointer_up()
  expect tiles(tab).size == 5
}

test "a piece is moved by two clicks, or by a drag" {
  tab = open_game()
  if each(false, true) {
    drag_between(tab, "C5", "F6")
  } else {
    click_square(tab, "C5")
    click_square(tab, "F6")
  }

  expect has_tree(tab, "F6") and not has_tree(tab, "C5") and tiles(tab).size == 5
}

test "a right click turns the held stall, and doesn't place it" {
  tab = open_game()
  tab.click("Tile 1: lime stall")
  hover_over(tab, "B7")
  tab.right_click(css("#market"))
  expect tiles(tab).size == 5
  click_square(tab, "B7")
  expect advice(tab).starts_with("B7: lime stall, facing west.")
}

test "a press places a tile only if it began on a tile or on the market" {
  set_time_limit(120s)
  tab = open_game()
  tab.click("Tile 2: shade cloth")
  others =
    css("header > *, #advice, .panel:not(.turn), .turn > h2, #instruction, .turn .buttons > *")
  page = tab.bounding_box(css("main"))
  for part in tab.bounding_boxes(others) {
    tab.point_at(css("main"), part.x + 9.0 - page.x, part.y + 9.0 - page.y)
    tab.pointer_down()
    hover_over(tab, "H2")
    tab.pointer_up()
    expect tiles(tab).size == 5
  }

  click_square(tab, "H2")
  expect tiles(tab).size == 4
}

test "sliding off a button and onto the market doesn't place the held tile" {
  tab = open_game()
  tab.click("Tile 1: lime stall")
  tab.hover("Turn")
  tab.pointer_down()
  hover_over(tab, "H2")
  tab.pointer_up()
  expect tiles(tab).size == 5
}

test "a double click on a dialog's button doesn't place the held tile behind it" {
  tab = open_game()
  tab.click("Tile 2: shade cloth")
  tab.click("Market 1")
  tab.double_click("Cancel")
  expect tiles(tab).size == 5
}

test "a click that closes a dialog doesn't place the held tile behind it" {
  tab = open_game()
  tab.click("Tile 3: tree")
  tab.click("How to play")

  // This is outside the dialog, over the paving near B2.
  tab.point_at(css("dialog"), -110.0, 190.0)
  tab.pointer_down()
  tab.pointer_up()
  expect tab.count(css("dialog")) == 0 and tiles(tab).size == 5
}

test "a finger can't hover, so one tap tries a square and a second places the tile" {
  tab = open_on_a_phone()
  expect not tab.overflows_horizontally(css("html"))
  tab.tap("Tile 3: tree")
  tap_square(tab, "B1")
  tap_square(tab, "F6")
  expect advice(tab) == "Tree at F6: +2 customers a day. Tap again to place it."
  expect tiles(tab).size == 5
  tap_square(tab, "F6")
  expect tiles(tab).size == 4
}

type Gesture = tap(square: Text) | hover(square: Text) | tap_tile(slot: Int) | key(Text)

fn make(tab: BrowserTab, gesture: Gesture) {
  match gesture {
    :tap(square) => tap_square(tab, square)
    :hover(square) => hover_over(tab, square)
    :tap_tile(slot) => tab.tap(tile_at(slot))
    :key(key) => tab.press(key)
  }
}

// Each leaves the aim on B6: to look, to try a tile, to put it down, to place it, to take it back,
// or to try a piece.
const ways_to_aim: List<List<Gesture>> = [
  [:hover("B6")],
  [:tap("B6")],
  [:tap_tile(0), :tap("B6"), :key("r")],
  [:tap_tile(4), :tap("B6"), :key("escape")],
  [:tap_tile(2), :tap("B6"), :tap("B6")],
  [:tap_tile(2), :tap("B6"), :tap("B6"), :key("u")],
  [:tap("C5"), :tap("C5"), :tap("B6")],
]

type Way = tap | click | number_key | enter_key

test "whatever came before, a finger places a tile only where it has tried it since picking it up" {
  set_time_limit(5m)
  way = each(Way.tap, :click, :number_key, :enter_key)
  lanterns = "Tile 5: lantern string"
  tab = open_on_a_phone()
  tab.set_frame_rate(1)
  for gestures in ways_to_aim {
    resume(tab, History {})
    for gesture in gestures { make(tab, gesture) }
    before = tab.stored(:local, "week")
    match way {
      :tap => tab.tap(lanterns)
      :click => tab.click(lanterns)
      :number_key => tab.press("5")
      :enter_key => tab.press_in(lanterns, "enter")
    }

    // The keys keep the aim, but a pointer that's on the hand is over no square.
    if way is :tap | :click { expect advice(tab).starts_with("Lantern string. It lights") }
    tap_square(tab, "B6")
    expect held_tile(tab) == "Lantern string" and tab.stored(:local, "week") == before

    is_taken = advice(tab).starts_with("Not here")
    tap_square(tab, "B6")
    expect (tab.stored(:local, "week") == before) == is_taken
  }
}
