import test_tabs { BrowserTab, css, open_blank_tab }

import ./player { advice, click_square, hover_over, open_game, pixel_of, tiles }

with test_tabs

fn open_on_a_phone() -> BrowserTab {
  tab = open_blank_tab()
  tab.add_touch_screen()
  tab.resize(360, 740)
  tab.set_frame_rate(5)
  tab.visit("/")
  tab
}

fn tap_square(tab: BrowserTab, square: Str) {
  (x, y) = pixel_of(tab, square)
  tab.finger_down(css("#market"), x, y)
  tab.finger_up()
}

test "a finger can't hover, so one tap tries a square and a second places the tile" {
  tab = open_on_a_phone()
  expect not tab.overflows_horizontally(css("html"))
  tab.tap("Tile 3: tree")
  tap_square(tab, "B1")
  tap_square(tab, "F6")
  expect advice(tab) == "Tree at F6: +2 customers a day. Tap again to place it."
  expect tiles(tab).size == 5
  tap_square(tab, "F6")
  expect tiles(tab).size == 4
}

test "a tile that's dragged off the paving isn't placed" {
  tab = open_game()
  tab.click("Tile 3: tree")
  hover_over(tab, "B1")
  tab.pointer_down()
  tab.point_at(css("#market"), 200.0, 20.0)
  tab.pointer_up()
  expect tiles(tab).size == 5
}

test "a right click turns the held stall, and doesn't place it" {
  tab = open_game()
  tab.click("Tile 1: lime stall")
  hover_over(tab, "B7")
  tab.right_click(css("#market"))
  expect tiles(tab).size == 5
  click_square(tab, "B7")
  expect advice(tab).starts_with("B7: lime stall, facing west.")
}

test "a double click on a dialog's button doesn't place the held tile behind it" {
  tab = open_game()
  tab.click("Tile 2: shade cloth")
  tab.click("Market 1")
  tab.double_click("Cancel")
  expect tiles(tab).size == 5
}

test "sliding off a button and onto the market doesn't place the held tile" {
  tab = open_game()
  tab.click("Tile 1: lime stall")
  tab.hover("Turn")
  tab.pointer_down()
  hover_over(tab, "H2")
  tab.pointer_up()
  expect tiles(tab).size == 5
}

test "a press places a tile only if it began on a tile or on the market" {
  set_time_limit(120s)
  tab = open_game()
  tab.click("Tile 2: shade cloth")
  others =
    css("header > *, #advice, .panel:not(.turn), .turn > h2, #instruction, .turn .buttons > *")
  page = tab.bounding_box(css("main"))
  for part in tab.bounding_boxes(others) {
    tab.point_at(css("main"), part.x + 9.0 - page.x, part.y + 9.0 - page.y)
    tab.pointer_down()
    hover_over(tab, "H2")
    tab.pointer_up()
    expect tiles(tab).size == 5
  }

  click_square(tab, "H2")
  expect tiles(tab).size == 4
}
