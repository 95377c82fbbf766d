import test_tabs { BrowserTab, css }

import ./player { advice, click_square, hover_over, open_game, place }

with test_tabs

// The total, and then variety, shade and lanterns.
fn customers(tab: BrowserTab) -> List<Text> { tab.texts(css(".customers .figure")) }

test "the customers that a tile promises are the ones that it brings" {
  tab = open_game()
  expect customers(tab) == ["6", "4", "2", "0"]

  // A tree at F6 shades F5 and E6, which touch the cloth at E5.
  tab.click("Tile 3: tree")
  hover_over(tab, "F6")
  expect advice(tab) == "Tree at F6: +2 customers a day."
  expect customers(tab) == ["6 → 8", "4", "2 → 4", "0"]
  click_square(tab, "F6")
  place(tab, "Tile 5: lantern string", "F3")
  place(tab, "Tile 1: lime stall", "B1")
  expect customers(tab) == ["12", "6", "4", "2"]
}

test "a tile that breaks the shade says so" {
  tab = open_game()
  place(tab, "Tile 3: tree", "F6")
  tab.click("Tile 4: tree")
  hover_over(tab, "A1")
  expect advice(tab) == "Tree at A1: no more customers."
  tab.click("Tile 1: lime stall")
  tab.click("Turn")
  hover_over(tab, "F5")
  expect advice(tab) == "Lime stall at F5: +1 customer a day. He'd steal 5 less tonight."
  expect customers(tab) == ["8 → 9", "4 → 6", "4 → 3", "0"]
}
