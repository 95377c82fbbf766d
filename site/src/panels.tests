import test_tabs { BrowserTab, css, wait }

import ./player {
  advice, click_square, color_of, has_tree, hover_over, open_game, place, resume, tiles,
}
import ./rules/history { History }

with test_tabs

// The total, and then variety, shade and lanterns.
fn customers(tab: BrowserTab) -> List<Text> { tab.texts(css(".customers .figure")) }

test "the customers that a tile promises are the ones that it brings" {
  tab = open_game()
  expect customers(tab) == ["6", "4", "2", "0"]

  // A tree at F6 shades F5 and E6, which touch the cloth at E5.
  tab.click("Tile 3: tree")
  hover_over(tab, "F6")
  expect advice(tab) == "Tree at F6: +2 customers a day."
  expect customers(tab) == ["6 → 8", "4", "2 → 4", "0"]
  click_square(tab, "F6")
  place(tab, "Tile 5: lantern string", "F3")
  place(tab, "Tile 1: lime stall", "B1")
  expect customers(tab) == ["12", "6", "4", "2"]
}

test "a tile that breaks the shade says so" {
  tab = open_game()
  place(tab, "Tile 3: tree", "F6")
  tab.click("Tile 4: tree")
  hover_over(tab, "A1")
  expect advice(tab) == "Tree at A1: no more customers."
  tab.click("Tile 1: lime stall")
  tab.click("Turn")
  hover_over(tab, "F5")
  expect advice(tab) == "Lime stall at F5: +1 customer a day. He'd steal 5 less tonight."
  expect customers(tab) == ["8 → 9", "4 → 6", "4 → 3", "0"]
}

test "a refusal names the stall that would be cut off, and marks it" {
  tab = open_game()
  place(tab, "Tile 3: tree", "G4")
  expect advice(tab) == "Not here: it would cut shoppers off from the mango stall at G3."
  wait(200ms)
  sign = color_of(tab, "G3", down: -10.0)
  expect (sign.r, sign.g, sign.b) == (214, 40, 40) and customers(tab)[0] == "6"
  tab.click("Tile 1: lime stall")
  hover_over(tab, "C4")
  expect advice(tab).starts_with("Not here: shoppers couldn't reach the counter.")
}

test "a tile that's held over a taken square is refused, and the line says what's there" {
  set_time_limit(120s)
  tab = open_game()
  resume(tab, History { number: 3 })
  place(tab, "Tile 2: shade cloth", "G4")
  expect advice(tab) == "Not here: there's already a tree at G4."
  expect tab.count(css("#advice.refused")) == 1 and has_tree(tab, "G4") and tiles(tab).size == 5
  hover_over(tab, "C6")
  expect advice(tab) == "Not here: there's already a plum stall at C6."

  tab.press("escape")
  hover_over(tab, "G4")
  expect advice(tab) == "G4: tree. Nobody would see a monkey up there."
  expect tab.count(css("#advice.refused")) == 0
}

test "pointing at a square describes it, and at a stall shows what its holder sees" {
  tab = open_game()
  hover_over(tab, "D5")
  expect advice(tab) == "D5: shade cloth. 1 stallholder would see a monkey up there."
  hover_over(tab, "B5")
  expect advice(tab) == "B5: shade, but not joined to the banana counter."
  wait(200ms)
  (seen, unseen) = (color_of(tab, "I5", right: 25.0), color_of(tab, "I4", right: 25.0))
  hover_over(tab, "G3")
  expect advice(tab) == "G3: mango stall, facing south. Nobody would see a monkey up there."
  wait(200ms)
  expect color_of(tab, "I5", right: 25.0).b > seen.b + 20
  expect color_of(tab, "I4", right: 25.0) == unseen
}
