import test_tabs { BrowserTab, css, wait }

import ./player { click_square, color_of, held_tile, hover_over, idle_days, open_game, resume }
import ./reader { number_on }
import ./rules/game { Action }
import ./rules/grid { at }
import ./rules/history { History }

with test_tabs

// A perch on his road has a ring, which is white if nobody would see him there and otherwise pink.
fn ring_at(tab: BrowserTab, square: Str) -> Str {
  ring = color_of(tab, square, right: -13.7, down: -30.0)
  if ring.r < 220 { "none" } else if ring.g < 200 { "watched" } else { "unseen" }
}

test "the monkey's view shows what he can reach, and a new tile joins more to it" {
  tab = open_game()
  tab.click("Monkey's view")
  wait(200ms)
  expect ["C5", "D5", "G3"].map(square => ring_at(tab, square)) == ["unseen", "watched", "none"]

  // It shows what the tile would join up while it's only being tried.
  tab.click("Tile 2: shade cloth")
  hover_over(tab, "G2")
  wait(200ms)
  expect ring_at(tab, "G3") == "unseen"
  click_square(tab, "G2")
  wait(200ms)
  expect ring_at(tab, "G3") == "unseen"
}

test "the monkey's view shows his road as it would be after a move" {
  tab = open_game()
  tab.click("Monkey's view")
  click_square(tab, "C5")
  hover_over(tab, "G2")
  wait(200ms)
  expect ["B4", "C5", "D5", "G3"].map(square => ring_at(tab, square))
    == ["unseen", "none", "none", "unseen"]
}

test "the monkey's view labels each perch with how many stallholders would see it" {
  set_time_limit(120s)
  tab = open_game()
  tab.click("Monkey's view")
  wait(200ms)
  perches = ["A3", "B4", "C5", "G1", "D5", "E5"]
  expect perches.map(square => number_on(tab, square)) == ["0", "0", "0", "0", "1", "2"]

  // A stall at C3 would see B4, the lit tree at C5, and both cloths.
  tab.click("Tile 1: lime stall")
  hover_over(tab, "C3")
  wait(200ms)
  expect perches.map(square => number_on(tab, square)) == ["0", "1", "1", "0", "2", "3"]
}

test "the monkey's view grows with his reach, on Wednesday and again on Saturday" {
  set_time_limit(120s)
  tab = open_game()

  // G3 and H6 are each across a gap of one square, and the cloth at F7 is a knight's move away.
  cloth: List<Action> = [:place(1, at(5, 6), :south)]
  for (days, expected) in [(1, "C5"), (2, "C5 G3 H6"), (4, "C5 G3 H6"), (5, "C5 G3 H6 F7")] {
    resume(tab, History { actions: cloth + idle_days(days) })
    tab.click("Monkey's view")
    wait(200ms)
    expect ["C5", "G3", "H6", "F7"].filter(it => ring_at(tab, it) != "none").join(" ") == expected
  }
}

test "the rules open and close, and leave the held tile alone" {
  tab = open_game()
  tab.click("Tile 3: tree")
  tab.click("How to play")
  expect tab.count(css("dialog .samples li")) == 4
  for words in [
    "Moving a piece.",
    "The slate forecasts",
    "or move a piece if you haven't today",
    "Tap or click the held tile in your hand to put it down",
  ] {
    expect tab.has_text(css("dialog"), words)
  }

  tab.press("escape")
  expect tab.count(css("dialog")) == 0 and held_tile(tab) == "Tree"
}

test "the sound stays off after a reload" {
  tab = open_game()
  expect tab.attribute("Sound", "aria-checked") == "true"
  tab.click("Sound")
  tab.reload()
  expect tab.attribute("Sound", "aria-checked") == "false"
}
