// Moving a standing piece. These pick it up by Enter, and board.tests has the mouse and the finger.
import test_tabs { css }

import ./player {
  advice, click_square, end_turn, enter_on, held_tile, hover_over, idle_days, is_holding, open_game,
  open_on_a_phone, place, resume, stands_at, tap_square, text_of, tiles,
}
import ./rules/grid { at }
import ./rules/history { History }

with test_tabs

test "a stall starts with the facing that it had, and leaves the tiles' facing alone" {
  tab = open_game()
  resume(tab, History { number: 2 })
  enter_on(tab, "F3")
  expect advice(tab).starts_with("You've picked up the melon stall at F3.")
  for _ in 0..2 { tab.click("Turn") }
  hover_over(tab, "F3")
  expect advice(tab).starts_with("Melon stall at F3, turned west:")
  place(tab, "Tile 1: lychee stall", "C3")
  expect advice(tab).starts_with("C3: lychee stall, facing south.")
}

test "the banana stand can't be picked up, and nor can anything after three tiles" {
  tab = open_game()
  enter_on(tab, "E4")
  expect advice(tab) == "The banana stand can't be moved." and not is_holding(tab)
  place(tab, "Tile 2: shade cloth", "A1")
  place(tab, "Tile 3: tree", "B1")
  place(tab, "Tile 4: tree", "C1")
  enter_on(tab, "C5")
  expect advice(tab) == "Moving a piece takes a placement, and you've used all three this morning."
  expect not is_holding(tab)
}

test "a tile, Undo or Escape puts a piece down, but a held tile outlasts Undo" {
  set_time_limit(120s)
  tab = open_game()
  place(tab, "Tile 3: tree", "A1")
  place(tab, "Tile 4: tree", "B1")
  for key in ["escape", "u"] {
    enter_on(tab, "C5")
    expect is_holding(tab)
    tab.press(key)
    expect not is_holding(tab)
  }

  enter_on(tab, "C5")
  tab.click("Undo")
  expect tiles(tab).size == 5 and not is_holding(tab)

  place(tab, "Tile 3: tree", "A1")
  enter_on(tab, "C5")
  tab.click("Tile 2: shade cloth")
  tab.click("Undo")
  hover_over(tab, "I1")
  expect advice(tab) == "Shade cloth at I1: no more customers."
}

test "opening the market puts a piece down, and none comes up while the customers are served" {
  tab = open_game()
  enter_on(tab, "C5")
  tab.click("Open the market")
  expect not is_holding(tab)
  enter_on(tab, "C5")
  expect advice(tab) == "Pieces can't be moved while customers are being served."
  tab.click("Skip")
  end_turn(tab, "Let him try")
  expect not is_holding(tab)
}

test "nothing comes up during the raid or once the week is over, whether or not the move has gone" {
  set_time_limit(120s)
  tab = open_game()
  morning: List<Action> = if each(false, true) { [:move(at(6, 0), at(5, 0), :south)] } else { [] }
  resume(tab, History { actions: idle_days(6) + morning + [:open_market] })
  tab.click("Let him try")
  enter_on(tab, "H6")
  expect advice(tab) == "Pieces can't be moved during the raid." and not is_holding(tab)
  tab.click("Skip")
  tab.press("escape")
  enter_on(tab, "H6")
  expect advice(tab) == "The week is over, so nothing more can be moved." and not is_holding(tab)
}

test "a held Enter picks a piece up once, and doesn't pick up the one that it has just placed" {
  tab = open_game()
  tab.click("Tile 3: tree")
  tab.focus(css("#market"))
  for (square, holds) in [("A1", false), ("C5", true)] {
    hover_over(tab, square)
    tab.key_down("enter")
    tab.key_repeat("enter")
    tab.key_up("enter")
    expect is_holding(tab) == holds
  }
}

test "a piece under his chalk can't be picked up, unless it's a stall, which can only be turned" {
  set_time_limit(120s)
  tab = open_game()

  // His route in market 2 is by F1, G2 and the melon stall at F3.
  resume(tab, History { number: 2, actions: [:open_market] })
  enter_on(tab, "F1")
  expect advice(tab) == "His chalk lands on that piece, so it can't be moved tonight."
  expect not is_holding(tab)

  enter_on(tab, "F3")
  expect advice(tab)
    == "You've picked up the melon stall at F3. "
      + "His chalk lands on it, so just turn it, or put it back at no cost."
  click_square(tab, "C3")
  expect advice(tab)
    == "Not here: his chalk lands on the melon stall, so it can only be turned tonight."
  expect tab.count(css("#advice.refused")) == 1 and tab.is_disabled("Undo")
  for _ in 0..2 { tab.press("r") }
  click_square(tab, "F3")
  expect advice(tab).starts_with("F3: melon stall, facing west.")
  expect text_of(tab, "#route") == "From the north roofs → F1 → G2 → F3 → E4"
}

test "the evening's tile leaves no placement for a move" {
  tab = open_game()
  end_turn(tab, "Open the market")
  place(tab, "Tile 3: tree", "H2")
  enter_on(tab, "G3")
  expect advice(tab) == "Moving a piece takes a placement, and you've used this evening's."
  expect not is_holding(tab)
}

test "ending the evening puts a piece down, even on a quiet night that has no show" {
  tab = open_game()
  resume(tab, History { number: each(1, 3), actions: [:open_market] })
  enter_on(tab, "E5")
  expect is_holding(tab)
  tab.press("n")
  expect not is_holding(tab)
}

test "a tile starts as the last tile faced, even on another day, and whatever piece was turned" {
  set_time_limit(120s)
  tab = open_game()
  tab.click("Tile 1: lime stall")
  for key in ["r", "escape"] { tab.press(key) }
  click_square(tab, "G3")
  for key in ["r", "r", "escape"] { tab.press(key) }
  end_turn(tab, "Open the market")
  end_turn(tab, "Let him try")
  place(tab, "Tile 1: melon stall", "H2")
  expect stands_at(tab, "H2", "melon stall, facing west")
  expect stands_at(tab, "G3", "mango stall, facing south")
}

test "a tapped tile takes the place of a piece that's being tried, and is put down in its turn" {
  tab = open_on_a_phone()
  for square in ["C5", "C5", "B6"] { tap_square(tab, square) }
  tab.tap("Tile 3: tree")
  expect advice(tab)
    == "Tree. It shades the four squares beside it, and hides a monkey unless it's lit."
  tab.tap("Tile 3: tree")
  tap_square(tab, "B6")
  expect advice(tab) == "B6: full sun." and text_of(tab, "#tiles-left") == "3 tiles to place"
}

test "the key for a tile that has been placed leaves a held tile or piece in the hand" {
  tab = open_game()
  place(tab, "Tile 3: tree", "B6")
  tab.click("Tile 2: shade cloth")
  tab.press("3")
  expect held_tile(tab) == "Shade cloth"
  tab.press("escape")
  click_square(tab, "C5")
  tab.press("3")
  hover_over(tab, "F6")
  expect advice(tab) == "Tree from C5 to F6: +2 customers a day. It breaks his road to the bananas!"
}

test "with nothing to take back, Undo's button is disabled, but its key puts a piece down" {
  tab = open_game()
  end_turn(tab, "Open the market")
  click_square(tab, "G3")
  expect is_holding(tab) and tab.is_disabled("Undo")
  tab.press("u")
  expect not is_holding(tab) and text_of(tab, "#tiles-left") == "1 tile to place"
}
