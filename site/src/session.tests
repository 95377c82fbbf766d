import json
import test_tabs { wait }

import ./player { click_square, end_turn, has_tree, open_game, place, tally, text_of, tiles }
import ./rules/grid { at }

with test_tabs

test "a reload keeps the week, and can't take back a raid that has begun" {
  tab = open_game()
  place(tab, "Tile 3: tree", "H2")
  end_turn(tab, "Open the market")
  tab.reload()
  expect has_tree(tab, "H2") and text_of(tab, "#when") == "Monday evening"
  tab.click("Let him try")
  tab.reload()
  expect tally(tab) == "6 sold, 289 on display, 5 stolen"
}

test "two tabs play one week, so a tile that's held in both is placed once" {
  first = open_game()
  second = open_game()
  first.click("Tile 3: tree")
  place(second, "Tile 3: tree", "H2")
  wait(200ms)
  click_square(first, "B1")
  expect tiles(first).size == 4 and has_tree(first, "H2") and not has_tree(first, "B1")
}

test "a save that can't be read starts a new week, and one that cheats is held to the rules" {
  tab = open_game()
  tab.store(:local, "week", "\{oops")
  tab.reload()
  expect tiles(tab).size == 5

  cheat = History { moves: [:place(2, at(4, 4), :south), :open_market, :open_market] }
  tab.store(:local, "week", json.encode(cheat))
  tab.reload()
  expect tiles(tab).size == 5 and tally(tab) == "6 sold, 294 on display, 0 stolen"
  end_turn(tab, "Let him try")
  expect text_of(tab, "#when") == "Tuesday morning"
}

test "the game goes on when there's no room to save it" {
  tab = open_game()
  tab.set_storage_full(true)
  place(tab, "Tile 3: tree", "H2")
  place(tab, "Tile 4: tree", "B1")
  expect tiles(tab).size == 3
}
