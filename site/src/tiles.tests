import test_tabs

import ./player {
  click_square, end_turn, has_tree, held_tile, open_game, place, resume, tally, text_of, tiles,
}
import ./rules/history { History }
import ./rules/walled_in { walled_in_evening }

with test_tabs

test "a tile goes from the hand to the square, and Undo brings it back" {
  tab = open_game()
  expect tiles(tab) == ["Lime stall", "Shade cloth", "Tree", "Tree", "Lantern string"]
  expect tab.is_disabled("Undo") and not has_tree(tab, "C2")
  place(tab, "Tile 3: tree", "C2")
  expect has_tree(tab, "C2") and tiles(tab).size == 4
  tab.click("Undo")
  expect not has_tree(tab, "C2") and tiles(tab).size == 5
}

test "a second click doesn't place a second tile, and the fourth tile has to wait" {
  tab = open_game()
  place(tab, "Tile 3: tree", "C2")
  click_square(tab, "D2")
  expect tiles(tab).size == 4
  place(tab, "Tile 4: tree", "D2")
  place(tab, "Tile 2: shade cloth", "E2")
  expect tab.is_disabled("Tile 1: lime stall")
}

test "a stall that faces the wall stays in the hand until it's turned" {
  tab = open_game()
  expect tab.is_disabled("Turn")
  place(tab, "Tile 1: lime stall", "B7")
  expect tiles(tab).size == 5 and held_tile(tab) == "Lime stall"
  tab.click("Turn")
  click_square(tab, "B7")
  expect tiles(tab).size == 4
}

test "a spare is an ordinary tile, which outlasts a reload and an undo, but not the night" {
  set_time_limit(120s)
  tab = open_game()
  week = walled_in_evening([1, 3, 4])
  resume(tab, History { ..week, actions: week.actions[..week.actions.size - 1] })
  expect tiles(tab) == ["Mango stall", "Plum stall"]
  end_turn(tab, "Open the market")
  with_spare: List<Text> = ["Mango stall", "Lantern string", "Plum stall"]
  for is_reloaded in [false, true] {
    if is_reloaded { tab.reload() }
    expect tiles(tab) == with_spare
    expect text_of(tab, "#route") == "From the east roofs → H5 → G4 → E4"
    expect text_of(tab, "#odds") == "Seen by 0, so he'd steal 15"
  }

  place(tab, "Tile 2: lantern string", "F4")
  expect text_of(tab, "#odds") == "Seen by 2, so he'd steal 5"
  expect text_of(tab, "#tiles-left") == "0 tiles to place"
  tab.click("Undo")
  expect tiles(tab) == with_spare

  place(tab, "Tile 2: lantern string", "F4")
  end_turn(tab, "Let him try")
  expect tally(tab) == "42 sold, 248 on display, 10 stolen"
  expect tiles(tab) == ["Lime stall", "Shade cloth", "Shade cloth", "Tree", "Mango stall"]
}
