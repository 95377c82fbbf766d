import test_tabs { css, wait }

import ./player { advice, has_tree, held_tile, open_game, resume, text_of, tiles }
import ./rules/history { History }

with test_tabs

test "a day can be played with the keyboard alone" {
  tab = open_game()
  for key in ["3", "up", "up", "up", "left"] { tab.press(key) }
  expect advice(tab) == "Tree at D4: no more customers. He'd steal 5 more tonight."
  for key in ["up", "enter"] { tab.press(key) }
  expect has_tree(tab, "D3")
  for key in ["u", "1", "r", "space"] { tab.press(key) }
  expect advice(tab).starts_with("D3: lime stall, facing west.") and tiles(tab).size == 4
  for key in ["2", "escape", "up", "enter", "n", "n", "s"] { tab.press(key) }
  expect tiles(tab).size == 4 and text_of(tab, "#when") == "Monday evening"
}

test "the aim stops at the edge of the paving" {
  tab = open_game()
  for _ in 0..3 { tab.press("down") }
  expect advice(tab) == "E7: full sun."
}

test "keys that are typed in a dialog don't reach the game" {
  tab = open_game()
  tab.click("Market 1")
  tab.press_in("Market number", "2")
  tab.press_in("Cancel", "n")
  tab.click("Cancel")
  expect held_tile(tab) == "" and tab.is_visible("Open the market")
}

test "a held Tab goes on past the button that ends the turn" {
  tab = open_game()
  tab.focus("Tile 5: lantern string")
  tab.key_down("tab")
  expect tab.is_focused("Open the market")
  tab.key_repeat("tab")
  expect not tab.is_focused("Open the market")
}

test "a held key ends only one turn" {
  set_time_limit(120s)
  tab = open_game()
  resume(tab, History { number: 3, actions: [:open_market] })
  key = each("enter", "space", "n")
  tab.focus("Call it a night")
  tab.key_down(key)
  for _ in 0..2 {
    wait(1s)
    tab.key_repeat(key)
  }

  tab.key_up(key)
  expect text_of(tab, "#when") == "Tuesday morning" and not tab.is_visible("Skip")
}
