// What moving a standing piece does to the day. hand.tests has the ways to pick one up.
import test_tabs { css }

import ./player {
  advice, click_square, end_turn, enter_on, forecast, has_tree, hover_over, idle_days, is_holding,
  open_game, place, resume, stands_at, tally, text_of, tiles,
}
import ./rules/game { Action }
import ./rules/grid { at }
import ./rules/history { History }

with test_tabs

test "a move breaks his road and uses a placement, outlasts a reload, and can be undone" {
  set_time_limit(120s)
  tab = open_game()
  enter_on(tab, "C5")
  expect advice(tab) == "You've picked up the tree at C5. Move it, or put it back at no cost."
  hover_over(tab, "F6")
  expect advice(tab) == "Tree from C5 to F6: +2 customers a day. It breaks his road to the bananas!"
  expect forecast(tab) == "Tonight he'd be seen by 1, and steal 5."
  expect tab.stored(:local, "week") is none
  click_square(tab, "F6")
  for is_reloaded in [false, true] {
    if is_reloaded { tab.reload() }
    expect has_tree(tab, "F6") and not has_tree(tab, "C5")
    expect text_of(tab, ".customers h2 .figure") == "8" and tiles(tab).size == 5
    expect text_of(tab, "#tiles-left") == "2 tiles to place"
    expect forecast(tab) == "Tonight he has no road."
    enter_on(tab, "D5")
    expect advice(tab) == "You've already moved a piece today." and not is_holding(tab)
  }

  tab.click("Undo")
  expect has_tree(tab, "C5") and not has_tree(tab, "F6")
  expect text_of(tab, "#tiles-left") == "3 tiles to place"
  enter_on(tab, "D5")
  expect is_holding(tab)
}

test "a morning's move leaves none for the evening, but the next morning has a move of its own" {
  set_time_limit(120s)
  tab = open_game()
  enter_on(tab, "C5")
  click_square(tab, "F6")
  end_turn(tab, "Open the market")
  expect tally(tab) == "8 sold, 292 on display, 0 stolen"
  expect text_of(tab, ".news") == "Nothing within his reach joins up with the bananas."
  enter_on(tab, "F6")
  expect advice(tab) == "You've already moved a piece today."
  expect tab.count(css("#advice.refused")) == 1 and not is_holding(tab)

  tab.click("Call it a night")
  enter_on(tab, "F6")
  hover_over(tab, "C5")
  expect advice(tab)
    == "Tree from F6 to C5: −2 customers a day. It completes a road to the bananas!"
}

test "a stall that's put back as it was costs nothing, and one that's turned catches him" {
  set_time_limit(120s)
  tab = open_game()
  enter_on(tab, "G3")
  enter_on(tab, "G3")
  expect text_of(tab, "#tiles-left") == "3 tiles to place"
  expect tab.is_disabled("Undo") and not is_holding(tab)

  enter_on(tab, "G3")
  tab.press("r")
  expect advice(tab)
    == "Mango stall at G3, turned west: no more customers. He'd steal 5 less tonight."
  enter_on(tab, "G3")
  expect forecast(tab) == "Tonight he'd be seen by 2, and steal 0."
  end_turn(tab, "Open the market")
  end_turn(tab, "Let him try")
  expect text_of(tab, "#last-night") == "On Monday he was seen by 2, and left with nothing."
}

test "a move is refused in a tile's words, and judged with its old square empty" {
  set_time_limit(120s)
  tab = open_game()
  enter_on(tab, "H6")
  click_square(tab, "G4")
  expect advice(tab) == "Not here: it would cut shoppers off from the mango stall at G3."
  click_square(tab, "D5")
  expect advice(tab) == "Not here: there's already a shade cloth at D5."
  expect tab.stored(:local, "week") == `{"number":1,"moves":[]}`

  tab.press("escape")
  enter_on(tab, "G3")
  for _ in 0..2 { tab.press("r") }
  click_square(tab, "G2")
  expect advice(tab)
    == "Not here: shoppers couldn't reach the counter. Turn the mango stall, or move it."
  click_square(tab, "G4")
  expect advice(tab).starts_with("G4: mango stall, facing north.")
}

test "a move shuts him out on Wednesday, and the evening's tile can let him back in" {
  tab = open_game()
  resume(tab, History { number: 3, actions: idle_days(2) })
  enter_on(tab, "H5")
  hover_over(tab, "F5")
  expect advice(tab)
    == "Shade cloth from H5 to F5: +3 customers a day. It breaks his road to the bananas!"
  click_square(tab, "F5")
  end_turn(tab, "Open the market")
  expect tally(tab).starts_with("18 sold") and tab.is_visible("Call it a night")
  tab.click("Tile 2: shade cloth")
  hover_over(tab, "H5")
  expect advice(tab) == "Shade cloth at H5: +4 customers a day. It completes a road to the bananas!"
}

test "the day's move can answer him in the evening, and the next morning has its own" {
  set_time_limit(120s)
  tab = open_game()
  end_turn(tab, "Open the market")
  expect text_of(tab, "#instruction")
    == "He'll keep to the chalk. Face a stall at his route. You may move a piece instead."
  enter_on(tab, "G3")
  tab.press("r")
  expect advice(tab)
    == "Mango stall at G3, turned west: no more customers. It saves 5 bananas tonight."
  expect text_of(tab, "#odds") == "Seen by 1 → 2, so he'd steal 5 → 0"
  enter_on(tab, "G3")
  expect tiles(tab).size == 5 and tab.count(css("button.tile:disabled")) == 5
  expect text_of(tab, "#tiles-left") == "0 tiles to place"
  enter_on(tab, "H6")
  expect advice(tab) == "You've already moved a piece today."

  end_turn(tab, "Let him try")
  expect text_of(tab, "#last-night") == "On Monday he was seen by 2, and left with nothing."
  expect text_of(tab, "#tiles-left") == "3 tiles to place"
  enter_on(tab, "G3")
  expect is_holding(tab)
}

test "an evening's move is refused, saved and undone as a morning's is, and sells nothing" {
  set_time_limit(120s)
  tab = open_game()
  end_turn(tab, "Open the market")
  click_square(tab, "H6")
  click_square(tab, "G4")
  expect advice(tab) == "Not here: it would cut shoppers off from the mango stall at G3."
  hover_over(tab, "F6")
  expect advice(tab) == "Tree from H6 to F6: +2 customers a day. It won't trouble him tonight."
  click_square(tab, "F6")
  for is_reloaded in [false, true] {
    if is_reloaded { tab.reload() }
    expect stands_at(tab, "F6", "tree") and not stands_at(tab, "H6", "tree")
    expect text_of(tab, ".customers h2 .figure") == "8" and tally(tab).starts_with("6 sold")
    expect text_of(tab, "#tiles-left") == "0 tiles to place"
  }

  tab.click("Undo")
  expect stands_at(tab, "H6", "tree") and not stands_at(tab, "F6", "tree")
  expect text_of(tab, "#when") == "Monday evening"
  tab.click("Tile 3: tree")
  expect is_holding(tab)
  tab.press("escape")
  enter_on(tab, "G3")
  expect advice(tab).starts_with("You've picked up the mango stall at G3. Move it, turn it,")
}

test "after a morning's move, the evening doesn't offer another, but still takes a tile" {
  set_time_limit(120s)
  tab = open_game()
  enter_on(tab, "H6")
  enter_on(tab, "F6")
  end_turn(tab, "Open the market")
  expect not text_of(tab, "#instruction").contains("mov")
  enter_on(tab, "G3")
  expect advice(tab) == "You've already moved a piece today." and not is_holding(tab)
  place(tab, "Tile 3: tree", "H2")
  expect tiles(tab).size == 4
  enter_on(tab, "G3")
  expect advice(tab) == "You've already moved a piece today."
}

test "an evening's move that takes a watcher off his route lets him steal what it said" {
  set_time_limit(120s)
  tab = open_game()
  mango_west: List<Action> = [:move(at(6, 2), at(6, 2), :west)]
  resume(tab, History { actions: mango_west + idle_days(1) + [:open_market] })
  expect text_of(tab, "#odds") == "Seen by 2, so he'd steal 5"
  enter_on(tab, "G3")
  for _ in 0..3 { tab.press("r") }
  expect advice(tab)
    == "Mango stall at G3, turned south: no more customers. He'd steal 5 more tonight."
  expect text_of(tab, "#odds") == "Seen by 2 → 1, so he'd steal 5 → 10"
  expect tab.count(css("#odds .worse")) == 2
  enter_on(tab, "G3")
  expect text_of(tab, "#odds") == "Seen by 1, so he'd steal 10"
  end_turn(tab, "Let him try")
  expect text_of(tab, "#last-night") == "On Tuesday he was seen by 1, and stole 10."
}

test "a quiet night's move can complete a road, which he doesn't use tonight" {
  tab = open_game()
  resume(tab, History { number: 3, actions: [:open_market] })
  enter_on(tab, "D2")
  hover_over(tab, "F4")
  expect advice(tab)
    == "Tree from D2 to F4: +6 customers a day. It completes a road to the bananas!"
  click_square(tab, "F4")
  expect text_of(tab, ".news") == "There's a road to the bananas now, but he keeps to the chalk."
  tab.click("Call it a night")
  expect tally(tab) == "5 sold, 295 on display, 0 stolen"
}

test "a stall that's moved across the market in the evening sees him from its new square" {
  set_time_limit(120s)
  tab = open_game()
  resume(tab, History { number: 3, actions: idle_days(2) + [:open_market] })
  expect text_of(tab, "#odds") == "Seen by 0, so he'd steal 15"
  enter_on(tab, "C6")
  hover_over(tab, "F5")
  expect advice(tab) == "Plum stall from C6 to F5: no more customers. It saves 5 bananas tonight."
  click_square(tab, "F5")
  end_turn(tab, "Let him try")
  expect tally(tab) == "15 sold, 275 on display, 10 stolen"
}
