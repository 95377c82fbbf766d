// Moving a standing piece. These pick it up by Enter, and board.tests has the mouse and the finger.
import test_tabs { BrowserTab, css, wait }

import ./player {
  advice, click_square, end_turn, forecast, has_tree, held_tile, hover_over, idle_days, open_game,
  open_on_a_phone, resume, tally, tap_square, text_of, tiles,
}
import ./rules/game { Action }
import ./rules/grid { at }
import ./rules/history { History }

with test_tabs

fn enter_on(tab: BrowserTab, square: Str) {
  hover_over(tab, square)
  tab.press_in(css("#market"), "enter")
}

fn is_holding(tab: BrowserTab) -> Bool {
  hover_over(tab, "I1")
  advice(tab) != "I1: full sun."
}

// The dusk hides a piece's colors, so in the evening this goes by the line.
fn stands_at(tab: BrowserTab, square: Str, piece: Str) -> Bool {
  hover_over(tab, square)
  advice(tab).starts_with("{square}: {piece}")
}

test "a move breaks his road and uses a placement, outlasts a reload, and can be undone" {
  set_time_limit(120s)
  tab = open_game()
  enter_on(tab, "C5")
  expect advice(tab) == "You've picked up the tree at C5. Move it, or put it back at no cost."
  hover_over(tab, "F6")
  expect advice(tab) == "Tree from C5 to F6: +2 customers a day. It breaks his road to the bananas!"
  expect forecast(tab) == "Tonight he'd be seen by 1, and steal 5."
  expect tab.stored(:local, "week") is none
  click_square(tab, "F6")
  for is_reloaded in [false, true] {
    if is_reloaded { tab.reload() }
    expect has_tree(tab, "F6") and not has_tree(tab, "C5")
    expect text_of(tab, ".customers h2 .figure") == "8" and tiles(tab).size == 5
    expect text_of(tab, "#tiles-left") == "2 tiles to place"
    expect forecast(tab) == "Tonight he has no road."
    enter_on(tab, "D5")
    expect advice(tab) == "You've already moved a piece today." and not is_holding(tab)
  }

  tab.click("Undo")
  expect has_tree(tab, "C5") and not has_tree(tab, "F6")
  expect text_of(tab, "#tiles-left") == "3 tiles to place"
  enter_on(tab, "D5")
  expect is_holding(tab)
}

test "a morning's move leaves none for the evening, but the next morning has a move of its own" {
  set_time_limit(120s)
  tab = open_game()
  enter_on(tab, "C5")
  click_square(tab, "F6")
  end_turn(tab, "Open the market")
  expect tally(tab) == "8 sold, 292 on display, 0 stolen"
  expect text_of(tab, ".news") == "Nothing within his reach joins up with the bananas."
  enter_on(tab, "F6")
  expect advice(tab) == "You've already moved a piece today."
  expect tab.count(css("#advice.refused")) == 1 and not is_holding(tab)

  tab.click("Call it a night")
  enter_on(tab, "F6")
  hover_over(tab, "C5")
  expect advice(tab)
    == "Tree from F6 to C5: −2 customers a day. It completes a road to the bananas!"
}

test "a stall that's put back as it was costs nothing, and one that's turned catches him" {
  set_time_limit(120s)
  tab = open_game()
  enter_on(tab, "G3")
  enter_on(tab, "G3")
  expect text_of(tab, "#tiles-left") == "3 tiles to place"
  expect tab.is_disabled("Undo") and not is_holding(tab)

  enter_on(tab, "G3")
  tab.press("r")
  expect advice(tab)
    == "Mango stall at G3, turned west: no more customers. He'd steal 5 less tonight."
  enter_on(tab, "G3")
  expect forecast(tab) == "Tonight he'd be seen by 2, and steal 0."
  end_turn(tab, "Open the market")
  end_turn(tab, "Let him try")
  expect text_of(tab, "#last-night") == "On Monday he was seen by 2, and left with nothing."
}

test "a stall starts with the facing that it had, and leaves the tiles' facing alone" {
  tab = open_game()
  resume(tab, History { number: 2 })
  enter_on(tab, "F3")
  expect advice(tab).starts_with("You've picked up the melon stall at F3.")
  for _ in 0..2 { tab.click("Turn") }
  hover_over(tab, "F3")
  expect advice(tab).starts_with("Melon stall at F3, turned west:")
  player.place(tab, "Tile 1: lychee stall", "C3")
  expect advice(tab).starts_with("C3: lychee stall, facing south.")
}

test "a move is refused in a tile's words, and judged with its old square empty" {
  set_time_limit(120s)
  tab = open_game()
  enter_on(tab, "H6")
  click_square(tab, "G4")
  expect advice(tab) == "Not here: it would cut shoppers off from the mango stall at G3."
  click_square(tab, "D5")
  expect advice(tab) == "Not here: there's already a shade cloth at D5."
  expect tab.stored(:local, "week") == `{"number":1,"moves":[]}`

  tab.press("escape")
  enter_on(tab, "G3")
  for _ in 0..2 { tab.press("r") }
  click_square(tab, "G2")
  expect advice(tab)
    == "Not here: shoppers couldn't reach the counter. Turn the mango stall, or move it."
  click_square(tab, "G4")
  expect advice(tab).starts_with("G4: mango stall, facing north.")
}

test "the banana stand can't be picked up, and nor can anything after three tiles" {
  tab = open_game()
  enter_on(tab, "E4")
  expect advice(tab) == "The banana stand can't be moved." and not is_holding(tab)
  player.place(tab, "Tile 2: shade cloth", "A1")
  player.place(tab, "Tile 3: tree", "B1")
  player.place(tab, "Tile 4: tree", "C1")
  enter_on(tab, "C5")
  expect advice(tab) == "Moving a piece takes a placement, and you've used all three this morning."
  expect not is_holding(tab)
}

test "a move shuts him out on Wednesday, and the evening's tile can let him back in" {
  tab = open_game()
  resume(tab, History { number: 3, actions: idle_days(2) })
  enter_on(tab, "H5")
  hover_over(tab, "F5")
  expect advice(tab)
    == "Shade cloth from H5 to F5: +3 customers a day. It breaks his road to the bananas!"
  click_square(tab, "F5")
  end_turn(tab, "Open the market")
  expect tally(tab).starts_with("18 sold") and tab.is_visible("Call it a night")
  tab.click("Tile 2: shade cloth")
  hover_over(tab, "H5")
  expect advice(tab) == "Shade cloth at H5: +4 customers a day. It completes a road to the bananas!"
}

test "a tile, Undo or Escape puts a piece down, but a held tile outlasts Undo" {
  set_time_limit(120s)
  tab = open_game()
  player.place(tab, "Tile 3: tree", "A1")
  player.place(tab, "Tile 4: tree", "B1")
  for key in ["escape", "u"] {
    enter_on(tab, "C5")
    expect is_holding(tab)
    tab.press(key)
    expect not is_holding(tab)
  }

  enter_on(tab, "C5")
  tab.click("Undo")
  expect tiles(tab).size == 5 and not is_holding(tab)

  player.place(tab, "Tile 3: tree", "A1")
  enter_on(tab, "C5")
  tab.click("Tile 2: shade cloth")
  tab.click("Undo")
  hover_over(tab, "I1")
  expect advice(tab) == "Shade cloth at I1: no more customers."
}

test "opening the market puts a piece down, and none comes up while the customers are served" {
  tab = open_game()
  enter_on(tab, "C5")
  tab.click("Open the market")
  expect not is_holding(tab)
  enter_on(tab, "C5")
  expect advice(tab) == "Pieces can't be moved while customers are being served."
  tab.click("Skip")
  end_turn(tab, "Let him try")
  expect not is_holding(tab)
}

test "nothing comes up during the raid or once the week is over, whether or not the move has gone" {
  set_time_limit(120s)
  tab = open_game()
  morning: List<Action> = if each(false, true) { [:move(at(6, 0), at(5, 0), :south)] } else { [] }
  resume(tab, History { actions: idle_days(6) + morning + [:open_market] })
  tab.click("Let him try")
  enter_on(tab, "H6")
  expect advice(tab) == "Pieces can't be moved during the raid." and not is_holding(tab)
  tab.click("Skip")
  tab.press("escape")
  enter_on(tab, "H6")
  expect advice(tab) == "The week is over, so nothing more can be moved." and not is_holding(tab)
}

test "a held Enter picks a piece up once, and doesn't pick up the one that it has just placed" {
  tab = open_game()
  tab.click("Tile 3: tree")
  tab.focus(css("#market"))
  for (square, holds) in [("A1", false), ("C5", true)] {
    hover_over(tab, square)
    tab.key_down("enter")
    tab.key_repeat("enter")
    tab.key_up("enter")
    expect is_holding(tab) == holds
  }
}

test "a piece under his chalk can't be picked up, unless it's a stall, which can only be turned" {
  set_time_limit(120s)
  tab = open_game()

  // His route in market 2 is by F1, G2 and the melon stall at F3.
  resume(tab, History { number: 2, actions: [:open_market] })
  enter_on(tab, "F1")
  expect advice(tab) == "His chalk lands on that piece, so it can't be moved tonight."
  expect not is_holding(tab)

  enter_on(tab, "F3")
  expect advice(tab)
    == "You've picked up the melon stall at F3. "
      + "His chalk lands on it, so just turn it, or put it back at no cost."
  click_square(tab, "C3")
  expect advice(tab)
    == "Not here: his chalk lands on the melon stall, so it can only be turned tonight."
  expect tab.count(css("#advice.refused")) == 1 and tab.is_disabled("Undo")
  for _ in 0..2 { tab.press("r") }
  click_square(tab, "F3")
  expect advice(tab).starts_with("F3: melon stall, facing west.")
  expect text_of(tab, "#route") == "From the north roofs → F1 → G2 → F3 → E4"
}

test "the day's move can answer him in the evening, and the next morning has its own" {
  set_time_limit(120s)
  tab = open_game()
  end_turn(tab, "Open the market")
  expect text_of(tab, "#instruction")
    == "He'll keep to the chalk. Face a stall at his route. You may move a piece instead."
  enter_on(tab, "G3")
  tab.press("r")
  expect advice(tab)
    == "Mango stall at G3, turned west: no more customers. It saves 5 bananas tonight."
  expect text_of(tab, "#odds") == "Seen by 1 → 2, so he'd steal 5 → 0"
  enter_on(tab, "G3")
  expect tiles(tab).size == 5 and tab.count(css("button.tile:disabled")) == 5
  expect text_of(tab, "#tiles-left") == "0 tiles to place"
  enter_on(tab, "H6")
  expect advice(tab) == "You've already moved a piece today."

  end_turn(tab, "Let him try")
  expect text_of(tab, "#last-night") == "On Monday he was seen by 2, and left with nothing."
  expect text_of(tab, "#tiles-left") == "3 tiles to place"
  enter_on(tab, "G3")
  expect is_holding(tab)
}

test "an evening's move is refused, saved and undone as a morning's is, and sells nothing" {
  set_time_limit(120s)
  tab = open_game()
  end_turn(tab, "Open the market")
  click_square(tab, "H6")
  click_square(tab, "G4")
  expect advice(tab) == "Not here: it would cut shoppers off from the mango stall at G3."
  hover_over(tab, "F6")
  expect advice(tab) == "Tree from H6 to F6: +2 customers a day. It won't trouble him tonight."
  click_square(tab, "F6")
  for is_reloaded in [false, true] {
    if is_reloaded { tab.reload() }
    expect stands_at(tab, "F6", "tree") and not stands_at(tab, "H6", "tree")
    expect text_of(tab, ".customers h2 .figure") == "8" and tally(tab).starts_with("6 sold")
    expect text_of(tab, "#tiles-left") == "0 tiles to place"
  }

  tab.click("Undo")
  expect stands_at(tab, "H6", "tree") and not stands_at(tab, "F6", "tree")
  expect text_of(tab, "#when") == "Monday evening"
  tab.click("Tile 3: tree")
  expect is_holding(tab)
  tab.press("escape")
  enter_on(tab, "G3")
  expect advice(tab).starts_with("You've picked up the mango stall at G3. Move it, turn it,")
}

test "after a morning's move, the evening doesn't offer another, but still takes a tile" {
  set_time_limit(120s)
  tab = open_game()
  enter_on(tab, "H6")
  enter_on(tab, "F6")
  end_turn(tab, "Open the market")
  expect not text_of(tab, "#instruction").contains("mov")
  enter_on(tab, "G3")
  expect advice(tab) == "You've already moved a piece today." and not is_holding(tab)
  player.place(tab, "Tile 3: tree", "H2")
  expect tiles(tab).size == 4
  enter_on(tab, "G3")
  expect advice(tab) == "You've already moved a piece today."
}

test "the evening's tile leaves no placement for a move" {
  tab = open_game()
  end_turn(tab, "Open the market")
  player.place(tab, "Tile 3: tree", "H2")
  enter_on(tab, "G3")
  expect advice(tab) == "Moving a piece takes a placement, and you've used this evening's."
  expect not is_holding(tab)
}

test "an evening's move that takes a watcher off his route lets him steal what it said" {
  set_time_limit(120s)
  tab = open_game()
  mango_west: List<Action> = [:move(at(6, 2), at(6, 2), :west)]
  resume(tab, History { actions: mango_west + idle_days(1) + [:open_market] })
  expect text_of(tab, "#odds") == "Seen by 2, so he'd steal 5"
  enter_on(tab, "G3")
  for _ in 0..3 { tab.press("r") }
  expect advice(tab)
    == "Mango stall at G3, turned south: no more customers. He'd steal 5 more tonight."
  expect text_of(tab, "#odds") == "Seen by 2 → 1, so he'd steal 5 → 10"
  expect tab.count(css("#odds .worse")) == 2
  enter_on(tab, "G3")
  expect text_of(tab, "#odds") == "Seen by 1, so he'd steal 10"
  end_turn(tab, "Let him try")
  expect text_of(tab, "#last-night") == "On Tuesday he was seen by 1, and stole 10."
}

test "a quiet night's move can complete a road, which he doesn't use tonight" {
  tab = open_game()
  resume(tab, History { number: 3, actions: [:open_market] })
  enter_on(tab, "D2")
  hover_over(tab, "F4")
  expect advice(tab)
    == "Tree from D2 to F4: +6 customers a day. It completes a road to the bananas!"
  click_square(tab, "F4")
  expect text_of(tab, ".news") == "There's a road to the bananas now, but he keeps to the chalk."
  tab.click("Call it a night")
  expect tally(tab) == "5 sold, 295 on display, 0 stolen"
}

test "a stall that's moved across the market in the evening sees him from its new square" {
  set_time_limit(120s)
  tab = open_game()
  resume(tab, History { number: 3, actions: idle_days(2) + [:open_market] })
  expect text_of(tab, "#odds") == "Seen by 0, so he'd steal 15"
  enter_on(tab, "C6")
  hover_over(tab, "F5")
  expect advice(tab) == "Plum stall from C6 to F5: no more customers. It saves 5 bananas tonight."
  click_square(tab, "F5")
  end_turn(tab, "Let him try")
  expect tally(tab) == "15 sold, 275 on display, 10 stolen"
}

test "ending the evening puts a piece down, even on a quiet night that has no show" {
  tab = open_game()
  resume(tab, History { number: each(1, 3), actions: [:open_market] })
  enter_on(tab, "E5")
  expect is_holding(tab)
  tab.press("n")
  expect not is_holding(tab)
}

test "a tile starts as the last tile faced, even on another day, and whatever piece was turned" {
  set_time_limit(120s)
  tab = open_game()
  tab.click("Tile 1: lime stall")
  for key in ["r", "escape"] { tab.press(key) }
  click_square(tab, "G3")
  for key in ["r", "r", "escape"] { tab.press(key) }
  end_turn(tab, "Open the market")
  end_turn(tab, "Let him try")
  player.place(tab, "Tile 1: melon stall", "H2")
  expect stands_at(tab, "H2", "melon stall, facing west")
  expect stands_at(tab, "G3", "mango stall, facing south")
}

test "a tapped tile takes the place of a piece that's being tried, and is put down in its turn" {
  tab = open_on_a_phone()
  for square in ["C5", "C5", "B6"] { tap_square(tab, square) }
  tab.tap("Tile 3: tree")
  expect advice(tab)
    == "Tree. It shades the four squares beside it, and hides a monkey unless it's lit."
  tab.tap("Tile 3: tree")
  tap_square(tab, "B6")
  expect advice(tab) == "B6: full sun." and text_of(tab, "#tiles-left") == "3 tiles to place"
}

test "the key for a tile that has been placed leaves a held tile or piece in the hand" {
  tab = open_game()
  player.place(tab, "Tile 3: tree", "B6")
  tab.click("Tile 2: shade cloth")
  tab.press("3")
  expect held_tile(tab) == "Shade cloth"
  tab.press("escape")
  click_square(tab, "C5")
  tab.press("3")
  hover_over(tab, "F6")
  expect advice(tab) == "Tree from C5 to F6: +2 customers a day. It breaks his road to the bananas!"
}

test "with nothing to take back, Undo's button is disabled, but its key puts a piece down" {
  tab = open_game()
  end_turn(tab, "Open the market")
  click_square(tab, "G3")
  expect is_holding(tab) and tab.is_disabled("Undo")
  tab.press("u")
  expect not is_holding(tab) and text_of(tab, "#tiles-left") == "1 tile to place"
}
