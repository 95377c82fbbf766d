// Picking up and putting down, by mouse, finger and keys.
import json
import test_tabs { BrowserTab, css, wait }

import ./player {
  advice, click_square, drag_between, end_turn, enter_on, has_tree, held_tile, hover_over,
  idle_days, is_holding, open_game, open_on_a_phone, place, resume, stands_at, tap_square, text_of,
  tile_at, tiles,
}
import ./rules/grid { at }
import ./rules/history { History }

with test_tabs

// Tiles.

test "a tap on the held tile puts it down, so that a stall can be turned instead" {
  set_time_limit(120s)
  tab = open_on_a_phone()
  end_turn(tab, "Open the market")
  tab.tap("Tile 2: shade cloth")
  tap_square(tab, "B6")
  expect held_tile(tab) == "Shade cloth" and advice(tab).starts_with("Shade cloth at B6:")
  tab.tap("Tile 2: shade cloth")
  expect held_tile(tab) == "" and not advice(tab).contains("cloth")
  expect tiles(tab).size == 5 and text_of(tab, "#tiles-left") == "1 tile to place"

  for _ in 0..2 { tap_square(tab, "G3") }
  tab.tap("Turn")
  expect advice(tab)
    == "Mango stall at G3, turned west: no more customers. It saves 5 bananas tonight. "
      + "Tap again to place it."
}

test "a click on the held tile puts it down, but a double click picks one up, to be dragged" {
  set_time_limit(120s)
  tab = open_game()
  tab.click("Tile 3: tree")
  wait(1s)
  tab.click("Tile 3: tree")
  click_square(tab, "B6")
  expect not has_tree(tab, "B6") and text_of(tab, "#tiles-left") == "3 tiles to place"

  tab.double_click("Tile 3: tree")
  expect held_tile(tab) == "Tree"
  tab.pointer_down()
  hover_over(tab, "F6")
  tab.pointer_up()
  expect has_tree(tab, "F6") and text_of(tab, "#tiles-left") == "2 tiles to place"
}

test "a double click on the held tile counts once, and no key puts it down but Escape" {
  tab = open_game()
  tab.click("Tile 3: tree")
  wait(1s)
  tab.double_click("Tile 3: tree")
  expect held_tile(tab) == ""

  // The keys come after a press on the held tile that was dragged off, and so never clicked.
  tab.press("3")
  tab.pointer_down()
  hover_over(tab, "E4")
  tab.pointer_up()
  for key in ["enter", "space", "3"] {
    tab.press_in("Tile 3: tree", key)
    expect held_tile(tab) == "Tree"
  }

  tab.press("escape")
  expect held_tile(tab) == ""
}

test "a tile that's picked up by touch is described, and starts over no square" {
  set_time_limit(120s)
  tab = open_on_a_phone()
  tab.tap("Tile 3: tree")
  for _ in 0..2 { tap_square(tab, "B6") }
  tab.tap("Tile 5: lantern string")
  expect advice(tab)
    == "Lantern string. It lights the squares around it. Lit stalls sell, and a lit monkey shows."
  expect tab.count(css("#advice.refused")) == 0

  tap_square(tab, "C2")
  tab.tap("Tile 2: shade cloth")
  tap_square(tab, "C2")
  expect advice(tab) == "Shade cloth at C2: no more customers. Tap again to place it."
  expect text_of(tab, "#tiles-left") == "2 tiles to place"
}

test "a tile starts as the last tile faced, even on another day, and whatever piece was turned" {
  set_time_limit(120s)
  tab = open_game()
  tab.click("Tile 1: lime stall")
  for key in ["r", "escape"] { tab.press(key) }
  click_square(tab, "G3")
  for key in ["r", "r", "escape"] { tab.press(key) }
  end_turn(tab, "Open the market")
  end_turn(tab, "Let him try")
  place(tab, "Tile 1: melon stall", "H2")
  expect stands_at(tab, "H2", "melon stall, facing west")
  expect stands_at(tab, "G3", "mango stall, facing south")
}

test "the key for a tile that has been placed leaves a held tile or piece in the hand" {
  tab = open_game()
  place(tab, "Tile 3: tree", "B6")
  tab.click("Tile 2: shade cloth")
  tab.press("3")
  expect held_tile(tab) == "Shade cloth"
  tab.press("escape")
  click_square(tab, "C5")
  tab.press("3")
  hover_over(tab, "F6")
  expect advice(tab) == "Tree from C5 to F6: +2 customers a day. It breaks his road to the bananas!"
}

test "a tile that's held when the turn ends is put down" {
  tab = open_game()
  tab.click("Tile 2: shade cloth")
  end_turn(tab, "Open the market")
  click_square(tab, "A1")
  expect tiles(tab).size == 5
}

// Standing pieces.

test "a second click puts a piece back, and so does a drag that comes home" {
  tab = open_game()
  for _ in 0..2 { click_square(tab, "C5") }
  expect advice(tab).starts_with("C5: tree.")
  tab.pointer_down()
  hover_over(tab, "F6")
  expect advice(tab).starts_with("Tree from C5 to F6:")
  hover_over(tab, "C5")
  tab.pointer_up()
  expect advice(tab).starts_with("C5: tree.") and tab.is_disabled("Undo")
}

test "a drag picks up only the piece that it began on, and says why if it can't" {
  tab = open_game()
  drag_between(tab, "A1", "C5")
  expect advice(tab).starts_with("C5: tree.")
  drag_between(tab, "E4", "C5")
  expect advice(tab) == "The banana stand can't be moved."
  hover_over(tab, "A1")
  expect advice(tab) == "A1: full sun."

  // One that's dropped on a taken square stays in the hand.
  drag_between(tab, "C5", "D5")
  hover_over(tab, "F6")
  expect advice(tab).starts_with("Tree from C5 to F6:")
}

test "a double click picks up or places just once, and a right click picks up nothing" {
  tab = open_game()
  tab.click("Tile 3: tree")
  hover_over(tab, "H2")
  tab.double_click(css("#market"))
  expect advice(tab).starts_with("H2: tree.")
  hover_over(tab, "G3")
  tab.right_click(css("#market"))
  expect advice(tab).starts_with("G3: mango stall, facing south.")
  hover_over(tab, "G3")
  tab.double_click(css("#market"))
  expect advice(tab).starts_with("You've picked up the mango stall at G3.")
  hover_over(tab, "G3")
  tab.right_click(css("#market"))
  expect advice(tab).starts_with("Mango stall at G3, turned west:")
}

test "one tap describes a piece and a second picks it up, or says why not" {
  set_time_limit(120s)
  tab = open_on_a_phone()
  tap_square(tab, "C5")
  expect advice(tab) == "C5: tree. Nobody would see a monkey up there. Tap again to pick it up."
  tap_square(tab, "C5")
  expect advice(tab).starts_with("You've picked up the tree at C5.")
  tap_square(tab, "F6")
  expect advice(tab).ends_with("It breaks his road to the bananas! Tap again to place it.")
  tap_square(tab, "F6")
  expect has_tree(tab, "F6") and not has_tree(tab, "C5")

  // The tap that placed it doesn't count toward picking it up.
  tap_square(tab, "F6")
  expect advice(tab) == "F6: tree. Nobody would see a monkey up there."
  tap_square(tab, "F6")
  expect advice(tab) == "You've already moved a piece today."
  tap_square(tab, "A1")
  expect advice(tab) == "A1: full sun."
}

test "a finger turns a stall where it stands, or puts it back" {
  tab = open_on_a_phone()
  for _ in 0..3 { tap_square(tab, "G3") }
  expect advice(tab).starts_with("G3: mango stall, facing south.") and tab.is_disabled("Undo")
  for _ in 0..2 { tap_square(tab, "G3") }
  tab.tap("Turn")
  tap_square(tab, "G3")
  expect advice(tab).starts_with("G3: mango stall, facing west.")
}

test "a held Enter picks a piece up once, and doesn't pick up the one that it has just placed" {
  tab = open_game()
  tab.click("Tile 3: tree")
  tab.focus(css("#market"))
  for (square, holds) in [("A1", false), ("C5", true)] {
    hover_over(tab, square)
    tab.key_down("enter")
    tab.key_repeat("enter")
    tab.key_up("enter")
    expect is_holding(tab) == holds
  }
}

test "a stall starts with the facing that it had, and leaves the tiles' facing alone" {
  tab = open_game()
  resume(tab, History { number: 2 })
  enter_on(tab, "F3")
  expect advice(tab).starts_with("You've picked up the melon stall at F3.")
  for _ in 0..2 { tab.click("Turn") }
  hover_over(tab, "F3")
  expect advice(tab).starts_with("Melon stall at F3, turned west:")
  place(tab, "Tile 1: lychee stall", "C3")
  expect advice(tab).starts_with("C3: lychee stall, facing south.")
}

test "a tapped tile takes the place of a piece that's being tried, and is put down in its turn" {
  tab = open_on_a_phone()
  for square in ["C5", "C5", "B6"] { tap_square(tab, square) }
  tab.tap("Tile 3: tree")
  expect advice(tab)
    == "Tree. It shades the four squares beside it, and hides a monkey unless it's lit."
  tab.tap("Tile 3: tree")
  tap_square(tab, "B6")
  expect advice(tab) == "B6: full sun." and text_of(tab, "#tiles-left") == "3 tiles to place"
}

test "a tile, Undo or Escape puts a piece down, but a held tile outlasts Undo" {
  set_time_limit(120s)
  tab = open_game()
  place(tab, "Tile 3: tree", "A1")
  place(tab, "Tile 4: tree", "B1")
  for key in ["escape", "u"] {
    enter_on(tab, "C5")
    expect is_holding(tab)
    tab.press(key)
    expect not is_holding(tab)
  }

  enter_on(tab, "C5")
  tab.click("Undo")
  expect tiles(tab).size == 5 and not is_holding(tab)

  place(tab, "Tile 3: tree", "A1")
  enter_on(tab, "C5")
  tab.click("Tile 2: shade cloth")
  tab.click("Undo")
  hover_over(tab, "I1")
  expect advice(tab) == "Shade cloth at I1: no more customers."
}

test "with nothing to take back, Undo's button is disabled, but its key puts a piece down" {
  tab = open_game()
  end_turn(tab, "Open the market")
  click_square(tab, "G3")
  expect is_holding(tab) and tab.is_disabled("Undo")
  tab.press("u")
  expect not is_holding(tab) and text_of(tab, "#tiles-left") == "1 tile to place"
}

test "opening the market puts a piece down, and none comes up while the customers are served" {
  tab = open_game()
  enter_on(tab, "C5")
  tab.click("Open the market")
  expect not is_holding(tab)
  enter_on(tab, "C5")
  expect advice(tab) == "Pieces can't be moved while customers are being served."
  tab.click("Skip")
  end_turn(tab, "Let him try")
  expect not is_holding(tab)
}

test "ending the evening puts a piece down, even on a quiet night that has no show" {
  tab = open_game()
  resume(tab, History { number: each(1, 3), actions: [:open_market] })
  enter_on(tab, "E5")
  expect is_holding(tab)
  tab.press("n")
  expect not is_holding(tab)
}

// Pieces that won't come up.

test "the banana stand can't be picked up, and nor can anything after three tiles" {
  tab = open_game()
  enter_on(tab, "E4")
  expect advice(tab) == "The banana stand can't be moved." and not is_holding(tab)
  place(tab, "Tile 2: shade cloth", "A1")
  place(tab, "Tile 3: tree", "B1")
  place(tab, "Tile 4: tree", "C1")
  enter_on(tab, "C5")
  expect advice(tab) == "Moving a piece takes a placement, and you've used all three this morning."
  expect not is_holding(tab)
}

test "the evening's tile leaves no placement for a move" {
  tab = open_game()
  end_turn(tab, "Open the market")
  place(tab, "Tile 3: tree", "H2")
  enter_on(tab, "G3")
  expect advice(tab) == "Moving a piece takes a placement, and you've used this evening's."
  expect not is_holding(tab)
}

test "a piece under his chalk can't be picked up, unless it's a stall, which can only be turned" {
  set_time_limit(120s)
  tab = open_game()

  // His route in market 2 is by F1, G2 and the melon stall at F3.
  resume(tab, History { number: 2, actions: [:open_market] })
  enter_on(tab, "F1")
  expect advice(tab) == "His chalk lands on that piece, so it can't be moved tonight."
  expect not is_holding(tab)

  enter_on(tab, "F3")
  expect advice(tab)
    == "You've picked up the melon stall at F3. "
      + "His chalk lands on it, so just turn it, or put it back at no cost."
  click_square(tab, "C3")
  expect advice(tab)
    == "Not here: his chalk lands on the melon stall, so it can only be turned tonight."
  expect tab.count(css("#advice.refused")) == 1 and tab.is_disabled("Undo")
  for _ in 0..2 { tab.press("r") }
  click_square(tab, "F3")
  expect advice(tab).starts_with("F3: melon stall, facing west.")
  expect text_of(tab, "#route") == "From the north roofs → F1 → G2 → F3 → E4"
}

test "nothing comes up during the raid or once the week is over, whether or not the move has gone" {
  set_time_limit(120s)
  tab = open_game()
  morning: List<Action> = if each(false, true) { [:move(at(6, 0), at(5, 0), :south)] } else { [] }
  resume(tab, History { actions: idle_days(6) + morning + [:open_market] })
  tab.click("Let him try")
  enter_on(tab, "H6")
  expect advice(tab) == "Pieces can't be moved during the raid." and not is_holding(tab)
  tab.click("Skip")
  tab.press("escape")
  enter_on(tab, "H6")
  expect advice(tab) == "The week is over, so nothing more can be moved." and not is_holding(tab)
}

// Anything at all, for a player who has only a finger, or only a mouse.

type Pointer = finger | mouse

fn press(tab: BrowserTab, pointer: Pointer, target: Str) {
  if pointer == :finger { tab.tap(target) } else { tab.click(target) }
}

// A finger takes two taps to do what a click does.
fn choose_square(tab: BrowserTab, pointer: Pointer, square: Str) {
  if pointer == :mouse { return click_square(tab, square) }
  for _ in 0..2 { tap_square(tab, square) }
}

// With anything held, choosing a free square would place it there.
fn expect_nothing_held_or_spent(tab: BrowserTab, pointer: Pointer, week: History) {
  choose_square(tab, pointer, "I1")
  expect held_tile(tab) == "" and advice(tab) == "I1: full sun."
  expect tab.stored(:local, "week") == json.encode(week)
}

test "one pointer alone can put down any tile or piece that it picks up, with nothing spent" {
  set_time_limit(5m)
  pointer = each(Pointer.finger, :mouse)
  tab = if pointer == :finger { open_on_a_phone() } else { open_game() }
  tab.set_frame_rate(1)

  // In market 2's evening, the melon stall is under his chalk.
  week = each(History {}, History { number: 2, actions: [:open_market] })
  resume(tab, week)
  now = week.game()
  for slot in 0..now.hand.size {
    for is_refused_first in [false, true] {
      press(tab, pointer, tile_at(slot))
      if is_refused_first { choose_square(tab, pointer, "E4") }
      expect held_tile(tab) != ""
      press(tab, pointer, tile_at(slot))
      expect_nothing_held_or_spent(tab, pointer, week)
    }
  }

  for spot, piece in now.market.layout.pieces {
    if now.hindrance_at(spot) is not none { continue }
    choose_square(tab, pointer, spot.name())
    expect advice(tab).starts_with("You've picked up")
    choose_square(tab, pointer, "E4")
    if piece is :stall(_, _) {
      for _ in 0..4 { press(tab, pointer, "Turn") }
    }

    choose_square(tab, pointer, spot.name())
    expect_nothing_held_or_spent(tab, pointer, week)
  }
}
