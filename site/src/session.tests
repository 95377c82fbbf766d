import json
import test_tabs { BrowserTab, css, wait }

import ./player {
  advice, click_square, end_turn, has_tree, held_tile, hover_over, idle_days, open_game, place,
  resume, tally, tap_square, text_of, tiles,
}
import ./rules/grid { at }

with test_tabs

test "a reload keeps the week, and can't take back a raid that has begun" {
  tab = open_game()
  place(tab, "Tile 3: tree", "H2")
  end_turn(tab, "Open the market")
  tab.reload()
  expect has_tree(tab, "H2") and text_of(tab, "#when") == "Monday evening"
  tab.click("Let him try")
  tab.reload()
  expect tally(tab) == "6 sold, 289 on display, 5 stolen"
}

// Players have saves like this in their browsers, so none of its names may change.
test "a day is saved as its market's number and its actions" {
  tab = open_game()
  click_square(tab, "G3")
  tab.press("r")
  click_square(tab, "G3")
  place(tab, "Tile 3: tree", "B6")
  end_turn(tab, "Open the market")
  end_turn(tab, "Let him try")
  expect tab.stored(:local, "week")
    == `{"number":1,"moves":[{"shift":[{"column":6,"row":2},{"column":6,"row":2},"west"]},`
      + `{"place":[2,{"column":1,"row":5},"south"]},"open_market","let_him_try"]}`
}

test "two tabs play one week, so a tile that's held in both is placed once" {
  set_time_limit(120s)
  first = open_game()
  second = open_game()
  first.click("Tile 3: tree")
  place(second, "Tile 3: tree", "H2")
  wait(200ms)
  click_square(first, "B1")
  expect tiles(first).size == 4 and has_tree(first, "H2") and not has_tree(first, "B1")
}

test "a held tile that another tab places and takes back isn't placed by one tap" {
  set_time_limit(120s)
  first = open_game()
  second = open_game()
  first.tap("Tile 3: tree")
  place(second, "Tile 3: tree", "H2")
  wait(200ms)
  tap_square(first, "B1")
  second.click("Undo")
  wait(200ms)
  tap_square(first, "B1")
  expect tiles(first).size == 5 and not has_tree(first, "B1")
}

test "two tabs share the day's one move, so a piece that's held in the other is put down" {
  set_time_limit(120s)
  first = open_game()
  second = open_game()
  click_square(first, "H6")
  click_square(second, "C5")
  click_square(second, "F6")
  wait(200ms)
  click_square(first, "B1")
  expect has_tree(first, "F6") and has_tree(first, "H6") and not has_tree(first, "B1")

  second.click("Undo")
  expect has_tree(first, "C5") and advice(first) == "B1: full sun."
}

test "two tabs share the evening's one placement, whether it's a tile or a move" {
  set_time_limit(120s)
  first = open_game()
  end_turn(first, "Open the market")
  second = open_game()
  click_square(first, "H6")
  place(second, "Tile 3: tree", "H2")
  wait(200ms)
  click_square(first, "B1")
  expect advice(first) == "B1: full sun." and tiles(first).size == 4

  first.click("Undo")
  first.click("Tile 3: tree")
  click_square(second, "H6")
  click_square(second, "F6")
  wait(200ms)
  click_square(first, "B1")
  expect advice(first) == "B1: full sun." and tiles(first).size == 5
  expect text_of(first, "#tiles-left") == "0 tiles to place"
}

test "a held piece outlasts another tab's tile, but doesn't turn into one that takes its square" {
  tab = open_game()
  tree = rules.Action.place(2, at(7, 1), :south)
  resume(tab, History { actions: [tree] })
  click_square(tab, "H2")
  hover_over(tab, "B1")
  tab.store(:local, "week", json.encode(History { actions: [tree, :place(1, at(8, 6), :south)] }))
  expect advice(tab) == "Tree from H2 to B1: no more customers."
  tab.store(:local, "week", json.encode(History { actions: [:place(1, at(7, 1), :south)] }))
  expect advice(tab) == "B1: full sun."
}

// A tab that's frozen in the background isn't told what another one saves.
fn save_unheard(tab: BrowserTab, week: History) {
  tab.store(:local, "week", json.encode(week), is_heard: false)
}

test "a tab that's behind catches up, and doesn't let him try a scheme that it never showed" {
  tab = open_game()
  resume(tab, History { actions: [:open_market] })
  save_unheard(tab, History { actions: idle_days(1) + [:open_market] })
  for _ in 0..2 { tab.tap("Let him try") }
  expect text_of(tab, "#when") == "Tuesday evening" and not tab.is_visible("Skip")
  expect tally(tab) == "12 sold, 283 on display, 5 stolen"
  wait(1s)
  end_turn(tab, "Let him try")
  expect tally(tab) == "12 sold, 273 on display, 15 stolen"
}

test "a tab that's behind doesn't place a tile from a hand that it never showed" {
  tab = open_game()
  save_unheard(tab, History { actions: idle_days(1) })
  place(tab, "Tile 3: tree", "H2")
  expect text_of(tab, "#when") == "Tuesday morning" and tiles(tab).size == 5
}

test "a tab that's behind doesn't move a piece in a morning that it never showed" {
  tab = open_game()
  save_unheard(tab, History { actions: idle_days(1) })
  click_square(tab, "C5")
  for _ in 0..2 { click_square(tab, "F6") }
  expect text_of(tab, "#when") == "Tuesday morning" and has_tree(tab, "C5")
  expect text_of(tab, "#tiles-left") == "3 tiles to place"
}

test "a tab that's behind doesn't open the market in a week that another tab began" {
  tab = open_game()
  resume(tab, History { actions: idle_days(2) })
  save_unheard(tab, History { number: 2 })
  tab.click("Open the market")
  expect tab.is_visible("Market 2") and tally(tab) == "0 sold, 300 on display, 0 stolen"
}

test "a tab that's behind doesn't take back a tile that it never showed" {
  tab = open_game()
  place(tab, "Tile 3: tree", "H2")
  save_unheard(tab, History { actions: [:place(2, at(7, 1), :south), :place(3, at(1, 0), :south)] })
  tab.click("Undo")
  expect tiles(tab).size == 3
}

test "a tab that catches up from one evening to the next shows the chalk, and not his road" {
  tab = open_game()
  resume(tab, History { actions: [:open_market] })
  tab.click("Monkey's view")
  save_unheard(tab, History { actions: idle_days(1) + [:open_market] })
  tab.click("Let him try")
  expect tab.attribute("Monkey's view", "aria-pressed") == "false"
}

test "a tree that's held as a tab catches up doesn't turn into the next day's lanterns" {
  tab = open_game()
  save_unheard(tab, History { actions: idle_days(1) })
  place(tab, "Tile 3: tree", "H2")
  click_square(tab, "H2")
  expect tiles(tab).size == 5
}

// Each differs from the first or the second in its day, its time of day, its market or its scheme.
fn some_turns() -> List<History> {
  [
    History {},
    History { actions: [:open_market] },
    History { actions: idle_days(1) },
    History { actions: idle_days(1) + [:open_market] },
    History { number: 4 },
    History { number: 4, actions: [:open_market] },
    History { actions: [:place(2, at(3, 3), :south), :open_market] },
  ]
}

test "wherever another tab takes the week, no tile stays held and no new scheme stays hidden" {
  set_time_limit(120s)
  tab = open_game()
  tab.set_frame_rate(1)
  for from in some_turns()[..2] {
    for to in some_turns().filter(turn => turn != from) {
      tab.store(:local, "week", json.encode(from))
      tab.click("Tile 2: shade cloth")
      if tab.attribute("Monkey's view", "aria-pressed") == "false" { tab.click("Monkey's view") }
      expect held_tile(tab) == "Shade cloth"

      tab.store(:local, "week", json.encode(to))
      expect held_tile(tab) == ""
      expect tab.attribute("Monkey's view", "aria-pressed") == "{to.game().phase == :morning}"
    }
  }
}

test "results that were left open in a tab don't wipe out the week that another tab began" {
  tab = open_game()
  resume(tab, History { actions: idle_days(7) })
  save_unheard(tab, History { number: 2, actions: idle_days(4) })
  wait(1s)
  tab.click("Next market")
  expect text_of(tab, "#when") == "Friday morning" and tab.is_visible("Market 2")
}

test "a tab that's behind warns of the week that it would give up, and then starts a new one" {
  tab = open_game()
  save_unheard(tab, History { number: 2, actions: idle_days(4) })
  tab.click("Market 1")
  tab.click("Start")
  expect text_of(tab, "#when") == "Friday morning"
  expect tab.is_visible("This gives up the week that you're playing.")
  tab.click("Start")
  expect text_of(tab, "#when") == "Monday morning" and tab.is_visible("Market 1")
}

test "a save that can't be read starts a new week, and one that cheats is held to the rules" {
  tab = open_game()
  tab.store(:local, "week", "\{oops")
  tab.reload()
  expect tiles(tab).size == 5

  cheat = History { actions: [:place(2, at(4, 4), :south), :open_market, :open_market] }
  tab.store(:local, "week", json.encode(cheat))
  tab.reload()
  expect tiles(tab).size == 5 and tally(tab) == "6 sold, 294 on display, 0 stolen"
  end_turn(tab, "Let him try")
  expect text_of(tab, "#when") == "Tuesday morning"
}

test "the game goes on when there's no room to save it" {
  tab = open_game()
  tab.set_storage_full(true)
  place(tab, "Tile 3: tree", "H2")
  place(tab, "Tile 4: tree", "B1")
  expect tiles(tab).size == 3
}

test "a new week can be started over a save that can't be read, or with no room to save" {
  tab = open_game()
  tab.store(:local, "week", "\{oops")
  tab.reload()
  for (number, is_full) in [(2, false), (3, true), (4, true)] {
    tab.set_storage_full(is_full)
    tab.click("Market {number - 1}")
    tab.type("Market number", "{number}")
    tab.click("Start")
    expect tab.is_visible("Market {number}")
  }
}
