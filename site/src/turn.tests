import json
import test_tabs { BrowserTab, css, wait }

import ./player {
  advice, click_square, end_turn, hover_over, open_game, place, reach, resume, tally, text_of,
  tiles,
}
import ./rules/game { Action }
import ./rules/history { History }

with test_tabs

const quiet_night = History { number: 3, actions: [:open_market] }

test "a whole day: the bananas are sold, the scheme is shown, and the raid is counted" {
  tab = open_game()
  expect tally(tab) == "0 sold, 300 on display, 0 stolen"
  end_turn(tab, "Open the market")
  expect text_of(tab, "#when") == "Monday evening"
  expect text_of(tab, "#tiles-left") == "1 tile to place"
  expect tally(tab) == "6 sold, 294 on display, 0 stolen"
  expect text_of(tab, "#route") == "From the west roofs → A3 → B4 → C5 → D5 → E4"
  expect text_of(tab, "#odds") == "Seen by 1, so he'd steal 5"

  end_turn(tab, "Let him try")
  expect tally(tab) == "6 sold, 289 on display, 5 stolen" and text_of(tab, "#score") == "1"
  expect (tab.count(css(".bunch .sold")), tab.count(css(".bunch .stolen"))) == (6, 5)
  expect text_of(tab, "#last-night") == "On Monday he was seen by 1, and stole 5."
  expect text_of(tab, "[aria-current]") == "Tue" and tiles(tab)[0] == "Melon stall"
  expect tab.is_disabled("Undo")
}

test "one tile answers the scheme, and does what its preview said" {
  tab = open_game()
  end_turn(tab, "Open the market")
  tab.click("Tile 1: lime stall")
  hover_over(tab, "B2")
  expect advice(tab) == "Lime stall at B2: +2 customers a day. It saves 5 bananas tonight."
  expect text_of(tab, "#odds") == "Seen by 1 → 2, so he'd steal 5 → 0"
  click_square(tab, "B2")
  expect tab.is_disabled("Tile 2: shade cloth")
  end_turn(tab, "Let him try")
  expect tally(tab) == "6 sold, 294 on display, 0 stolen"
}

fn press_twice(tab: BrowserTab, way: Str) {
  button = css(".turn .primary")
  match way {
    "click" => tab.double_click(button)
    "tap" => for _ in 0..2 { tab.tap(button) }
    else => for _ in 0..2 { tab.press_in(button, way) }
  }
}

test "however the button is pressed twice, on any kind of turn, just one turn ends" {
  set_time_limit(120s)
  tab = open_game()
  tab.set_frame_rate(1)

  // A week, the action that ends its turn, whether that has a show, and the turn that follows.
  turns: List<(History, Action, Bool, Text)> = [
    (History {}, :open_market, true, "Monday evening, 1 tile to place"),
    (History { actions: [:open_market] }, :let_him_try, true, "Tuesday morning, 3 tiles to place"),
    (quiet_night, :let_him_try, false, "Tuesday morning, 3 tiles to place"),
  ]
  for (week, action, has_show, next_turn) in turns {
    for way in ["click", "tap", "enter", "space", "n"] {
      resume(tab, week)
      press_twice(tab, way)
      expect tab.stored(:local, "week")
        == json.encode(History { ..week, actions: week.actions + [action] })
      expect tab.is_visible("Skip") == has_show
      if has_show { tab.click("Skip") }
      expect text_of(tab, "#when, #tiles-left") == next_turn
    }
  }

  // The next morning is still there to be played.
  wait(1s)
  tab.click("Open the market")
  expect tab.is_visible("Skip")
}

test "a click on Skip that comes just too late doesn't send the monkey in" {
  tab = open_game()
  tab.set_frame_rate(1)
  tab.click("Open the market")
  (skip, row) = (tab.bounding_box("Skip"), tab.bounding_box(css(".turn .buttons")))
  wait(5s)
  tab.point_at(css(".turn .buttons"), skip.x - row.x + skip.width - 4.0, skip.height / 2.0)
  tab.pointer_down()
  tab.pointer_up()
  expect text_of(tab, "#tiles-left") == "1 tile to place" and not tab.is_visible("Skip")
}

test "a show ends by itself, and until then nothing can be placed or taken back" {
  tab = open_game()
  tab.set_frame_rate(1)
  tab.click("Tile 2: shade cloth")
  click_square(tab, "F5")
  tab.click("Open the market")
  wait(4s)
  expect text_of(tab, "#instruction") == "The gate is open, and 7 customers want a banana."
  tab.press("u")
  expect tiles(tab).size == 4 and tab.is_disabled("Tile 3: tree")
  wait(1s)
  expect tally(tab) == "7 sold, 293 on display, 0 stolen" and not tab.is_disabled("Tile 3: tree")
  tab.click("Let him try")
  wait(6s)
  expect text_of(tab, "#when") == "Monday evening"
  wait(1s)
  expect text_of(tab, "#when") == "Tuesday morning"
}

// Each day's reach, armful and dots on the slate, and what he gets away with. The cloths along the
// street change none of it: the banana seller sees him until Saturday, and then nobody does.
const days: List<(Text, Text, Int, Int)> = [
  ("Monday", "1½ squares, 10 bananas", 8, 5),
  ("Tuesday", "1½ squares, 15 bananas", 8, 10),
  ("Wednesday", "2 squares, 15 bananas", 12, 10),
  ("Thursday", "2 squares, 20 bananas", 12, 15),
  ("Friday", "2 squares, 20 bananas", 12, 15),
  ("Saturday", "2½ squares, 25 bananas", 20, 25),
  ("Sunday", "2½ squares, 25 bananas", 20, 25),
]

test "every evening of the week states his reach, shows his scheme and takes just one answer" {
  set_time_limit(120s)
  tab = open_game()
  tab.set_frame_rate(1)
  var sold = 0, stolen = 0
  for i, (day, habits, dots, haul) in days {
    expect reach(tab) == (habits, dots)
    end_turn(tab, "Open the market")
    sold += 6
    expect text_of(tab, "#when") == "{day} evening" and reach(tab) == (habits, dots)
    expect text_of(tab, "#odds").ends_with("so he'd steal {haul}")
    expect tally(tab) == "{sold} sold, {300 - sold - stolen} on display, {stolen} stolen"

    place(tab, "Tile 2: shade cloth", "{"ABCDEFG"[i..i + 1]}7")
    expect tiles(tab).size == 4 and tab.count(css("button.tile:disabled")) == 4
    end_turn(tab, "Let him try")
    stolen += haul
    expect (tab.count(css(".bunch .sold")), tab.count(css(".bunch .stolen"))) == (sold, stolen)
    expect tally(tab) == "{sold} sold, {300 - sold - stolen} on display, {stolen} stolen"
  }
}

test "a night with no route has its one tile too, and a road that it opens isn't used" {
  tab = open_game()
  resume(tab, quiet_night)
  place(tab, "Tile 2: shade cloth", "F5")
  expect tiles(tab).size == 4 and tab.count(css("button.tile:disabled")) == 4
  tab.click("Call it a night")
  expect tally(tab) == "5 sold, 295 on display, 0 stolen"
}
