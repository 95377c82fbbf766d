import test_tabs { BrowserTab, becomes_true, css, role, wait }

import ./player {
  advice, click_square, end_turn, hover_over, idle_days, open_game, place, resume, sit_out_the_week,
  tally, text_of, tiles,
}
import ./rules/busy_week { busy_saturday }
import ./rules/history { History }

with test_tabs

// The banana seller sees him cross D5 until Saturday, when he can jump straight from the tree at
// C5.
test "an idle week's results add up, day by day, and the next market follows" {
  set_time_limit(120s)
  tab = open_game()
  sit_out_the_week(tab)
  expect text_of(tab, "td:nth-child(2)") == "6, 6, 6, 6, 6, 6, 6"
  expect text_of(tab, "td:nth-child(3)") == "1, 1, 1, 1, 1, 0, 0"
  expect text_of(tab, "td:nth-child(4)") == "5, 10, 10, 15, 15, 25, 25"
  expect tab.is_visible("You scored -63") and tab.is_visible(role(:img, "0 of 3 stars"))
  expect text_of(tab, "#sum")
    == "42 sold, less 105 stolen, with 153 still on display. Your best at market 1 is -63."

  tab.press("escape")
  expect tab.count(css("dialog")) == 0 and tab.is_disabled("Tile 2: shade cloth")
  tab.click("See the results")
  wait(1s)
  tab.click("Next market")
  expect tab.count(css("dialog")) == 0 and tally(tab) == "0 sold, 300 on display, 0 stolen"
  tab.click("Market 2")
  tab.type("Market number", "1")
  expect tab.is_visible("Your best there is -63.")
}

test "a raid that empties the stand ends the week early, and the results have just its days" {
  set_time_limit(120s)
  tab = open_game()
  resume(tab, busy_saturday())
  end_turn(tab, "Open the market")
  expect text_of(tab, "#odds") == "Seen by 0, so he'd steal 4"
  tab.click("Tile 1: melon stall")
  for _ in 0..3 { tab.press("r") }
  hover_over(tab, "C2")
  expect advice(tab) == "Melon stall at C2: −3 customers a day. It saves 4 bananas tonight."
  tab.press("escape")
  end_turn(tab, "Let him try")
  expect tally(tab) == "226 sold, 0 on display, 74 stolen" and tab.count(css("tbody tr")) == 6
  expect tab.is_visible("You scored 152") and tab.is_visible(role(:img, "1 of 3 stars"))
}

test "market 9999 is the last, and market 1 follows it" {
  tab = open_game()
  resume(tab, History { number: 9999, actions: idle_days(7) })
  wait(1s)
  tab.click("Next market")
  expect text_of(tab, "#when") == "Monday morning"
  tab.click("Market 1")
  tab.type("Market number", "10000")
  expect tab.is_disabled("Start")
  tab.type("Market number", "9999")
  expect tab.is_enabled("Start")
}

test "a worse week doesn't replace the best score" {
  set_time_limit(120s)
  tab = open_game()
  tab.store(:local, "best", `{"by_market":[[1,120]]}`)
  sit_out_the_week(tab)
  expect text_of(tab, "#sum").ends_with("Your best at market 1 is 120.")
}

test "choosing a market warns first, refuses a bad number, and empties the hand" {
  tab = open_game()
  warning = "This gives up the week that you're playing."
  tab.click("Market 1")
  expect not tab.is_visible(warning)
  tab.click("Cancel")
  place(tab, "Tile 3: tree", "H2")
  tab.click("Tile 2: shade cloth")
  tab.click("Market 1")
  expect tab.is_visible(warning)
  tab.type("Market number", "0")
  expect tab.is_disabled("Start")
  tab.type("Market number", "3")
  tab.click("Start")
  click_square(tab, "B1")
  expect tiles(tab) == ["Coconut stall", "Shade cloth", "Tree", "Tree", "Lantern string"]

  end_turn(tab, "Open the market")
  expect text_of(tab, ".news") == "Nothing within his reach joins up with the bananas."
  tab.click("Call it a night")
  expect text_of(tab, "#last-night") == "There was no raid on Monday."
}

fn begin_the_last_raid(tab: BrowserTab) {
  tab.set_frame_rate(1)
  resume(tab, History { actions: idle_days(6) + [:open_market] })
  tab.click("Let him try")
}

fn wait_for_the_week_to_end(tab: BrowserTab) {
  expect becomes_true(10s, () => tab.count(css(".skip")) == 0)
}

test "on a phone, a tap on Skip that comes just too late doesn't throw the results away" {
  tab = open_game()
  tab.resize(390, 844)
  begin_the_last_raid(tab)
  skip = tab.bounding_box("Skip")
  wait_for_the_week_to_end(tab)
  sheet = tab.bounding_box(css("dialog"))
  tab.finger_down(css("dialog"), skip.x + 80.0 - sheet.x, skip.y + 16.0 - sheet.y)
  tab.finger_up()
  expect tab.is_visible("You scored -63")
}

test "a market's number that's typed as the week ends is the one that starts" {
  tab = open_game()
  begin_the_last_raid(tab)
  tab.click("Market 1")
  tab.type("Market number", "77")
  wait_for_the_week_to_end(tab)
  tab.press("enter")
  expect tab.is_visible("Market 77")
}

test "no key, and no click on any of their buttons, loses the results just as they come up" {
  set_time_limit(120s)
  tab = open_game()
  begin_the_last_raid(tab)
  tab.focus("Skip")
  wait_for_the_week_to_end(tab)
  sheet = tab.bounding_box(css("dialog"))
  for button in tab.bounding_boxes(css("dialog button")) {
    tab.point_at(css("dialog"), button.x + 9.0 - sheet.x, button.y + 9.0 - sheet.y)
    tab.pointer_down()
    tab.pointer_up()
    expect tab.is_visible("You scored -63")
  }

  // Someone who's hurrying the raid along by key may go on for longer.
  tab.reload()
  wait(2s)
  for key in ["enter", "space", "n", "s"] {
    tab.press(key)
    expect tab.is_visible("You scored -63")
  }
}

test "the results wait for whichever dialog is open as the week ends" {
  tab = open_game()
  begin_the_last_raid(tab)
  tab.click(each("Market 1", "How to play"))
  opened = tab.name_of(css("dialog"))
  wait_for_the_week_to_end(tab)
  expect tab.name_of(css("dialog")) == opened
  tab.press("escape")
  tab.click("See the results")
  expect tab.is_visible("You scored -63")
}
