// Tests of the page as a whole. Each part's own tests are beside it.
import test_tabs { BrowserTab, css, role, wait }

import ./player {
  advice, click_square, color_of, end_turn, forecast, hover_over, idle_days, open_game, resume,
  tally, text_of,
}
import ./rules/careful_player { careful_week }
import ./rules/game { Action }
import ./rules/grid { at }
import ./rules/history { History }

with test_tabs

test "the README's first day plays just as it's told there" {
  set_time_limit(120s)
  tab = open_game()
  expect forecast(tab) == "Tonight he'd be seen by 1, and steal 5."
  tab.click("Tile 3: tree")
  hover_over(tab, "F6")
  expect advice(tab) == "Tree at F6: +2 customers a day."
  click_square(tab, "F6")
  end_turn(tab, "Open the market")
  expect text_of(tab, "#route") == "From the west roofs → A3 → B4 → C5 → D5 → E4"
  tab.click("Tile 1: lime stall")
  hover_over(tab, "B2")
  expect advice(tab) == "Lime stall at B2: +2 customers a day. It saves 5 bananas tonight."
  click_square(tab, "B2")
  end_turn(tab, "Let him try")
  expect text_of(tab, "#last-night") == "On Monday he was seen by 2, and left with nothing."
  expect tally(tab) == "8 sold, 292 on display, 0 stolen"
}

test "a full market that sells its last banana ends the week with three stars" {
  set_time_limit(120s)
  tab = open_game()
  week = careful_week(2)
  expect week.actions.last() == some(:open_market)
  resume(tab, History { ..week, actions: week.actions[..week.actions.size - 1] })
  tab.click("Open the market")
  expect text_of(tab, "#instruction") == "The gate is open, and 61 customers want a banana."
  tab.click("Skip")
  expect tally(tab) == "275 sold, 0 on display, 25 stolen"
  expect tab.is_visible("You scored 250") and tab.is_visible(role(:img, "3 of 3 stars"))
  wait(1s)
  tab.click("Play this market again")
  expect tab.is_visible("Market 2") and text_of(tab, "#when") == "Monday morning"
}

test "each morning of a busy week announces the customers that the panel promised" {
  set_time_limit(120s)
  tab = open_game()
  tab.set_frame_rate(1)
  week = careful_week(2)
  for i, action in week.actions {
    if action != :open_market { continue }
    resume(tab, History { ..week, actions: week.actions[..i] })
    promised = text_of(tab, ".customers h2 .figure")
    tab.click("Open the market")
    expect text_of(tab, "#instruction")
      == "The gate is open, and {promised} customers want a banana."
  }
}

fn is_shouting(tab: BrowserTab, square: Str) -> Bool {
  bubble = color_of(tab, square, right: 45.0, down: -40.0)
  (bubble.r, bubble.g, bubble.b) == (255, 255, 255)
}

test "in the raid, only a stallholder who sees him shouts, and not before he's seen" {
  set_time_limit(120s)
  tab = open_game()
  resume(tab, History { actions: [:open_market] })
  tab.click("Let him try")
  wait(1s)
  expect not is_shouting(tab, "E4")
  wait(4s)
  expect is_shouting(tab, "E4") and not is_shouting(tab, "G3")
}

test "the stall that answers him shouts too, and is counted the next morning and in the results" {
  set_time_limit(120s)
  tab = open_game()
  monday: List<Action> = [:open_market, :place(0, at(1, 1), :south)]
  resume(tab, History { actions: monday })
  tab.click("Let him try")
  wait(5s)
  expect is_shouting(tab, "B2") and is_shouting(tab, "E4")
  tab.click("Skip")
  expect text_of(tab, "#last-night") == "On Monday he was seen by 2, and left with nothing."
  tab.click("Open the market")
  expect text_of(tab, "#instruction") == "The gate is open, and 8 customers want a banana."

  resume(tab, History { actions: monday + [:let_him_try] + idle_days(6) })
  expect tab.texts(css("tbody tr"))[0] == "Monday 6 2 0"
}

test "clicking and typing at random breaks nothing, and loses no banana" {
  set_time_limit(120s)
  tab = open_game()
  tab.set_frame_rate(1)
  tab.run_random_steps(60)
  counts = tab.texts(css(".tally li")).map(line => line.cut(' ').0.to_int() else panic("{line}"))
  expect counts.sum() == 300
}
