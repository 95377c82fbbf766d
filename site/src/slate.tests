import test_tabs { css, role }

import ./player {
  advice, click_square, end_turn, forecast, hover_over, idle_days, open_game, place, reach, resume,
  tally, text_of,
}
import ./rules/busy_week { busy_saturday }
import ./rules/history { History }

with test_tabs

test "the slate forecasts the raid all morning, by what's placed and not by what's held" {
  tab = open_game()
  expect forecast(tab) == "Tonight he'd be seen by 1, and steal 5."
  expect tab.count(css("#route")) == 0
  tab.click("Tile 2: shade cloth")
  hover_over(tab, "D4")
  expect forecast(tab) == "Tonight he'd be seen by 1, and steal 5."
  click_square(tab, "D4")
  place(tab, "Tile 3: tree", "A1")
  place(tab, "Tile 4: tree", "B1")
  expect forecast(tab) == "Tonight he'd be seen by 0, and steal 10."

  end_turn(tab, "Open the market")
  expect forecast(tab) == "" and text_of(tab, "#odds") == "Seen by 0, so he'd steal 10"
}

test "the forecast goes by the day's reach, and there's none when the week is over" {
  tab = open_game()
  for (days, expected) in [
    (1, "Tonight he has no road."),
    (2, "Tonight he'd be seen by 0, and steal 15."),
    (7, ""),
  ] {
    resume(tab, History { number: 3, actions: idle_days(days) })
    expect forecast(tab) == expected
  }
}

test "as the stand runs low, each new customer leaves him less, until there's no raid" {
  set_time_limit(120s)
  tab = open_game()
  resume(tab, busy_saturday())
  expect tally(tab) == "176 sold, 54 on display, 70 stolen"
  expect text_of(tab, ".customers h2 .figure") == "50"
  expect forecast(tab) == "Tonight he'd be seen by 0, and steal 4."
  tab.click("Tile 5: tree")
  hover_over(tab, "D2")
  expect advice(tab) == "Tree at D2: +3 customers a day. He'd steal 3 less tonight."
  click_square(tab, "D2")
  tab.click("Tile 2: shade cloth")
  hover_over(tab, "G7")
  expect advice(tab) == "Shade cloth at G7: +1 customer a day. He'd steal 1 less tonight."
  click_square(tab, "G7")
  expect forecast(tab) == "You'll sell out today, so there'll be no raid."

  end_turn(tab, "Open the market")
  expect tally(tab) == "230 sold, 0 on display, 70 stolen"
  expect tab.is_visible("You scored 160") and tab.is_visible(role(:img, "1 of 3 stars"))
  expect text_of(tab, ".stars span") == "120, 200, 250"
}

test "his reach is stated, and grows on Wednesday" {
  tab = open_game()
  expect reach(tab) == ("1½ squares, 10 bananas", 8)
  expect text_of(tab, "#coming-reach") == "From Wednesday he'll jump 2 squares."
  for _ in 0..2 {
    end_turn(tab, "Open the market")
    end_turn(tab, "Let him try")
  }

  expect reach(tab) == ("2 squares, 15 bananas", 12)
  expect text_of(tab, "#coming-reach") == "From Saturday he'll jump 2½ squares."
}

test "once the tile of a quiet night has opened a road, the page stops saying that there's none" {
  tab = open_game()
  resume(tab, History { number: 3, actions: [:open_market] })
  place(tab, "Tile 2: shade cloth", "F5")
  expect text_of(tab, ".news") == "There's a road to the bananas now, but he keeps to the chalk."
  expect text_of(tab, "#instruction") == "Your tile is in place, and tonight is still safe."

  tab.click("Undo")
  place(tab, "Tile 2: shade cloth", "A1")
  expect text_of(tab, ".news") == "Nothing within his reach joins up with the bananas."
}
