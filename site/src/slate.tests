import test_tabs { css }

import ./player { end_turn, forecast, hover_over, idle_days, open_game, place, resume, text_of }
import ./rules/history { History }

with test_tabs

test "the slate forecasts the raid all morning, by what's placed and not by what's held" {
  tab = open_game()
  expect forecast(tab) == "Tonight he'd be seen by 1, and steal 5."
  expect tab.count(css("#route")) == 0
  tab.click("Tile 2: shade cloth")
  hover_over(tab, "D4")
  expect forecast(tab) == "Tonight he'd be seen by 1, and steal 5."
  place(tab, "Tile 2: shade cloth", "D4")
  place(tab, "Tile 3: tree", "A1")
  place(tab, "Tile 4: tree", "B1")
  expect forecast(tab) == "Tonight he'd be seen by 0, and steal 10."

  end_turn(tab, "Open the market")
  expect forecast(tab) == "" and text_of(tab, "#odds") == "Seen by 0, so he'd steal 10"
}

test "the forecast goes by the day's reach, and there's none when the week is over" {
  tab = open_game()
  for (days, expected) in [
    (1, "Tonight he has no road."),
    (2, "Tonight he'd be seen by 0, and steal 15."),
    (7, ""),
  ] {
    resume(tab, History { number: 3, moves: idle_days(days) })
    expect forecast(tab) == expected
  }
}
