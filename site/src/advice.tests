import ./player { idle_days }
import ./rules/game { evening_among }
import ./rules/grid { at }
import ./rules/history { History }
import ./rules/preview { preview_of }

fn advice_on(now: Game, slot: Int, spot: Spot) -> Text {
  tried = preview_of(now, slot, spot, :south) else panic("the tile can't be tried")
  about_preview(now, forecast_for(now), tried)
}

test "an answer is credited with just the bananas that it saves" {
  // On Thursday he'd steal 15, and a stall at B2 would see him land on B4.
  thursday = History { moves: idle_days(3) + [:open_market] }.game()
  expect advice_on(thursday, 0, at(1, 1))
    == "Plum stall at B2: +2 customers a day. It saves 5 bananas tonight."
  expect advice_on(thursday, 1, at(8, 0))
    == "Shade cloth at I1: no more customers. It won't trouble him tonight."
}

test "an evening warns of a road that only tomorrow's reach would open, but Sunday's never does" {
  // From the roofs by E2 is two jumps of 2 squares, and by D2 the second is 2½.
  for (spot, expected) in [(at(4, 1), "Tue Wed Thu Fri Sat"), (at(3, 1), "Fri Sat")] {
    warned = Day.all.filter(
      day => advice_on(evening_among([], day, [some(:cloth)]), 0, spot).contains("a road")
    )
    expect warned.map(day => day.title[..3]).join(" ") == expected
  }
}

test "a perch is described with all of the stallholders who watch it" {
  expect about_square(Game(1).market.layout, at(4, 4))
    == "E5: shade cloth. 2 stallholders would see a monkey up there."
}
