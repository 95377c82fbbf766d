import test_tabs { css, wait }

import ./player {
  advice, color_of, end_turn, has_tree, hover_over, idle_days, open_game, place, resume, text_of,
  tiles,
}
import ./rules/game { evening_among, with_bananas_left }
import ./rules/grid { Facing, at }
import ./rules/history { History }
import ./rules/preview { preview_of, preview_of_move }

with test_tabs

fn advice_on(now: Game, slot: Int, spot: Spot) -> Text {
  tried = preview_of(now, slot, spot, :south) else panic("the tile can't be tried")
  about_preview(now, forecast_for(now), tried)
}

test "an answer is credited with just the bananas that it saves" {
  // On Thursday he'd steal 15, and a stall at B2 would see him land on B4.
  thursday = History { actions: idle_days(3) + [:open_market] }.game()
  expect advice_on(thursday, 0, at(1, 1))
    == "Plum stall at B2: +2 customers a day. It saves 5 bananas tonight."
  expect advice_on(thursday, 1, at(8, 0))
    == "Shade cloth at I1: no more customers. It won't trouble him tonight."
}

test "an evening warns of a road that only tomorrow's reach would open, but Sunday's never does" {
  // From the roofs by E2 is two jumps of 2 squares, and by D2 the second is 2½.
  for (spot, expected) in [(at(4, 1), "Tue Wed Thu Fri Sat"), (at(3, 1), "Fri Sat")] {
    warned = Day.all.filter(
      day => advice_on(evening_among([], day, [some(:cloth)]), 0, spot).contains("a road")
    )
    expect warned.map(day => day.title[..3]).join(" ") == expected
  }
}

test "a perch is described with all of the stallholders who watch it" {
  expect about_square(Game(1).market.layout, at(4, 4))
    == "E5: shade cloth. 2 stallholders would see a monkey up there."
}

fn advice_on_move(now: Game, from: Spot, to: Spot, facing: Facing = :south) -> Text {
  tried = preview_of_move(now, from, to, facing) else panic("the piece can't be tried")
  about_preview(now, forecast_for(now), tried)
}

test "a move's line says where from and where to, or which way a stall is turned" {
  mango = at(6, 2)
  expect advice_on_move(Game(1), mango, mango, facing: :west)
    == "Mango stall at G3, turned west: no more customers. He'd steal 5 less tonight."
  expect advice_on_move(Game(1), mango, at(6, 3), facing: :north)
    == "Mango stall from G3 to G4: no more customers."
  expect advice_on_move(Game(1), mango, mango)
    == "You've picked up the mango stall at G3. Move it, turn it, or put it back at no cost."
  expect advice_on_move(Game(1), at(3, 4), at(3, 3))
    == "Shade cloth from D5 to D4: +2 customers a day. He'd steal 5 more tonight."
}

test "a stall that's turned to face a tree is refused in the same words as a tile" {
  now = History { actions: [:place(2, at(7, 2), :south)] }.game()
  expect advice_on_move(now, at(6, 2), at(6, 2), facing: :east)
    == "Not here: shoppers couldn't reach the counter. Turn the mango stall, or move it."
}

test "a road that's broken or completed is reported even on a day that sells out" {
  expect advice_on_move(with_bananas_left(Game(1), 6), at(2, 4), at(5, 5))
    == "Tree from C5 to F6: +2 customers a day. It breaks his road to the bananas!"
  expect advice_on(with_bananas_left(Game(3), 5), 1, at(5, 4))
    == "Shade cloth at F5: +7 customers a day. It completes a road to the bananas!"
}

test "selling out isn't mistaken for breaking his road, and no raid counts as nothing stolen" {
  saturday = History { actions: idle_days(5) }.game()
  expect advice_on_move(with_bananas_left(saturday, 8), at(7, 5), at(5, 5))
    == "Tree from H6 to F6: +2 customers a day. He'd steal 2 less tonight."
  expect advice_on_move(with_bananas_left(saturday, 6), at(4, 4), at(8, 0))
    == "Shade cloth from E5 to I1: −2 customers a day. He'd steal 2 more tonight."
}

test "an evening's move ends as a tile's does, and not as a morning's, unless he'd steal more" {
  (mango, far_tree) = (at(6, 2), at(7, 5))
  monday = History { actions: [:open_market] }.game()
  expect advice_on_move(monday, mango, mango, facing: :west)
    == "Mango stall at G3, turned west: no more customers. It saves 5 bananas tonight."

  // In the morning he'd have planned again, and gone by D4 unseen.
  expect advice_on_move(monday, far_tree, at(3, 3))
    == "Tree from H6 to D4: no more customers. It won't trouble him tonight."

  // With a stall at B2 he'd steal nothing, so there's nothing to say until it looks away.
  watched = History { actions: [:place(0, at(1, 1), :south), :open_market] }.game()
  expect advice_on_move(watched, far_tree, at(8, 0)) == "Tree from H6 to I1: no more customers."
  expect advice_on_move(watched, at(1, 1), at(1, 1), facing: :north)
    == "Lime stall at B2, turned north: no more customers. He'd steal 5 more tonight."
}

test "when the stand is nearly empty, a move that looks away costs just what he could take" {
  var evening = with_bananas_left(History { actions: [:place(0, at(1, 1), :south)] }.game(), 16)
  evening.play(:open_market)
  expect advice_on_move(evening, at(1, 1), at(1, 1), facing: :north)
    == "Lime stall at B2, turned north: no more customers. He'd steal 3 more tonight."
}

test "pointing at a square describes it, and at a stall shows what its holder sees" {
  tab = open_game()
  hover_over(tab, "D5")
  expect advice(tab) == "D5: shade cloth. 1 stallholder would see a monkey up there."
  hover_over(tab, "B5")
  expect advice(tab) == "B5: shade, but not joined to the banana counter."
  wait(200ms)
  (seen, unseen) = (color_of(tab, "I5", right: 25.0), color_of(tab, "I4", right: 25.0))
  hover_over(tab, "G3")
  expect advice(tab) == "G3: mango stall, facing south. Nobody would see a monkey up there."
  wait(200ms)
  expect color_of(tab, "I5", right: 25.0).b > seen.b + 20
  expect color_of(tab, "I4", right: 25.0) == unseen
}

test "a refusal names the stall that would be cut off, and marks it" {
  tab = open_game()
  place(tab, "Tile 3: tree", "G4")
  expect advice(tab) == "Not here: it would cut shoppers off from the mango stall at G3."
  wait(200ms)
  sign = color_of(tab, "G3", down: -10.0)
  expect (sign.r, sign.g, sign.b) == (214, 40, 40)
  expect text_of(tab, ".customers h2 .figure") == "6"
  tab.click("Tile 1: lime stall")
  hover_over(tab, "C4")
  expect advice(tab).starts_with("Not here: shoppers couldn't reach the counter.")
}

test "a tile that's held over a taken square is refused, and the line says what's there" {
  set_time_limit(120s)
  tab = open_game()
  resume(tab, History { number: 3 })
  place(tab, "Tile 2: shade cloth", "G4")
  expect advice(tab) == "Not here: there's already a tree at G4."
  expect tab.count(css("#advice.refused")) == 1 and has_tree(tab, "G4") and tiles(tab).size == 5
  hover_over(tab, "C6")
  expect advice(tab) == "Not here: there's already a plum stall at C6."

  tab.press("escape")
  hover_over(tab, "G4")
  expect advice(tab) == "G4: tree. Nobody would see a monkey up there."
  expect tab.count(css("#advice.refused")) == 0
}

test "a morning's tile says what it would do to the forecast, if anything" {
  tab = open_game()
  tab.click("Tile 2: shade cloth")
  hover_over(tab, "D4")
  expect advice(tab) == "Shade cloth at D4: +2 customers a day. He'd steal 5 more tonight."
  tab.click("Tile 1: lime stall")
  hover_over(tab, "H2")
  expect advice(tab) == "Lime stall at H2: +2 customers a day."
  tab.click("Turn")
  hover_over(tab, "F5")
  expect advice(tab) == "Lime stall at F5: +2 customers a day. He'd steal 5 less tonight."
}

test "a tile that completes his road says so, and then he uses it" {
  tab = open_game()
  resume(tab, History { number: 3 })
  tab.click("Tile 2: shade cloth")

  // It joins the counter to F4, G5, H4, H5, H6 and I5, which were in the shade already.
  hover_over(tab, "F5")
  expect advice(tab) == "Shade cloth at F5: +7 customers a day. It completes a road to the bananas!"
  tab.pointer_down()
  tab.pointer_up()
  end_turn(tab, "Open the market")
  expect text_of(tab, "#route") == "From the east roofs → I6 → H5 → G4 → F5 → E4"
}

test "the morning's warning of a new road goes by the day's reach" {
  set_time_limit(120s)
  tab = open_game()

  // By Wednesday he can jump from the tree at G4 to the bananas, so F5 completes nothing.
  for (days, warning) in [(1, " It completes a road to the bananas!"), (2, ""), (5, "")] {
    resume(tab, History { number: 3, actions: idle_days(days) })
    tab.click("Tile 2: shade cloth")
    hover_over(tab, "F5")
    expect advice(tab) == "Shade cloth at F5: +7 customers a day.{warning}"
  }
}

test "the evening's warning goes by tomorrow's reach, since he can't use a new road tonight" {
  set_time_limit(120s)
  tab = open_game()
  for (days, warning) in [(0, " It completes a road to the bananas!"), (1, "")] {
    resume(tab, History { number: 3, actions: idle_days(days) + [:open_market] })
    tab.click("Tile 2: shade cloth")
    hover_over(tab, "F5")
    expect advice(tab) == "Shade cloth at F5: +7 customers a day.{warning}"
    expect text_of(tab, ".news") == "Nothing within his reach joins up with the bananas."
  }
}
