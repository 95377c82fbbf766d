import test_tabs

import ./player { advice, click_square, hover_over, idle_days, open_game, place, resume, text_of }
import ./rules/game { avenue, evening_among }
import ./rules/grid { at }
import ./rules/history { History }
import ./rules/walled_in { walled_in_evening }
import ./rules/week { MarketNumber }

with test_tabs

fn instruction_after(week: History) -> Text {
  replay = week.replay()
  instruction(replay.game, replay.last_action)
}

test "on every kind of turn, the instruction changes when the last tile has been placed" {
  var week = History { number: each(1, 3) }
  if each(false, true) { expect week.add(:open_market) }
  invitation = instruction_after(week)
  for slot in reverse 1..=week.game().tiles_left {
    expect instruction_after(week) == invitation
    expect week.add(:place(slot, at(slot, 0), :south))
  }

  expect instruction_after(week) != invitation
}

test "the instruction mentions moving just while a piece can still be moved" {
  move = Action.move(at(2, 4), at(5, 5), :south)
  three_tiles: List<Action> = [1, 2, 3].map(slot => Action.place(slot, at(slot, 0), :south))
  turns: List<(List<Action>, Bool)> = [
    ([], true),
    (three_tiles[..2], true),
    (three_tiles, false),
    ([move], false),
    ([:open_market], true),
    (three_tiles + [:open_market], true),
    ([move, :open_market], false),
    ([:open_market, three_tiles[0]], false),
    ([:open_market, :move(at(7, 5), at(5, 5), :south)], false),
    ([move, :open_market, :let_him_try], true),
  ]
  for (actions, may_move) in turns {
    expect instruction_after(History { actions }).contains("move") == may_move
  }
}

fn evening_after(actions: List<Action>, number: MarketNumber = 1) -> History {
  History { number, actions: actions + [:open_market] }
}

test "the evening's instruction suggests only what would save bananas tonight" {
  set_time_limit(120s)
  (stall, lanterns) = (Action.place(0, at(7, 1), :south), Action.place(4, at(8, 0), :south))
  both_stalls: List<Action> = [:place(0, at(1, 6), :north), :place(2, at(2, 6), :east)]
  (watch, light) = ("Face a stall at his route.", "Light his route with lanterns.")
  no_answer = "None of your tiles can trouble him tonight."
  evenings: List<(History, Text)> = [
    // Monday's lanterns can't help, whether or not they're still in the hand.
    (evening_after([]), watch),
    (evening_after([lanterns]), watch),
    (evening_after([stall]), no_answer),
    (evening_after([:place(0, at(8, 6), :west)]), no_answer),
    (evening_after([stall, lanterns]), no_answer),
    (
      evening_after([:move(at(6, 2), at(6, 2), :west)]),
      "As things stand, he'll leave with nothing.",
    ),

    // By Saturday he goes by an unlit tree, where no one tile can show him.
    (evening_after(idle_days(5), number: 3), no_answer),

    // Each of these hands has two stalls that fit nowhere.
    (walled_in_evening([1, 4]), light),
    (walled_in_evening([1, 3]), no_answer),

    // Either would help on this Wednesday, unless it has been spent.
    (
      evening_after(idle_days(2), number: 3),
      "Face a stall at his route, or light it with lanterns.",
    ),
    (evening_after(idle_days(2) + [:place(3, at(0, 0), :south)], number: 3), watch),
    (evening_after(idle_days(2) + both_stalls, number: 3), light),
  ]
  tab = open_game()
  for (week, answer) in evenings {
    resume(tab, week)
    or_move = if week.game().has_moved { "" } else { " You may move a piece instead." }
    expect text_of(tab, "#instruction") == "He'll keep to the chalk. {answer}{or_move}"
  }

  tab.click("Tile 4: lantern string")
  hover_over(tab, "F4")
  expect advice(tab).ends_with("It saves 10 bananas tonight.")
}

test "a spare is explained, and suggested if it can help" {
  tab = open_game()
  resume(tab, walled_in_evening([1, 3, 4]))
  expect text_of(tab, "#instruction")
    == "No tile of yours would fit, so here's a spare lantern string. "
      + "Light his route with lanterns. You may move a piece instead."
}

test "a spare that can't help isn't suggested" {
  // He comes by the tree at E2, which is behind the only stallholder.
  evening = evening_among(avenue + [at(4, 1)], :wednesday, [some(:stall(:plum, :south)), none])
  expect instruction(evening, :open_market)
    == "No tile of yours would fit, so here's a spare lantern string. "
      + "None of your tiles can trouble him tonight. You may move a piece instead."
}

test "a quiet night's instruction explains a spare too" {
  evening = evening_among(avenue, :monday, [some(:stall(:plum, :south)), none])
  expect instruction(evening, :open_market)
    == "No tile of yours would fit, so here's a spare lantern string. He can't find a way tonight."
      + " You may move a piece instead."
}

test "a quiet night's instruction offers the move, and doesn't call a move a tile" {
  (move, tile) = (Action.move(at(3, 1), at(0, 0), :south), Action.place(1, at(8, 0), :south))
  safe = "He can't find a way, so tonight is safe. The evening's tile is yours to spend."
  turns: List<(List<Action>, Text)> = [
    ([:open_market], "{safe} You may move a piece instead."),
    ([move, :open_market], safe),
    ([:open_market, move], "Your move is made, and tonight is still safe."),
    ([move, :open_market, tile], "Your tile is in place, and tonight is still safe."),

    // A damaged save can end in an action that's passed over.
    ([:open_market, move, tile], "Your move is made, and tonight is still safe."),
    ([move, :open_market, tile, move], "Your tile is in place, and tonight is still safe."),
    (
      [:open_market, move, :let_him_try, :open_market, tile],
      "Your tile is in place, and tonight is still safe.",
    ),
  ]
  for (actions, expected) in turns {
    expect instruction_after(History { number: 3, actions }) == expected
  }
}

test "a quiet night's instruction tells a move from a tile, after a reload or an undo" {
  tab = open_game()
  resume(tab, History { number: 3, actions: [:open_market] })
  for square in ["D2", "A1"] { click_square(tab, square) }
  tab.reload()
  expect text_of(tab, "#instruction") == "Your move is made, and tonight is still safe."
  tab.click("Undo")
  place(tab, "Tile 2: shade cloth", "A1")
  expect text_of(tab, "#instruction") == "Your tile is in place, and tonight is still safe."
}
