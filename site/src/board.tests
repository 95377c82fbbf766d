import ./rules/game { Action }
import ./rules/grid { at }
import ./rules/history { History }

// The square whose piece starts to wobble when one frame has `before` and the next has `after`.
fn wobbling(before: List<Action>, after: List<Action>) -> Spot? {
  var frame = Frame {}
  for actions in [before, after] {
    follow_placements(edit frame, History { actions }.game(), 0.0)
  }

  frame.landing?.0
}

test "a piece wobbles when it's placed, moved or turned, and none does for an undo or a new day" {
  (b6, f6, g3) = (at(1, 5), at(5, 5), at(6, 2))
  (tile, move) = (Action.place(2, b6, :south), Action.move(at(2, 4), f6, :south))
  expect wobbling([], [tile]) == b6 and wobbling([move], [move, tile]) == b6
  expect wobbling([tile], [tile, move]) == f6
  expect wobbling([tile], [tile, :move(g3, g3, :west)]) == g3
  expect wobbling([], []) is none and wobbling([tile], []) is none and wobbling([move], []) is none
  expect wobbling([move, :open_market], [move, :open_market, :let_him_try]) is none
}
