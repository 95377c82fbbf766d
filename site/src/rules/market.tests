import ./grid { at }

fn market_with_trees(spots: [Spot]) -> Market {
  var market = Market()
  for spot in spots {
    market.place(spot, :tree) catch _ { panic("{spot.name()} was refused") }
  }

  market
}

test "nothing solid may stand on a counter or in the gate, but a cloth may hang there" {
  var market = Market()
  expect market.place(at(4, 4), :tree) fails Refusal.cuts_off(banana_stand)
  expect market.place(gate, :stall(:plum, :north)) fails Refusal.cuts_off(banana_stand)
  market.place(at(4, 4), :cloth)
  market.place(gate, :lanterns)
  expect market.layout.pieces.size == 3
}

test "a square takes one piece, and the roofs take none" {
  var market = Market()
  expect market.place(banana_stand, :cloth) fails Refusal.occupied
  expect market.place(at(-1, 2), :cloth) fails Refusal.occupied
}

test "a stall can't face a wall, the street or a tree" {
  var market = market_with_trees([at(1, 1)])
  expect market.place(at(0, 0), :stall(:plum, :west)) fails Refusal.cuts_off(at(0, 0))
  expect market.place(at(0, 6), :stall(:plum, :south)) fails Refusal.cuts_off(at(0, 6))
  expect market.place(at(1, 0), :stall(:plum, :south)) fails Refusal.cuts_off(at(1, 0))
}

test "shoppers take the long way round, and can't squeeze between corners" {
  var market = market_with_trees([at(4, 5), at(3, 6)])
  expect market.walks[banana_stand].map(it => it.name()) == ["E7", "F7", "F6", "F5", "E5"]
  expect market.place(at(5, 6), :tree) fails Refusal.cuts_off(banana_stand)
}

test "a corner with no stall in it may be closed off" {
  expect market_with_trees([at(0, 1), at(1, 0)]).layout.pieces.size == 3
}
