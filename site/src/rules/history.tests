import ./grid { at }

test "undo takes back tiles, but never the opening of the market" {
  var history = History {}
  expect history.add(:place(1, at(0, 0), :south)) and history.add(:open_market)
  expect history.add(:place(2, at(1, 0), :south))
  history.undo()
  history.undo()
  expect history.moves == [:place(1, at(0, 0), :south), :open_market]
}

test "a refused move isn't recorded" {
  var history = History {}
  expect not history.add(:let_him_try) and history.moves.is_empty()
}
