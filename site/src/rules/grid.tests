fn squares_within(stride: Stride) -> Int {
  middle = at(4, 3)
  all_spots().count(spot => spot != middle and middle.is_within(stride, spot))
}

test "a stride of 1, 1½, 2 or 2½ squares adds sides, diagonals, gaps and knight's moves" {
  expect [2, 3, 4, 5].map(stride => squares_within(stride)) == [4, 8, 12, 20]
}

test "there's nothing ahead at the edge of the paving" {
  expect at(0, 0).ahead(:south) == at(0, 1) and at(0, 0).ahead(:east) == at(1, 0)
  expect at(0, 0).ahead(:north) is none and at(0, 0).ahead(:west) is none
  expect at(8, 6).ahead(:south) is none and at(8, 6).ahead(:east) is none
}

expect all_spots().count(spot => spot.is_paved()) == 63
expect [at(0, 0), at(8, 6), at(9, 2)].map(spot => spot.name()) == ["A1", "I7", "the east roofs"]
