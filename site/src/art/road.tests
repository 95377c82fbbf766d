import ../rules/week { opening }

test "market 1's road runs from the west to the bananas, and leaves out what he can't reach" {
  footholds = footholds_in(opening(1).layout, 3)
  expect footholds.map(it => "{it.perch.name()}:{it.watchers}").sorted()
    == ["A3:0", "B4:0", "C5:0", "D5:1", "E4:0", "E5:2", "G1:0"]
}

test "every last jump onto the bananas is shown, and not just the first that was found" {
  prize = footholds_in(opening(1).layout, 5).first_where(it => it.perch == banana_stand)
  expect prize?.from.map(spot => spot.name()).sorted() == ["C5", "D5", "E5", "G3"]
}

test "a perch beside the houses is joined to the nearest roof, and only that one" {
  edge = footholds_in(opening(1).layout, 5).first_where(it => it.perch.name() == "A3")
  expect edge?.from.filter(spot => not spot.is_paved()) == [Spot { column: -1, row: 2 }]
}
