import ./sketches { sketch }

fn names_where(is_wanted: fn(Spot) -> Bool) -> Text {
  all_spots().filter(spot => spot.is_paved() and is_wanted(spot)).map(it => it.name()).join(" ")
}

fn view_of(layout: Layout, stall: Spot) -> Text { names_where(it => layout.is_in_view(stall, it)) }

test "a stallholder sees a wedge two squares deep, whichever way they face" {
  facing = Facing.all.map(side => view_of(Layout {}.plus(at(4, 3), :stall(:lime, side)), at(4, 3)))
  expect facing == [
    "D5 E5 F5 C6 D6 E6 F6 G6",
    "C2 C3 D3 C4 D4 C5 D5 C6",
    "C2 D2 E2 F2 G2 D3 E3 F3",
    "G2 F3 G3 F4 G4 F5 G5 G6",
  ]
}

test "lit squares are seen from up to four squares ahead, and never from behind" {
  layout = sketch("*.>...*..")
  expect view_of(layout, at(2, 0)) == "D1 E1 F1 G1 D2 E2 F2 G2 E3"
}

test "a lit wedge keeps widening to its far corners, and is never five squares deep" {
  layout = sketch("....v....\n\n\n.*..*..*.\n\n.*..*..*.")
  expect view_of(layout, at(4, 0))
    == "D2 E2 F2 C3 D3 E3 F3 G3 B4 C4 D4 E4 F4 G4 H4 A5 B5 C5 D5 E5 F5 G5 H5 I5"
}

test "a cloth shades its own square, and a tree the four beside it" {
  layout = sketch("#........\n....T....")
  expect names_where(spot => layout.is_shaded(spot)) == "A1 E1 D2 F2 E3"
}

test "shoppers walk under cloths and lanterns, but round stalls and trees" {
  layout = sketch("#*Tv")
  expect names_where(spot => not layout.is_walkway(spot)) == "C1 D1"
}
