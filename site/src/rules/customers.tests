import ./sketches { sketch }

fn shade_in(picture: Str) -> Text {
  unbroken_shade(sketch(picture)).map(spot => spot.name()).sorted().join(" ")
}

test "a second stall of the same fruit adds no variety" {
  expect crowd_for(sketch("v.v.v")).variety == 2
  expect crowd_for(sketch("v.v.>\n\n\n....B")).variety == 6
}

test "shade counts only while it joins the banana counter, side to side" {
  expect shade_in("\n\n\n....B....\n...#.#...") == ""
  expect shade_in("\n\n\n....B....\n...##.#..\n..#......") == "D5 E5"
}

test "a cloth on a tree's corner joins two sides of its shade" {
  expect shade_in("\n\n\n....B....\n.....T...\n.........") == "E5"
  expect shade_in("\n\n\n....B....\n.....T...\n....#....") == "E5 E6 F6"
}

test "a ring of shade counts each square once" {
  expect crowd_for(sketch("\n\n\n....B....\n....##...\n....##...")).shade == 4
}

test "a lit stall brings one customer, however many lanterns light it" {
  crowd = crowd_for(sketch("v*v.v\n*....\n...*.\n....B\n....#"))
  expect crowd == Crowd { variety: 4, shade: 1, lanterns: 3 } and crowd.total() == 8
}
