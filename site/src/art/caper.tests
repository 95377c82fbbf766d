import ../rules/game { Game }

fn monday_caper() -> Caper {
  var monday = Game(1)
  monday.play(:open_market) catch _ { panic("the market wouldn't open") }
  caper_of(monday.market.layout, monday.raid() else panic("he has no route"))
}

test "he lands on each perch in the chalk, and gets home with just what the rules say he stole" {
  caper = monday_caper()
  for i, perch in caper.raid.route {
    expect (caper.pose(F64(i) * seconds_a_jump).place - overhead(perch)).length() < 0.01
  }

  expect caper.pose(1.0).carrying == 0 and caper.pose(caper.leaves()).carrying == 10
  home = caper.pose(caper.length())
  expect home.place == overhead(caper.raid.route[0]) and home.carrying == 5
}
