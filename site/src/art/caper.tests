import ../rules/game { Game }
import ../rules/grid { at }

fn monday_caper() -> Caper {
  var monday = Game(1)
  monday.play(:open_market) catch _ { panic("the market wouldn't open") }
  caper_of(monday.market.layout, monday.raid() else panic("he has no route"))
}

test "he lands on each perch in the chalk, and gets home with just what the rules say he stole" {
  caper = monday_caper()
  for i, perch in caper.raid.route {
    expect (caper.pose(F64(i) * seconds_a_jump).place - overhead(perch)).length() < 0.01
  }

  expect caper.pose(1.0).carrying == 0 and caper.pose(caper.leaves()).carrying == 10
  home = caper.pose(caper.length())
  expect home.place == overhead(caper.raid.route[0]) and home.carrying == 5
  expect caper.caption(caper.length()) == "He got away with 5!"
}

// How many shout at him, and how many bananas he gets home with.
fn outcome(game: Game) -> (Int, Int) {
  caper = caper_of(game.market.layout, game.raid() else panic("he has no route"))
  (caper.sightings.size, caper.pose(caper.length()).carrying)
}

test "each witness makes him drop five, until he has none left to drop" {
  // Each answer is a stall along the street, which adds a witness. He grabs 10, 15 and 15.
  var game = Game(1), nights = List<((Int, Int), (Int, Int))>()
  for column in 1..=3 {
    game.play(:open_market)
    unanswered = outcome(game)
    game.play(:place(0, at(column, 6), :north))
    nights.push((unanswered, outcome(game)))
    game.play(:let_him_try)
  }

  expect nights == [((1, 5), (2, 0)), ((2, 5), (3, 0)), ((3, 0), (4, 0))]
}
