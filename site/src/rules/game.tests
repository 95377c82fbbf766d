import ./grid { all_spots, at }
import ./layout { banana_stand }
import ./market { Refusal }
import ./walled_in { walled_in_evening }

// Market 1 opens like this, and Monday's hand is a stall, a cloth, two trees and lanterns.
//
//       ABCDEFGHI
//     1 ......T..
//     2 .........
//     3 T.....v..
//     4 .*..B....
//     5 ..T##....
//     6 .......T.
//     7 .........
fn played(actions: [Action], number: MarketNumber = 1) -> Game {
  var game = Game(number)
  for action in actions {
    game.play(action) catch _ { panic("an action was refused") }
  }

  game
}

fn counts(game: Game) -> (Int, Int, Int) {
  (game.bananas.sold, game.bananas.stolen, game.bananas.on_display)
}

test "two fruits and two squares of shade sell six, and one witness saves five of his ten" {
  expect counts(played([:open_market])) == (6, 0, 294)
  game = played([:open_market, :let_him_try])
  expect counts(game) == (6, 5, 289) and game.day == :tuesday and game.tiles_left == 3
}

test "he keeps to the chalk, so a stall that faces it catches him out" {
  game = played([:open_market, :place(0, at(1, 1), :south)])
  expect game.phase == played([:open_market]).phase
  expect game.raid()?.witnesses == [banana_stand, at(1, 1)] and game.raid()?.stolen == 0
}

test "a morning has three tiles, an evening has one, and no tile is played twice" {
  var game = played([:place(1, at(0, 0), :south)])
  expect game.play(:place(1, at(1, 0), :south)) fails Mistake.no_such_tile
  expect game.play(:place(5, at(1, 0), :south)) fails Mistake.no_such_tile
  game.play(:place(2, at(1, 0), :south))
  game.play(:place(3, at(2, 0), :south))
  expect game.play(:place(4, at(3, 0), :south)) fails Mistake.out_of_turn
  game.play(:open_market)
  game.play(:place(4, at(3, 0), :south))
  expect game.play(:place(0, at(4, 0), :south)) fails Mistake.out_of_turn
}

test "tiles that weren't placed in the morning don't add to the evening's one" {
  expect played([:open_market]).tiles_left == 1
}

test "every evening has its answer, Sunday's too, and the scheme is tried just once" {
  var game = Game(1)
  for column in 0..7 {
    game.play(:open_market)
    game.play(:place(1, at(column, 6), :south))
    expect game.market.layout.pieces.get(at(column, 6)) == some(:cloth)
    game.play(:let_him_try)
    expect game.play(:let_him_try) fails Mistake.out_of_turn
  }

  expect game.phase == :over and game.day == :sunday
}

test "a player who walls the shoppers in can place no stall, but can play on" {
  var game = walled_in_evening([1, 3, 4]).game()
  expect game.tiles_left == 1 and game.raid() is not none
  for slot in [0, 2] {
    for spot in all_spots() {
      for facing in Facing.all {
        expect game.play(:place(slot, spot, facing)) fails Refusal.occupied | Refusal.cuts_off(_)
      }
    }
  }

  game.play(:let_him_try)
  expect game.day == :thursday
}

test "when no tile fits, spare lanterns take the first empty place, and can answer him" {
  var game = walled_in_evening([1, 3, 4]).game()
  expect game.hand
    == [some(:stall(:mango, :south)), some(:lanterns), some(:stall(:plum, :south)), none, none]
  expect game.raid()?.stolen == 15
  game.play(:place(1, at(5, 3), :south))
  expect game.raid()?.witnesses == [at(2, 5), at(3, 6)] and game.tiles_left == 0
  game.play(:let_him_try)
  expect counts(game) == (42, 10, 248)
}

test "any tile that fits, however useless, means that there's no spare" {
  game = walled_in_evening([1, 3]).game()
  expect game.hand
    == [some(:stall(:mango, :south)), none, some(:stall(:plum, :south)), none, some(:cloth)]
  expect not game.got_spare
}

test "a spare isn't carried to the next day, whether or not it's placed" {
  var game = walled_in_evening([1, 3, 4]).game()
  expect game.got_spare
  if each(false, true) { game.play(:place(1, at(5, 3), :south)) }
  game.play(:let_him_try)
  expect game.hand == deal(3, :thursday).map(piece => some(piece)) and not game.got_spare
}

test "a quiet night has a spare too, but not if a stall fits on one square in one facing" {
  hand: List<Piece?> = [none, none, some(:stall(:plum, :south)), none, some(:stall(:lime, :south))]
  closed = evening_among(avenue, :monday, hand)
  expect closed.phase is :evening(:dead_end(_)) and closed.got_spare
  expect closed.hand[0] == some(:lanterns) and closed.hand[1..] == hand[1..]

  // A stall can stand in the gap at F7, if it faces west.
  expect evening_among(avenue[..5], :monday, hand).hand == hand
}

test "a refused tile stays in the hand" {
  var game = Game(1)
  expect game.play(:place(2, at(4, 6), :south)) fails Refusal.cuts_off(banana_stand)
  expect game.hand[2] == some(:tree) and game.tiles_left == 3
}

test "the market can't open twice in a day, and he can't raid before it has" {
  var game = Game(1)
  expect game.play(:let_him_try) fails Mistake.out_of_turn
  game.play(:open_market)
  expect game.play(:open_market) fails Mistake.out_of_turn
}

test "with no route he takes nothing, even if the evening's tile opens one" {
  game = played([:open_market, :place(1, at(5, 3), :south), :let_him_try], number: 3)
  expect plan(game.market.layout, Day.monday.reach) is not none
  expect game.bananas.stolen == 0 and game.diary[0].raid is none
}

test "the chalk for a dead end keeps to the day's reach" {
  // The stand is three squares from the cloth at E1, and further from everything else.
  var market = Market()
  market.place(at(4, 0), :cloth)
  for day in Day.all {
    var game = Game { ..Game(1), day, market: copy market }
    game.play(:open_market)
    :evening(:dead_end(way)) = game.phase else panic("he found a route on {day.title}")
    expect way.size == 2 and way[0].row == -1 and way[1] == at(4, 0)
  }
}

test "the last banana ends the week early, whether it's sold or stolen" {
  var sold_out = with_bananas_left(Game(1), 6)
  sold_out.play(:open_market)
  expect sold_out.phase == :over and counts(sold_out) == (300, 0, 0)

  // There are only three left to grab, and with Saturday's reach he gets to them unseen.
  var robbed = with_bananas_left(Game { ..Game(1), day: :saturday }, 9)
  robbed.play(:open_market)
  robbed.play(:let_him_try)
  expect robbed.phase == :over and counts(robbed) == (297, 3, 0)
}

const tree_to_f6 = Action.move(at(2, 4), at(5, 5), :south)

test "a move uses a placement and no tile, and leaves the old square empty" {
  game = played([tree_to_f6])
  expect game.market.layout == Game(1).market.layout.minus(at(2, 4)).plus(at(5, 5), :tree)
  expect game.tiles_left == 2 and game.hand == Game(1).hand
}

test "there's one move a day, in a turn that has a placement left, and never of the stand" {
  cloth = Action.move(at(3, 4), at(0, 0), :south)
  var game = played([tree_to_f6])
  expect game.play(cloth) fails Hindrance.has_moved
  game.play(:open_market)
  expect game.play(cloth) fails Hindrance.has_moved
  game.play(:place(2, at(7, 1), :south))
  expect game.play(cloth) fails Hindrance.has_moved
  game = played([:open_market, :place(2, at(7, 1), :south)])
  expect game.play(cloth) fails Hindrance.has_answered
  game = played([1, 2, 3].map(slot => Action.place(slot, at(slot, 0), :south)))
  expect game.play(cloth) fails Hindrance.no_placements

  game = played([tree_to_f6, :open_market, :let_him_try])
  expect game.play(:move(banana_stand, banana_stand, :north)) fails Hindrance.banana_stand
  expect game.play(:move(at(2, 4), at(0, 0), :south)) fails Hindrance.no_piece
  expect game.play(cloth) succeeds
}

test "a stall may turn where it stands, but leaving a piece as it was isn't a move" {
  var game = Game(1)
  expect game.play(:move(at(6, 2), at(6, 2), :south)) fails Mistake.no_change
  expect game.play(:move(at(2, 4), at(2, 4), :west)) fails Mistake.no_change
  game.play(:move(at(6, 2), at(6, 2), :west))
  expect game.market.layout.pieces.get(at(6, 2)) == some(:stall(:mango, :west))
}

test "a move is judged as a tile is, with the old square empty" {
  var game = Game(1)
  expect game.play(:move(at(7, 5), at(6, 3), :south)) fails Refusal.cuts_off(at(6, 2))
  expect game.play(:move(at(7, 5), at(3, 4), :south)) fails Refusal.occupied
  expect game.play(:move(at(7, 5), at(9, 5), :south)) fails Refusal.occupied
  expect game.play(:move(at(6, 2), at(6, 1), :north)) fails Refusal.cuts_off(at(6, 1))
  expect game == Game(1)
  expect game.play(:move(at(6, 2), at(6, 3), :north)) succeeds
}

test "with the cloth gone from the banana counter, no shade is joined to it" {
  expect counts(played([:move(at(4, 4), at(0, 0), :south), :open_market])) == (4, 0, 296)
}

test "with a move on each of three mornings, he's shut out even on Sunday" {
  var game = Game(3)
  for (from, to) in [(at(3, 1), at(0, 0)), (at(6, 3), at(8, 0)), (at(2, 5), at(0, 6))] {
    for action in [Action.move(from, to, :east), :open_market, :let_him_try] { game.play(action) }
  }

  for i in 0..7 {
    game.play(if i % 2 == 0 { :open_market } else { :let_him_try })
  }

  expect game.day == :sunday and game.phase is :evening(:dead_end(_))
}

const mango_west = Action.move(at(6, 2), at(6, 2), :west)

test "a move that's saved for the evening is its one answer, and he doesn't plan again" {
  var game = played([:open_market, mango_west])
  expect game.phase == played([:open_market]).phase and game.hand == Game(1).hand
  expect game.play(:place(1, at(0, 0), :south)) fails Mistake.out_of_turn
  expect game.play(:move(at(7, 5), at(5, 5), :south)) fails Hindrance.has_moved
  game.play(:let_him_try)
  expect counts(game) == (6, 0, 294) and game.tiles_left == 3
  expect game.play(:move(at(6, 2), at(6, 2), :south)) succeeds
}

test "three tiles in the morning leave the move for the evening, but not the banana stand's" {
  var game = played([1, 2, 3].map(slot => Action.place(slot, at(slot, 0), :south)) + [:open_market])
  expect game.play(:move(banana_stand, banana_stand, :west)) fails Hindrance.banana_stand
  expect game.play(mango_west) succeeds
}

test "a move can answer in place of a spare, which is dealt all the same" {
  var game = walled_in_evening([1, 3, 4]).game()
  game.play(:move(at(3, 0), at(5, 3), :south))
  expect game.hand[1] == some(:lanterns) and game.raid()?.witnesses == [at(2, 5), at(3, 6)]
  expect game.play(:place(1, at(0, 0), :south)) fails Mistake.out_of_turn
}

test "just the pieces that his chalk lands on have to stay, even if it stops short" {
  for (number, expected) in [(1, "A3 B4 C5 D5"), (2, "F1 G2 F3"), (3, "I6 H5 G4")] {
    evening = played([:open_market], number: number)
    staying = evening.market.layout.pieces.keys().filter(from => {
      var game = copy evening
      game.play(:move(from, at(0, 6), :north)) catch problem {
        return problem is Hindrance(:under_chalk)
      }

      false
    })

    expect staying.map(spot => spot.name()).join(" ") == expected
  }
}

test "a stall that his chalk lands on can still be turned" {
  game = played([:open_market, :move(at(5, 2), at(5, 2), :west)], number: 2)
  expect game.raid()?.route.has(at(5, 2)) == true and game.tiles_left == 0
}

test "however a week is played, it ends, and the diary adds up" (
  number: MarketNumber,
  attempts: List<(Slot, Spot, Facing)>,
) {
  var game = Game(number), left = attempts.reversed()
  for _ in 0..14 {
    for _ in 0..4 {
      (slot, spot, facing) = left.pop() else break
      _ = game.play(:place(slot, spot, facing)) catch _ {}
    }

    if game.phase == :over { break }
    game.play(if game.phase == :morning { :open_market } else { :let_him_try })
  }

  expect game.phase == :over
  expect game.diary.sum(entry => entry.sold) == game.bananas.sold
  expect game.diary.sum(entry => entry.raid?.stolen else 0) == game.bananas.stolen
}

test "in every market he has a road by Wednesday" (number: MarketNumber) {
  expect plan(opening(number).layout, Day.wednesday.reach) is not none
}

test "whatever is moved in the evening, he lands only on perches, and steals what was said" (
  number: MarketNumber,
  attempts: List<(u8, Spot, Facing)>,
) {
  var game = Game(number), left = attempts.reversed()
  while game.phase != :over {
    game.play(:open_market)
    :evening(scheme) = copy game.phase else break
    standing = game.market.layout.pieces.keys()
    var moved = 0
    for _ in 0..3 {
      (piece, to, facing) = left.pop() else break
      game.play(:move(standing[piece % standing.size], to, facing)) catch _ { continue }
      moved += 1
    }

    (:route(way) | :dead_end(way)) = scheme
    expect way.all(spot => not spot.is_paved() or game.market.layout.pieces.has(spot))
    expect moved <= 1 and game.market.layout.pieces.size == standing.size
    expect game.phase == :evening(scheme)
    expected = game.bananas.stolen + (game.raid()?.stolen else 0)
    game.play(:let_him_try)
    expect game.bananas.stolen == expected
  }
}
