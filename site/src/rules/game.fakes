// What the tests share for setting up a game that no play would lead to. A .fakes file may write
// its module's fields, and only tests can import from it.
import ./bananas { crop }
import ./grid { at }

// A generated Int would seldom be a place in the hand.
pub type Slot = Int where 0 <= it < 5

// An evening with just these trees and the banana stand, which is sparser than any opening.
pub fn evening_among(trees: [Spot], day: Day, hand: [Piece?]) -> Game {
  var market = Market()
  for spot in trees { market.place(spot, :tree) }
  var game = Game { ..Game(1), day, market, hand }
  game.play(:open_market)
  game
}

// Trees on both sides of the way from the gate to the bananas, which leave no room for a stall.
pub const avenue: List<Spot> = [at(3, 4), at(3, 5), at(3, 6), at(5, 4), at(5, 5), at(5, 6)]

pub fn with_bananas_left(game: Game, on_display: Count) -> Game {
  var bananas = Bananas()
  _ = bananas.sell(crop - on_display)
  Game { ..game, bananas }
}
