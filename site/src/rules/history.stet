// A game is kept as its moves. Playing them again is the only way back to it, so neither Undo nor a
// saved game can get round the rules.
import json { Json }

import ./game { Game, Move, is_fair }
import ./week { MarketNumber }

pub data History { number: MarketNumber = 1, moves: List<Move> = [] }
pub History is Json

// A move against the rules, which only a damaged save could hold, is passed over.
pub fn History.game(self) -> Game {
  var replayed = Game(@number)
  for move in @moves {
    replayed.play(move) catch _ { continue }
  }

  replayed
}

// Returns false, and records nothing, if the move is against the rules.
pub fn History.add(edit self, move: Move) -> Bool {
  claim result == is_fair((old self).game(), move)
  claim @number == old @number
  claim @moves == if result { old @moves + [move] } else { old @moves }

  var current = @game()
  current.play(move) catch _ { return false }
  @moves.push(move)
  true
}

// Only a tile or a shift can be taken back. Once the player has seen the scheme or the raid, it
// stands.
pub fn History.can_undo(self) -> Bool { @moves.last() is some(:place(_, _, _) | :shift(_, _, _)) }

pub fn History.undo(edit self) {
  claim @number == old @number
  claim match (old @moves).last() {
    some(:place(slot, spot, facing)) => @moves + [:place(slot, spot, facing)] == old @moves
    some(:shift(from, to, facing)) => @moves + [:shift(from, to, facing)] == old @moves
    else => @moves == old @moves
  }

  if @can_undo() { _ = @moves.pop() }
}
