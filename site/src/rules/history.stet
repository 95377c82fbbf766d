// A game is kept as its actions. Playing them again is the only way back to it, so neither Undo nor
// a saved game can get round the rules.
import json { Json }

import ./game { Game, Action, is_fair }
import ./week { MarketNumber }

pub data History { number: MarketNumber = 1, actions: List<Action> = [] }

// The saves in players' browsers have an older name for the list.
pub History is Json { actions as "moves" }

// The game that a history comes to, and the action that brought it there.
pub data Replay { game: Game, last_action: Action? = none }

// An action against the rules, which only a damaged save could hold, is passed over.
pub fn History.replay(self) -> Replay {
  // Once an evening's placement is used, the last action is the tile or the move that used it.
  claim if result.game.phase is :evening(_) {
    match result.last_action {
      some(:place(_, _, _)) => result.game.tiles_left == 0
      some(:move(_, _, _)) => result.game.tiles_left == 0 and result.game.has_moved
      else => result.game.tiles_left == 1
    }
  }

  var replayed = Replay { game: Game(@number) }
  for action in @actions {
    replayed.game.play(action) catch _ { continue }
    replayed.last_action = action
  }

  replayed
}

pub fn History.game(self) -> Game { @replay().game }

// Returns false, and records nothing, if the action is against the rules.
pub fn History.add(edit self, action: Action) -> Bool {
  claim result == is_fair((old self).game(), action)
  claim @number == old @number
  claim @actions == if result { old @actions + [action] } else { old @actions }

  var current = @game()
  current.play(action) catch _ { return false }
  @actions.push(action)
  true
}

// Only a tile or a move can be taken back. Once the player has seen the scheme or the raid, it
// stands.
pub fn History.can_undo(self) -> Bool { @actions.last() is some(:place(_, _, _) | :move(_, _, _)) }

pub fn History.undo(edit self) {
  claim @number == old @number
  claim match (old @actions).last() {
    some(:place(slot, spot, facing)) => @actions + [:place(slot, spot, facing)] == old @actions
    some(:move(from, to, facing)) => @actions + [:move(from, to, facing)] == old @actions
    else => @actions == old @actions
  }

  if @can_undo() { _ = @actions.pop() }
}
