// The week that's being played.
import ./rules/game as rules
import ./rules/history { History }

var week = History {}

pub live game = @week.game()
pub live can_undo = @week.can_undo()

// Returns false if the move is against the rules.
pub fn play(move: rules.Move) -> Bool { @week.add(move) }

pub fn undo() { @week.undo() }
