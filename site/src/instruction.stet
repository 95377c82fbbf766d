// The instruction above the hand, which says what the player can do in this turn.
import ./rules/answers { cloths_and_trees_save_nothing, could_save_with, saves_somewhere }
import ./rules/customers { crowd_for }
import ./rules/game { Action, Game, Scheme }
import ./session

pub view Instruction() {
  <p id="instruction">
    match session.show?.act {
      some(:trade(_)) => "{announcement(session.game)}"
      some(:raid(_)) => "Here he comes…"
      none => "{instruction(session.game, session.last_action)}"
    }
  </p>
}

fn announcement(now: Game) -> Text {
  crowd = crowd_for(now.market.layout).total()
  "The gate is open, and {crowd.with_noun("customer wants", "customers want")} a banana."
}

fn instruction(now: Game, last_action: Action?) -> Text {
  or_move = if now.has_moved { "" } else { " You may move a piece instead." }
  match (now.phase, now.tiles_left > 0) {
    (:morning, true) if now.has_moved =>
      "Pick a tile, then a square. Keep a good one back to answer the monkey tonight."
    (:morning, true) =>
      "Pick a tile, or a piece to move, then a square. Keep a good tile back to answer the monkey."
    (:morning, false) => "That's the morning's work done. Open up, and see who comes."
    (:evening(scheme), true) => "{about_evenings_tile(now, scheme)}{or_move}"
    (:evening(:route(_)), false) => "Your answer is in place. Now see how he gets on."
    (:evening(:dead_end(_)), false) if last_action is some(:move(_, _, _)) =>
      "Your move is made, and tonight is still safe."
    (:evening(:dead_end(_)), false) => "Your tile is in place, and tonight is still safe."
    (:over, _) => "The market has shut for the week."
  }
}

fn about_evenings_tile(now: Game, scheme: Scheme) -> Text {
  if now.got_spare {
    prospect = if scheme is :route(_) { about_answer(now) } else { "He can't find a way tonight." }
    return "No tile of yours would fit, so here's a spare lantern string. {prospect}"
  }

  match scheme {
    :route(_) => "He'll keep to the chalk. {about_answer(now)}"
    :dead_end(_) => "He can't find a way, so tonight is safe. The evening's tile is yours to spend."
  }
}

// What the player could do about a route that's in chalk.
fn about_answer(now: Game) -> Str {
  spec stall_helps = any tile in now.hand {
    tile is some(piece) and piece is :stall(_, _) and saves_somewhere(now, piece)
  }

  spec lanterns_help = now.hand.has(some(:lanterns)) and saves_somewhere(now, :lanterns)
  spec any_tile_helps = any tile in now.hand { tile is some(piece) and saves_somewhere(now, piece) }
  spec is_safe = now.raid()?.stolen == some(0)

  // A kind of tile is named just when one in the hand can save bananas tonight.
  claim result.contains("stall") == stall_helps
  claim result.contains("lantern") == lanterns_help
  claim (result == "As things stand, he'll leave with nothing.") == is_safe

  // Nobody is told to give up while any tile at all, a cloth or a tree included, would help.
  claim (result == "None of your tiles can trouble him tonight.") == not (any_tile_helps or is_safe)

  proof cloths_and_trees_save_nothing(now, :cloth)
  proof cloths_and_trees_save_nothing(now, :tree)
  if now.raid()?.stolen == some(0) { return "As things stand, he'll leave with nothing." }
  can_watch = now.hand.any(
    tile => tile is some(piece) and piece is :stall(_, _) and could_save_with(now, piece)
  )
  can_light = now.hand.has(some(:lanterns)) and could_save_with(now, :lanterns)
  match (can_watch, can_light) {
    (true, true) => "Face a stall at his route, or light it with lanterns."
    (true, false) => "Face a stall at his route."
    (false, true) => "Light his route with lanterns."
    (false, false) => "None of your tiles can trouble him tonight."
  }
}
