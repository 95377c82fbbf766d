// A player who tries every placement, and weighs the customers that it brings against tonight's
// raid. It shows that the stars can be earned.
import ./customers { crowd_for }
import ./game { Game, Action, dropped_a_witness }
import ./grid { Facing, all_spots }
import ./history { History }
import ./monkey { plan, witnesses }
import ./rating { stars_for }
import ./week { MarketNumber }

fn feared_loss(now: Game) -> Int {
  if now.phase is :evening(_) { return now.raid()?.stolen else 0 }
  route = plan(now.market.layout, now.day.reach) else return 0
  max(Int(now.day.armful) - dropped_a_witness * witnesses(now.market.layout, route).size, 0)
}

fn worth_after(now: Game, action: Action) -> Int? {
  var after = copy now
  after.play(action) catch _ { return none }
  days_left = 7 - after.diary.size
  days_left * crowd_for(after.market.layout).total() - 2 * feared_loss(after)
}

// The first tile is always a stall, and it's kept back for the evening.
fn best_placement(now: Game, may_move: Bool) -> Action? {
  var choices = List<(Action, Int)>()
  for slot in (if now.phase == :morning { 1 } else { 0 })..now.hand.size {
    sides = if now.hand[slot] is some(:stall(_, _)) { Facing.all.size } else { 1 }
    for spot in all_spots() {
      for facing in Facing.all[..sides] {
        action = Action.place(slot, spot, facing)
        choices.push((action, worth_after(now, action) else continue))
      }
    }
  }

  for from, piece in now.market.layout.pieces {
    if not may_move or now.hindrance_at(from) is not none { continue }
    sides = if piece is :stall(_, _) { Facing.all.size } else { 1 }
    for to in all_spots() {
      for facing in Facing.all[..sides] {
        action = Action.move(from, to, facing)
        choices.push((action, worth_after(now, action) else continue))
      }
    }
  }

  choices.max_by(choice => choice.1)?.0
}

pub fn careful_week(number: MarketNumber, may_move: Bool = false) -> History {
  var now = Game(number), actions = List<Action>()
  while now.phase != :over {
    end_of_turn: Action = if now.phase == :morning { :open_market } else { :let_him_try }
    action = best_placement(now, may_move) else end_of_turn
    now.play(action) catch _ { panic("an action that was tried is refused") }
    actions.push(action)
  }

  History { number, actions }
}

test "care earns at least two stars from each of the openings" {
  set_time_limit(120s)
  for number in 1..=3 {
    expect stars_for(careful_week(number, may_move: true).game().bananas.score()) >= 2
  }
}

test "care scores at least 170 from each of the openings, even with no piece moved" {
  set_time_limit(120s)
  for number in 1..=3 { expect careful_week(number).game().bananas.score() >= 170 }
}
