import ./busy_week { busy_saturday }
import ./game { Slot }
import ./grid { Facing, Spot, at }
import ./layout { Layout, Piece }
import ./walled_in { walled_in_evening }
import ./week { opening }

test "undo takes back tiles, but never the opening of the market" {
  var history = History {}
  expect history.add(:place(1, at(0, 0), :south)) and history.add(:open_market)
  expect history.add(:place(2, at(1, 0), :south))
  history.undo()
  history.undo()
  expect history.actions == [:place(1, at(0, 0), :south), :open_market]
}

test "a refused action isn't recorded" {
  var history = History {}
  expect not history.add(:let_him_try) and history.actions.is_empty()
}

type Step = place(Slot, Spot, Facing) | move(piece: u8, Spot, Facing) | end_turn | undo | reload
type Steps = List<Step> where it.size <= 30

fn try_in_both(action: Action, edit history: History, edit now: Game, edit earlier: List<Game>) {
  before = copy now
  now.play(action) catch _ {
    expect not history.add(action)
    return
  }

  expect history.add(action)
  earlier.push(before)
}

test "a history comes back to the game that was played, through undo and reloads" (
  number: MarketNumber,
  steps: Steps,
) {
  // The model keeps whole games: the one now, and one from before each of this turn's placements.
  var history = History { number }, now = Game(number), earlier = List<Game>()
  for step in steps {
    match step {
      :place(slot, spot, facing) =>
        try_in_both(:place(slot, spot, facing), edit history, edit now, edit earlier)
      :move(piece, to, facing) => {
        standing = now.market.layout.pieces.keys()
        action = Action.move(standing[piece % standing.size], to, facing)
        try_in_both(action, edit history, edit now, edit earlier)
      }
      :end_turn => {
        action: Action = if now.phase == :morning { :open_market } else { :let_him_try }
        expect history.add(action) == (now.phase != :over)
        if now.phase != :over { now.play(action) }
        earlier.clear()
      }
      :undo => {
        history.undo()
        if earlier.pop() is some(before) { now = before }
      }
      :reload => history = json.decode<History>(json.encode(history))
    }

    expect history.can_undo() == not earlier.is_empty()
  }

  expect history.game() == now
}

// Players have saves like this in their browsers, so it has to go on meaning the same week.
test "a week that was saved by the first version is read back" {
  actions = `[{"place":[0,{"column":1,"row":1},"west"]},"open_market","let_him_try","open_market"]`
  game = json.decode<History>(`{"number":1,"moves":` + actions + "}").game()
  expect game.market.layout.pieces.get(at(1, 1)) == some(:stall(:lime, :west))
  expect game.day == :tuesday and game.phase is :evening(_)
}

test "a move is read back from a save" {
  actions = `[{"shift":[{"column":6,"row":2},{"column":6,"row":3},"north"]}]`
  game = json.decode<History>(`{"number":1,"moves":` + actions + "}").game()
  expect game.market.layout.pieces.get(at(6, 3)) == some(:stall(:mango, :north))
  expect not game.market.layout.pieces.has(at(6, 2)) and game.has_moved
}

fn named(layout: Layout) -> List<(Text, Piece)> {
  layout.pieces.map((spot, piece) => (spot.name(), piece))
}

// The market's opening pieces, less those that have moved, and then what was built, in order.
fn expect_layout(game: Game, built: List<(Text, Piece)>, moved: List<Text> = []) {
  unmoved = named(opening(game.number).layout).filter(((square, _)) => not moved.has(square))
  expect named(game.market.layout) == unmoved + built
}

// These figures come from the version that had no spare tiles.
test "a saved week with two unanswerable nights opens with the same layout and bananas" {
  wednesday = walled_in_evening([1, 3, 4])
  later: List<Action> = [
    :let_him_try,
    :place(1, at(0, 0), :south), :place(2, at(2, 0), :south), :place(3, at(5, 0), :south),
    :open_market, :let_him_try,
    :open_market, :place(1, at(6, 0), :south), :let_him_try,
  ]
  game = History { ..wednesday, actions: wednesday.actions + later }.game()
  built: List<(Text, Piece)> = [
    ("D7", :stall(:coconut, :east)), ("F7", :tree), ("F6", :tree),
    ("F5", :stall(:melon, :west)), ("D5", :tree),
    ("B1", :cloth), ("D1", :lanterns), ("E1", :cloth),
    ("A1", :cloth), ("C1", :cloth), ("F1", :tree),
    ("G1", :cloth),
  ]
  expect_layout(game, built)
  expect (game.bananas.sold, game.bananas.stolen, game.bananas.on_display) == (66, 60, 174)
}

// These figures come from the version in which no piece could be moved.
test "a busy week that was saved before moves opens with the same layout and bananas" {
  game = json.decode<History>(json.encode(busy_saturday())).game()
  built: List<(Text, Piece)> = [
    ("F6", :tree), ("D7", :tree), ("G1", :stall(:lychee, :east)),
    ("H2", :stall(:plum, :north)), ("C5", :cloth), ("B4", :cloth),
    ("A4", :tree), ("F2", :stall(:coconut, :west)), ("I6", :cloth),
    ("H3", :stall(:lime, :south)), ("G4", :cloth), ("C3", :cloth),
    ("D4", :tree), ("A1", :stall(:mango, :south)), ("C1", :cloth),
  ]
  expect_layout(game, built)
  expect (game.bananas.sold, game.bananas.stolen, game.bananas.on_display) == (176, 70, 54)
}

// These figures come from the version in which pieces moved only in the morning.
test "a week that was saved with morning moves opens with the same layout and bananas" {
  actions: List<Action> = [
    :move(at(6, 2), at(6, 2), :west), :open_market, :place(0, at(1, 1), :south), :let_him_try,
    :move(at(2, 4), at(5, 5), :south), :open_market, :let_him_try,
    :place(1, at(5, 4), :south), :move(at(1, 3), at(5, 2), :south), :open_market, :let_him_try,
  ]
  game = json.decode<History>(json.encode(History { actions })).game()
  built: List<(Text, Piece)> = [
    ("G3", :stall(:mango, :west)), ("B2", :stall(:lime, :south)), ("F6", :tree),
    ("F5", :cloth), ("F3", :lanterns),
  ]
  expect_layout(game, built, moved: ["G3", "C5", "B4"])
  expect (game.bananas.sold, game.bananas.stolen, game.bananas.on_display) == (28, 10, 262)
}
