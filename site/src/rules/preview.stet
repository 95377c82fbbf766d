// What would come of placing a tile or moving a piece, found by doing it in a copy of the game.
import ./game {
  Game, Hindrance, Mistake, Action, is_after_placing, is_after_moving, is_after_the_night, is_fair,
  lands_on, may_move,
}
import ./grid { Facing, Spot }
import ./layout { Piece }
import ./market { Refusal, is_reachable }

pub type Outcome =
  | fits(after: Game)
  | cuts_off(stall: Spot)
  | taken(occupant: Piece)
  | under_chalk
  | unchanged

// `from` is where a moved piece stands now, and is none for a tile.
pub data Preview { spot: Spot, piece: Piece, outcome: Outcome, from: Spot? = none }

// It's none if the spot is a roof, or the tile can't be played now.
pub fn preview_of(current: Game, slot: Int, spot: Spot, facing: Facing) -> Preview? {
  claim never panics

  // Any tile that may be played can be tried on any square, so no refusal goes unexplained.
  spec tile = current.hand.get(slot) else none
  claim (result is not none) == (current.tiles_left > 0 and tile is not none and spot.is_paved())
  claim if result is some(tried) {
    tried.piece == tile?.turned_to(facing) and tried.from is none
  }

  // It shows a fit just when the tile would be accepted, and then what placing it would do.
  claim (result?.outcome is some(:fits(_))) == is_fair(current, :place(slot, spot, facing))
  claim if result is some(tried) {
    tried.spot == spot and match tried.outcome {
      :fits(game) => is_after_placing(current, game, slot, spot, facing)
        and game.market.layout.pieces.get(spot) == tried.piece
      :cuts_off(stall) => {
        wanted = current.market.layout.plus(spot, tried.piece)
        wanted.stalls().has(stall)
          and not is_reachable(wanted, stall)
          and not current.market.layout.pieces.has(spot)
      }
      :taken(occupant) => current.market.layout.pieces.get(spot) == occupant
      :under_chalk | :unchanged => false
    }
  }

  piece = (try (try current.hand.get(slot))).turned_to(facing)
  Preview { spot, piece, outcome: try outcome_of(current, :place(slot, spot, facing), spot) }
}

// It's none if the spot is a roof, or the piece can't be moved now.
pub fn preview_of_move(current: Game, from: Spot, spot: Spot, facing: Facing) -> Preview? {
  claim never panics

  spec standing = current.market.layout.pieces.get(from)
  spec rest = current.market.layout.minus(from)
  claim (result is not none) == (may_move(current, from) and spot.is_paved())
  claim if result is some(tried) {
    tried.piece == standing?.turned_to(facing) and tried.from == from
  }

  // It shows a fit just when the move would be accepted, and gives any refusal's true reason.
  claim (result?.outcome is some(:fits(_))) == is_fair(current, :move(from, spot, facing))
  claim if result is some(tried) {
    tried.spot == spot and match tried.outcome {
      :fits(game) => is_after_moving(current, game, from, spot, facing)
      :cuts_off(stall) => {
        wanted = rest.plus(spot, tried.piece)
        wanted.stalls().has(stall) and not is_reachable(wanted, stall) and not rest.pieces.has(spot)
      }
      :taken(occupant) => rest.pieces.get(spot) == occupant
      :under_chalk => spot != from and lands_on(current.phase, from)
      :unchanged => spot == from and tried.piece == standing
    }
  }

  if current.hindrance_at(from) is not none { return none }
  piece = current.market.layout.pieces[from].turned_to(facing)
  Preview { spot, piece, outcome: try outcome_of(current, :move(from, spot, facing), spot), from }
}

fn outcome_of(current: Game, action: Action, spot: Spot) -> Outcome? {
  var after = copy current
  after.play(action) catch problem {
    match problem {
      Refusal(:cuts_off(stall)) => return :cuts_off(stall)
      Refusal(:occupied) => return :taken(try current.market.layout.pieces.get(spot))
      Hindrance(:under_chalk) => return :under_chalk
      Mistake(:no_change) => return :unchanged
      else => return none
    }
  }

  :fits(after)
}

// The game as it would be, if the piece fits.
pub fn Preview.game(self) -> Game? {
  if @outcome is :fits(after) { after } else { none }
}

// He steals what the slate previewed. `answered` is the game once the move has really been made,
// and `later` once he has tried.
pub proof fn move_preview_comes_true(
  evening: Game,
  from: Spot,
  to: Spot,
  facing: Facing,
  answered: Game,
  later: Game,
) {
  require is_fair(evening, :move(from, to, facing))
  require is_after_moving(evening, answered, from, to, facing)
  require is_after_the_night(answered, later)
  claim preview_of_move(evening, from, to, facing)?.game() is some(imagined)
    and later.bananas.stolen == evening.bananas.stolen + (imagined.raid()?.stolen else 0)
}
