// What would come of placing a tile, found by placing it in a copy of the game.
import ./game { Game, is_after_placing, is_fair }
import ./grid { Facing, Spot }
import ./layout { Piece }
import ./market { Refusal, is_reachable }

pub type Outcome = fits(after: Game) | cuts_off(stall: Spot) | taken(occupant: Piece)
pub data Preview { spot: Spot, piece: Piece, outcome: Outcome }

// It's none if the spot is a roof, or the tile can't be played now.
pub fn preview_of(current: Game, slot: Int, spot: Spot, facing: Facing) -> Preview? {
  claim never panics

  // Any tile that may be played can be tried on any square, so no refusal goes unexplained.
  spec tile = current.hand.get(slot) else none
  claim (result is not none) == (current.tiles_left > 0 and tile is not none and spot.is_paved())
  claim if result is some(tried) { tried.piece == tile?.turned_to(facing) }

  // It shows a fit just when the move would be accepted, and then what the move would do.
  claim (result?.outcome is some(:fits(_))) == is_fair(current, :place(slot, spot, facing))
  claim if result is some(tried) {
    tried.spot == spot and match tried.outcome {
      :fits(game) => is_after_placing(current, game, slot, spot, facing)
        and game.market.layout.pieces.get(spot) == tried.piece
      :cuts_off(stall) => {
        wanted = current.market.layout.plus(spot, tried.piece)
        wanted.stalls().has(stall)
          and not is_reachable(wanted, stall)
          and not current.market.layout.pieces.has(spot)
      }
      :taken(occupant) => current.market.layout.pieces.get(spot) == occupant
    }
  }

  piece = (try (try current.hand.get(slot))).turned_to(facing)
  var after = copy current
  after.play(:place(slot, spot, facing)) catch problem {
    match problem {
      Refusal(:cuts_off(stall)) => return Preview { spot, piece, outcome: :cuts_off(stall) }
      Refusal(:occupied) => {
        occupant = try current.market.layout.pieces.get(spot)
        return Preview { spot, piece, outcome: :taken(occupant) }
      }
      else => return none
    }
  }

  Preview { spot, piece, outcome: :fits(after) }
}

// The game as it would be, if the tile fits.
pub fn Preview.game(self) -> Game? {
  if @outcome is :fits(after) { after } else { none }
}
