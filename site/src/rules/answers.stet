// Which tiles could save bananas from the raid that's in chalk.
import ./game { Game, is_after_placing, is_after_the_night, is_fair }
import ./grid { Facing, Spot }
import ./layout { Piece }
import ./market { fits }
import ./monkey { witnesses }

// The piece fits there, and he'd get away with less for it.
spec fn saves_at(now: Game, spot: Spot, piece: Piece) -> Bool {
  now.raid() is some(raid) and fits(now.market.layout, spot, piece) and {
    seen_by = witnesses(now.market.layout.plus(spot, piece), raid.route).size
    max(raid.grabbed - 5 * seen_by, 0) < raid.stolen
  }
}

pub spec fn saves_somewhere(now: Game, piece: Piece) -> Bool {
  any spot: Spot {
    any facing: Facing { saves_at(now, spot, piece.turned_to(facing)) }
  }
}

// A tile counts as saving bananas just when placing it really does. `answered` is the game once
// it's placed, and `later` once he has tried.
pub proof fn saving_comes_true(
  evening: Game,
  slot: Int,
  spot: Spot,
  facing: Facing,
  answered: Game,
  later: Game,
) {
  require is_fair(evening, :place(slot, spot, facing))
  require is_after_placing(evening, answered, slot, spot, facing)
  require is_after_the_night(answered, later)
  claim evening.hand.get(slot) is some(some(piece))
    and saves_at(evening, spot, piece.turned_to(facing))
      == (later.bananas.stolen - evening.bananas.stolen < (evening.raid()?.stolen else 0))
}
