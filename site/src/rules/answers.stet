// Which tiles could save bananas from the raid that's in chalk.
import ./game { Game, is_after_placing, is_after_the_night, is_fair }
import ./grid { Facing, Spot, all_spots }
import ./layout { Piece }
import ./market { fits }
import ./monkey { cloths_and_trees_are_harmless, witnesses, would_see }

// The piece fits there, and he'd get away with less for it.
spec fn saves_at(now: Game, spot: Spot, piece: Piece) -> Bool {
  now.raid() is some(raid) and fits(now.market.layout, spot, piece) and {
    seen_by = witnesses(now.market.layout.plus(spot, piece), raid.route).size
    max(raid.grabbed - 5 * seen_by, 0) < raid.stolen
  }
}

pub spec fn saves_somewhere(now: Game, piece: Piece) -> Bool {
  any spot: Spot {
    any facing: Facing { saves_at(now, spot, piece.turned_to(facing)) }
  }
}

pub fn could_save_with(now: Game, piece: Piece) -> Bool {
  claim result == saves_somewhere(now, piece)

  raid = now.raid() else return false
  if raid.stolen == 0 { return false }

  // Whether it fits takes a search, so that's only asked where it would add a witness.
  all_spots().any(spot => Facing.all.any(facing => {
    tried = piece.turned_to(facing)
    witnesses(now.market.layout.plus(spot, tried), raid.route).size > raid.witnesses.size
      and now.market.would_take(spot, tried)
  }))
}

// Neither adds a witness, so neither makes him drop any more.
pub proof fn cloths_and_trees_save_nothing(now: Game, piece: Piece) {
  require piece is :cloth | :tree
  claim not saves_somewhere(now, piece)

  layout = now.market.layout
  prove every spot: Spot { not saves_at(now, spot, piece) } by {
    if now.raid() is some(raid) and fits(layout, spot, piece) {
      wanted = layout.plus(spot, piece)
      prove every perch in raid.route {
        every stall: Spot {
          would_see(wanted, stall, perch) == would_see(layout, stall, perch)
        }
      } by {
        cloths_and_trees_are_harmless(layout, spot, piece, perch)
      }

      pigeonhole(witnesses(wanted, raid.route), it => it, raid.witnesses)
    }
  }
}

// A tile counts as saving bananas just when placing it really does. `answered` is the game once
// it's placed, and `later` once he has tried.
pub proof fn saving_comes_true(
  evening: Game,
  slot: Int,
  spot: Spot,
  facing: Facing,
  answered: Game,
  later: Game,
) {
  require is_fair(evening, :place(slot, spot, facing))
  require is_after_placing(evening, answered, slot, spot, facing)
  require is_after_the_night(answered, later)
  claim evening.hand.get(slot) is some(some(piece))
    and saves_at(evening, spot, piece.turned_to(facing))
      == (later.bananas.stolen - evening.bananas.stolen < (evening.raid()?.stolen else 0))
}
