// A market is a layout in which shoppers can reach every stall. This is the only file that can make
// or change one.
import ./grid { Facing, Spot, one_step }
import ./layout { Layout, Piece, banana_stand, footpaths, gate }
import ./paths { explore, is_path }

pub type Refusal = occupied | cuts_off(stall: Spot)

// A way from the gate to a stall's counter, which goes round every stall and tree.
pub spec fn is_walk_to(layout: Layout, stall: Spot, walk: [Spot]) -> Bool {
  walk.first() == gate
    and walk.last() == layout.counter_of(stall)
    and (every spot in walk { layout.is_walkway(spot) })
    and (every i in 1..walk.size { walk[i - 1].is_within(one_step, walk[i]) })
}

pub spec fn is_reachable(layout: Layout, stall: Spot) -> Bool {
  any walk: List<Spot> { is_walk_to(layout, stall, walk) }
}

// The square is free, and with the piece on it shoppers could still walk to every stall.
pub spec fn fits(layout: Layout, spot: Spot, piece: Piece) -> Bool {
  wanted = layout.plus(spot, piece)
  spot.is_paved()
    and not layout.pieces.has(spot)
    and every stall in wanted.stalls() { is_reachable(wanted, stall) }
}

pub spec fn fits_somewhere(layout: Layout, piece: Piece) -> Bool {
  any spot: Spot {
    any facing: Facing { fits(layout, spot, piece.turned_to(facing)) }
  }
}

pub type Market {
  pub readonly layout: Layout,

  // The way to each stall, which the shoppers in the picture follow.
  pub readonly walks: Map<Spot, List<Spot>>,
}
  claim @layout.pieces.get(banana_stand) == some(:stall(:banana, :south))
  claim every spot, _ in @layout.pieces { spot.is_paved() }
  claim every stall, _ in @walks { @layout.pieces.get(stall) is some(:stall(_, _)) }
  claim every stall, piece in @layout.pieces {
    if piece is :stall(_, _) {
      @walks.get(stall) is some(walk) and is_walk_to(@layout, stall, walk)
    }
  }

// An empty square, but for the banana stand.
pub fn Market.new() -> Market {
  layout = Layout {}.plus(banana_stand, :stall(:banana, :south))
  walks = find_walks(layout) catch _ { panic("nothing stands between the gate and the bananas") }
  Market { layout, walks }
}

pub fn Market.place(edit self, spot: Spot, piece: Piece) {
  spec wanted = (old @layout).plus(spot, piece)
  claim succeeds == fits(old @layout, spot, piece)
  claim if fails { identical(self, old self) } else { identical(@layout, wanted) }

  // A refusal gives the true reason.
  claim if fails Refusal.cuts_off(stall) {
    wanted.stalls().has(stall) and not is_reachable(wanted, stall)
  }

  claim (fails Refusal.occupied) == (not spot.is_paved() or (old @layout).pieces.has(spot))

  if not spot.is_paved() or @layout.pieces.has(spot) { fail Refusal.occupied }
  layout = @layout.plus(spot, piece)
  walks = find_walks(layout)
  self = Market { layout, walks }
}

// Nobody walks round a cloth or lanterns, so neither is ever refused a free square.
pub proof fn overhead_pieces_fit(market: Market, spot: Spot, piece: Piece) {
  require spot.is_paved() and not market.layout.pieces.has(spot) and piece is :cloth | :lanterns
  claim fits(market.layout, spot, piece)

  wanted = market.layout.plus(spot, piece)
  prove every stall in wanted.stalls() { is_reachable(wanted, stall) } by {
    prove is_walk_to(wanted, stall, market.walks[stall])
  }
}

fn find_walks(layout: Layout) -> Map<Spot, List<Spot>> {
  claim succeeds == every stall in layout.stalls() { is_reachable(layout, stall) }
  claim if fails problem {
    problem is :cuts_off(stall) and layout.stalls().has(stall) and not is_reachable(layout, stall)
  }

  claim if succeeds {
    every stall, _ in result { layout.stalls().has(stall) }
  }

  claim if succeeds {
    every stall in layout.stalls() {
      result.get(stall) is some(walk) and is_walk_to(layout, stall, walk)
    }
  }

  terrain = footpaths(layout.walkways(), gate)
  trails = explore(terrain)
  var walks = Map<Spot, List<Spot>>()
  for stall in layout.stalls() {
    counter = layout.counter_of(stall)
    prove every walk: List<Spot> {
      if is_walk_to(layout, stall, walk) { is_path(terrain, walk) }
    }

    trail = trails.first_where(it => it.end == counter) else fail Refusal.cuts_off(stall)
    prove is_walk_to(layout, stall, trail.path)
    walks[stall] = trail.path
  }

  walks
}
