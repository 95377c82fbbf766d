// A market is a layout in which shoppers can reach every stall. This is the only file that can make
// or change one.
import ./grid { Facing, Spot, all_spots, at, one_step }
import ./layout { Layout, Piece, banana_stand, footpaths, gate }
import ./paths { explore, fits_the_grid, is_path }

pub type Refusal = occupied | cuts_off(stall: Spot)

// A way from the gate to a stall's counter, which goes round every stall and tree.
pub spec fn is_walk_to(layout: Layout, stall: Spot, walk: [Spot]) -> Bool {
  walk.first() == gate
    and walk.last() == layout.counter_of(stall)
    and (every spot in walk { layout.is_walkway(spot) })
    and (every i in 1..walk.size { walk[i - 1].is_within(one_step, walk[i]) })
}

pub spec fn is_reachable(layout: Layout, stall: Spot) -> Bool {
  any walk: List<Spot> { is_walk_to(layout, stall, walk) }
}

// The square is free, and with the piece on it shoppers could still walk to every stall.
pub spec fn fits(layout: Layout, spot: Spot, piece: Piece) -> Bool {
  wanted = layout.plus(spot, piece)
  spot.is_paved()
    and not layout.pieces.has(spot)
    and every stall in wanted.stalls() { is_reachable(wanted, stall) }
}

pub spec fn fits_somewhere(layout: Layout, piece: Piece) -> Bool {
  any spot: Spot {
    any facing: Facing { fits(layout, spot, piece.turned_to(facing)) }
  }
}

pub type Market {
  pub readonly layout: Layout,

  // The way to each stall, which the shoppers in the picture follow.
  pub readonly walks: Map<Spot, List<Spot>>,
}
  claim @layout.pieces.get(banana_stand) == some(:stall(:banana, :south))
  claim every spot, _ in @layout.pieces { spot.is_paved() }
  claim every stall, _ in @walks { @layout.pieces.get(stall) is some(:stall(_, _)) }
  claim every stall, piece in @layout.pieces {
    if piece is :stall(_, _) {
      @walks.get(stall) is some(walk) and is_walk_to(@layout, stall, walk)
    }
  }

// An empty square, but for the banana stand.
pub fn Market.new() -> Market {
  layout = Layout {}.plus(banana_stand, :stall(:banana, :south))
  walks = find_walks(layout) catch _ { panic("nothing stands between the gate and the bananas") }
  Market { layout, walks }
}

pub fn Market.place(edit self, spot: Spot, piece: Piece) {
  spec wanted = (old @layout).plus(spot, piece)
  claim succeeds == fits(old @layout, spot, piece)
  claim if fails { identical(self, old self) } else { identical(@layout, wanted) }

  // A refusal gives the true reason.
  claim if fails Refusal.cuts_off(stall) {
    wanted.stalls().has(stall) and not is_reachable(wanted, stall)
  }

  claim (fails Refusal.occupied) == (not spot.is_paved() or (old @layout).pieces.has(spot))

  if not spot.is_paved() or @layout.pieces.has(spot) { fail Refusal.occupied }
  layout = @layout.plus(spot, piece)
  walks = find_walks(layout)
  self = Market { layout, walks }
}

// The market with this square emptied. That's in nobody's way, so the other walks stay as they are.
pub fn Market.without(self, spot: Spot) -> Market {
  proved require spot != banana_stand
  claim identical(result.layout, @layout.minus(spot))

  Market { layout: @layout.minus(spot), walks: @walks.filter((stall, _) => stall != spot) }
}

// Whether any square would take this piece, facing any way.
pub fn Market.has_room_for(self, piece: Piece) -> Bool {
  claim result == fits_somewhere(@layout, piece)

  proof fits_the_grid(@layout.pieces.keys())

  // A stall is only tried where it faces a square that shoppers can get to already. In a market
  // that's walled in, that saves some 200 searches each time that the evening is replayed.
  reached = open_to_shoppers(@layout)
  spots = all_spots()
  for i, spot in spots {
    invariant every tried in spots[..i] {
      every facing: Facing { not fits(@layout, tried, piece.turned_to(facing)) }
    }

    for j, facing in Facing.all {
      invariant every tried in Facing.all[..j] { not fits(@layout, spot, piece.turned_to(tried)) }

      faces_shoppers = spot.ahead(facing) is some(counter) and reached.has(counter)
      if piece is :stall(_, _) and not faces_shoppers { continue }
      if @would_take(spot, piece.turned_to(facing)) { return true }
    }
  }

  prove every spot: Spot { spots.has(spot) }
  prove every spot: Spot {
    every facing: Facing { not fits(@layout, spot, piece.turned_to(facing)) }
  } by {
    prove spots.has(spot)
  }

  false
}

// The squares that shoppers can walk to from the gate.
fn open_to_shoppers(layout: Layout) -> List<Spot> {
  // A new stall opens no way for them, so it only fits if it faces one of these.
  claim every spot: Spot {
    every piece: Piece {
      if piece is :stall(_, facing) and fits(layout, spot, piece) {
        spot.ahead(facing) is some(counter) and result.has(counter)
      }
    }
  }

  terrain = footpaths(layout.walkways(), gate)
  trails = explore(terrain)
  prove every spot: Spot {
    every piece: Piece {
      if piece is :stall(_, facing) and fits(layout, spot, piece) {
        any trail in trails { trail.end == spot.ahead(facing) }
      }
    }
  } by {
    wanted = layout.plus(spot, piece)
    prove wanted.stalls().has(spot)
    prove is_reachable(wanted, spot)
    prove every walk: List<Spot> {
      if is_walk_to(wanted, spot, walk) { is_path(terrain, walk) }
    }
  }

  trails.map(trail => trail.end)
}

pub fn Market.would_take(self, spot: Spot, piece: Piece) -> Bool {
  claim result == fits(@layout, spot, piece)

  var trial = copy self
  trial.place(spot, piece) catch _ { return false }
  true
}

// Nobody walks round a cloth or lanterns, so neither is ever refused a free square.
pub proof fn overhead_pieces_fit(market: Market, spot: Spot, piece: Piece) {
  require spot.is_paved() and not market.layout.pieces.has(spot) and piece is :cloth | :lanterns
  claim fits(market.layout, spot, piece)

  wanted = market.layout.plus(spot, piece)
  prove every stall in wanted.stalls() { is_reachable(wanted, stall) } by {
    prove is_walk_to(wanted, stall, market.walks[stall])
  }
}

// There are 63 squares, so with fewer pieces than that, a cloth or lanterns can go somewhere.
pub proof fn overhead_pieces_have_room(market: Market) {
  require market.layout.pieces.size < 63
  claim fits_somewhere(market.layout, :cloth) and fits_somewhere(market.layout, :lanterns)

  squares = range_list(0, 63).map(i => at(i % 9, i / 9))
  if squares.first_where(spot => not market.layout.pieces.has(spot)) is some(free) {
    overhead_pieces_fit(market, free, Piece.cloth.turned_to(:south))

    // The same square would do for lanterns.
    overhead_pieces_fit(market, free, Piece.lanterns.turned_to(:south))
  } else {
    pigeonhole(squares, it => it, market.layout.pieces.keys())
  }
}

fn find_walks(layout: Layout) -> Map<Spot, List<Spot>> {
  claim succeeds == every stall in layout.stalls() { is_reachable(layout, stall) }
  claim if fails problem {
    problem is :cuts_off(stall) and layout.stalls().has(stall) and not is_reachable(layout, stall)
  }

  claim if succeeds {
    every stall, _ in result { layout.stalls().has(stall) }
  }

  claim if succeeds {
    every stall in layout.stalls() {
      result.get(stall) is some(walk) and is_walk_to(layout, stall, walk)
    }
  }

  terrain = footpaths(layout.walkways(), gate)
  trails = explore(terrain)
  var walks = Map<Spot, List<Spot>>()
  for stall in layout.stalls() {
    counter = layout.counter_of(stall)
    prove every walk: List<Spot> {
      if is_walk_to(layout, stall, walk) { is_path(terrain, walk) }
    }

    trail = trails.first_where(it => it.end == counter) else fail Refusal.cuts_off(stall)
    prove is_walk_to(layout, stall, trail.path)
    walks[stall] = trail.path
  }

  walks
}
