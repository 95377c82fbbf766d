// Carries what the search guarantees about a terrain over to the market that it was made from.
part of monkey

spec fn is_overhead(layout: Layout, terrain: Terrain) -> Bool {
  (every spot: Spot { terrain.starts.has(spot) == not spot.is_paved() })
    and (every spot: Spot { terrain.watchers.has(spot) == is_perch(layout, spot) })
    and every perch, watchers in terrain.watchers {
      every stall: Spot { watchers.has(stall) == would_see(layout, stall, perch) }
    }
}

proof fn some_trail_does_as_well(layout: Layout, terrain: Terrain, trails: [Trail], route: [Spot]) {
  require is_overhead(layout, terrain) and is_route(layout, terrain.stride, route)
  require every trail in trails { is_trail(terrain, trail) }
  require if is_path(terrain, route) {
    any trail in trails { is_as_quiet(terrain, trail, route) }
  }

  claim any trail in trails {
    trail.end == banana_stand and is_as_good(layout, trail.path, route)
  }

  if trails.first_where(trail => is_as_quiet(terrain, trail, route)) is some(trail) {
    // The search and the market agree on who sees each of the two ways.
    same_witnesses(layout, terrain, trail.path)
    same_witnesses(layout, terrain, route)
    prove every stall: Spot {
      if sees_any(layout, stall, trail.path) { sees_any(layout, stall, route) }
    } by {
      prove trail.witnesses.has(stall)
      prove is_witness(terrain, route, stall)
    }

    no_more_witnesses(layout, layout.stalls(), trail.path, route)
  }
}

proof fn same_witnesses(layout: Layout, terrain: Terrain, path: [Spot]) {
  require is_overhead(layout, terrain) and is_path(terrain, path)
  claim every stall: Spot {
    is_witness(terrain, path, stall) == sees_any(layout, stall, path)
  }
}

proof fn no_more_witnesses(layout: Layout, stalls: [Spot], quiet: [Spot], other: [Spot]) {
  require every stall in stalls {
    not sees_any(layout, stall, quiet) or sees_any(layout, stall, other)
  }

  claim stalls.filter(stall => sees_any(layout, stall, quiet)).size
    <= stalls.filter(stall => sees_any(layout, stall, other)).size
}
