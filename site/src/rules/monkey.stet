// The monkey's road, and how he chooses his way along it.
import ./grid { Spot, Stride, all_spots }
import ./layout { Layout, Piece, banana_stand }
import ./paths { Terrain, Trail, explore, is_as_quiet, is_path, is_trail, is_witness }

part proofs/monkey

// He can land on any roof, and on anything at all that's been put in the market.
pub fn is_perch(layout: Layout, spot: Spot) -> Bool {
  // The one place that he won't land is bare paving.
  claim result != (spot.is_paved() and layout.pieces.get(spot) is none)

  not spot.is_paved() or layout.pieces.has(spot)
}

// He's hidden once he's among the bananas, and in a tree unless lanterns light it.
fn is_hideout(layout: Layout, perch: Spot) -> Bool {
  perch == banana_stand or (layout.pieces.get(perch) == some(:tree) and not layout.is_lit(perch))
}

pub fn would_see(layout: Layout, stall: Spot, perch: Spot) -> Bool {
  claim if result {
    layout.is_in_view(stall, perch) and perch.is_paved() and perch != stall
  }

  claim if layout.is_in_view(stall, perch) {
    result == match layout.pieces.get(perch) {
      _ if perch == banana_stand => false
      some(:tree) => layout.is_lit(perch)
      else => true
    }
  }

  layout.is_in_view(stall, perch) and not is_hideout(layout, perch)
}

fn sees_any(layout: Layout, stall: Spot, route: [Spot]) -> Bool {
  route.any(perch => would_see(layout, stall, perch))
}

// The stallholders who would see him somewhere on this route. Each counts once.
pub fn witnesses(layout: Layout, route: [Spot]) -> List<Spot> {
  claim every stall: Spot {
    result.has(stall) == any perch in route { would_see(layout, stall, perch) }
  }

  claim result.all_distinct(it => it)

  layout.stalls().filter(stall => sees_any(layout, stall, route))
}

// A cloth or a tree on a free square changes nobody's view of a perch that was there already.
pub proof fn cloths_and_trees_are_harmless(layout: Layout, spot: Spot, piece: Piece, perch: Spot) {
  require piece is :cloth | :tree and not is_perch(layout, spot) and is_perch(layout, perch)
  claim every stall: Spot {
    would_see(layout.plus(spot, piece), stall, perch) == would_see(layout, stall, perch)
  }
}

// A way starts on a roof and goes from perch to perch, by jumps no longer than his reach.
pub spec fn is_way(layout: Layout, reach: Stride, way: [Spot]) -> Bool {
  way.size > 0
    and not way[0].is_paved()
    and (every spot in way { is_perch(layout, spot) })
    and (every i in 1..way.size { way[i - 1].is_within(reach, way[i]) })
}

// A route is a way that ends at the bananas.
pub spec fn is_route(layout: Layout, reach: Stride, route: [Spot]) -> Bool {
  is_way(layout, reach, route) and route.last() == banana_stand
}

pub spec fn can_get_to(layout: Layout, reach: Stride, perch: Spot) -> Bool {
  any way: List<Spot> { is_way(layout, reach, way) and way.last() == perch }
}

// No way gets him nearer to the bananas than this one does.
pub spec fn is_nearest(layout: Layout, reach: Stride, way: [Spot]) -> Bool {
  way.last() is some(end) and every other: List<Spot> {
    if is_way(layout, reach, other) and other.last() is some(other_end) {
      end.squared_distance(banana_stand) <= other_end.squared_distance(banana_stand)
    }
  }
}

// It's seen by fewer stallholders than the other, or by as many and has no more jumps.
pub spec fn is_as_good(layout: Layout, route: [Spot], other: [Spot]) -> Bool {
  (seen_by, other_seen_by) = (witnesses(layout, route).size, witnesses(layout, other).size)
  seen_by < other_seen_by or (seen_by == other_seen_by and route.size <= other.size)
}

// Returns the route that the fewest stallholders would see, and of those one with the fewest jumps.
pub fn plan(layout: Layout, reach: Stride) -> List<Spot>? {
  claim if result is some(route) { is_route(layout, reach, route) }
  claim every other: List<Spot> {
    if is_route(layout, reach, other) { result is some(route) and is_as_good(layout, route, other) }
  }

  terrain = overhead(layout, reach)
  trails = explore(terrain)
  raids = trails.filter(trail => trail.end == banana_stand)
  prove every other: List<Spot> {
    if is_route(layout, reach, other) {
      any raid in raids { is_as_good(layout, raid.path, other) }
    }
  } by {
    some_trail_does_as_well(layout, terrain, trails, other)
  }

  raids.map(raid => copy raid.path).min_by(route => (witnesses(layout, route).size, route.size))
}

pub fn has_route(layout: Layout, reach: Stride) -> Bool {
  claim result == can_get_to(layout, reach, banana_stand)

  plan(layout, reach) is not none
}

fn overhead(layout: Layout, reach: Stride) -> Terrain {
  claim result.stride == reach and is_overhead(layout, result)

  perches = all_spots().filter(spot => is_perch(layout, spot))
  var watchers = Map<Spot, List<Spot>>()
  for i, perch in perches {
    invariant every spot: Spot { watchers.has(spot) == perches[..i].has(spot) }

    watchers[perch] = watchers_of(layout, perch)
  }

  Terrain { watchers, starts: all_spots().filter(spot => not spot.is_paved()), stride: reach }
}

pub fn watchers_of(layout: Layout, perch: Spot) -> List<Spot> {
  claim every stall: Spot { result.has(stall) == would_see(layout, stall, perch) }
  claim result.all_distinct(it => it)

  layout.stalls().filter(stall => would_see(layout, stall, perch))
}

// The shortest way to each perch that he can get to, whoever is watching.
pub fn road(layout: Layout, reach: Stride) -> List<Trail> {
  claim every trail in result {
    is_way(layout, reach, trail.path) and trail.path.last() == trail.end
  }

  claim every way: List<Spot> {
    if is_way(layout, reach, way) {
      any trail in result { way.last() == trail.end }
    }
  }

  var terrain = overhead(layout, reach)
  for _, edit watchers in terrain.watchers { watchers.clear() }
  explore(terrain)
}

// For a night when there's no route: the way to the perch that's nearest to the bananas.
pub fn dead_end(layout: Layout, reach: Stride) -> List<Spot> {
  claim is_way(layout, reach, result) and is_nearest(layout, reach, result)

  // Sitting on a roof is a way, so there's always one to choose.
  prove is_way(layout, reach, [Spot { column: 0, row: -1 }])
  some(nearest) = road(layout, reach).min_by(trail => trail.end.squared_distance(banana_stand))
    else panic("he can always stay on a roof")
  nearest.path
}
