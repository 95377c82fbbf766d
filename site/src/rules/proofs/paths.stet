// Why the search misses nothing: once every trail has been followed up, any path can be shadowed,
// a step at a time, by trails that are at least as quiet.
part of paths

spec fn has_starts(terrain: Terrain, trails: [Trail]) -> Bool {
  every spot, _ in terrain.watchers {
    if terrain.starts.has(spot) {
      any trail in trails { is_as_quiet(terrain, trail, [spot]) }
    }
  }
}

// The trails are in order of length, and none is more than a step ahead of those still waiting.
spec fn is_queued(trails: [Trail], done: Int) -> Bool {
  every later in 0..trails.size {
    every earlier in 0..later {
      0 <= trails[later].path.size - trails[earlier].path.size
        and (earlier < done or trails[later].path.size <= trails[earlier].path.size + 1)
    }
  }
}

// `other` does as well as a step from the end of `from` to `spot`.
spec fn matches_step(terrain: Terrain, other: Trail, from: Trail, spot: Spot) -> Bool {
  other.end == spot
    and other.path.size <= from.path.size + 1
    and every one in other.witnesses { from.witnesses.has(one) or is_watched(terrain, spot, one) }
}

spec fn is_step_covered(terrain: Terrain, trails: [Trail], from: Trail, spot: Spot) -> Bool {
  not from.end.is_within(terrain.stride, spot)
    or any other in trails { matches_step(terrain, other, from, spot) }
}

spec fn is_followed_up(terrain: Terrain, trails: [Trail], from: Trail) -> Bool {
  every spot, _ in terrain.watchers { is_step_covered(terrain, trails, from, spot) }
}

proof fn witnesses_add_up(terrain: Terrain, path: [Spot], spot: Spot) {
  claim every watcher: Spot {
    is_witness(terrain, path + [spot], watcher)
      == (is_witness(terrain, path, watcher) or is_watched(terrain, spot, watcher))
  }
}

proof fn misses_nothing(terrain: Terrain, trails: [Trail], path: [Spot]) {
  require is_path(terrain, path) and has_starts(terrain, trails)
  require every trail in trails { is_followed_up(terrain, trails, trail) }
  claim any trail in trails { is_as_quiet(terrain, trail, path) }

  before = path[..path.size - 1]
  last = path[path.size - 1]
  prove path == before + [last]
  if before.is_empty() { return }

  misses_nothing(terrain, trails, before)
  witnesses_add_up(terrain, before, last)
  if trails.first_where(trail => is_as_quiet(terrain, trail, before)) is some(from) {
    prove is_step_covered(terrain, trails, from, last)
    if trails.first_where(other => matches_step(terrain, other, from, last)) is some(next) {
      prove is_as_quiet(terrain, next, path)
    }
  }
}

// With nobody watching, no trail can be quieter than another, so there's only one to each spot.
pub proof fn unwatched_trails_end_apart(terrain: Terrain, trails: [Trail]) {
  require every _, watchers in terrain.watchers { watchers.is_empty() }
  require has_no_repeats(trails) and every trail in trails { is_trail(terrain, trail) }
  claim trails.all_distinct(trail => trail.end)

  prove every trail in trails {
    every one: Spot { not trail.witnesses.has(one) }
  }
}

// The trail doesn't cross itself. Nor can a step from it, since each of its spots is the end of a
// trail that's at least as quiet.
spec fn never_turns_back(trails: [Trail], trail: Trail) -> Bool {
  trail.path.all_distinct(it => it) and every spot in trail.path { is_settled(trails, trail, spot) }
}

spec fn is_settled(trails: [Trail], trail: Trail, spot: Spot) -> Bool {
  any other in trails {
    other.end == spot and every one in other.witnesses { trail.witnesses.has(one) }
  }
}

// With the roofs, there are 11 columns of 8 spots.
pub proof fn fits_the_grid(path: [Spot]) {
  require path.all_distinct(it => it)
  claim path.size <= 88

  pigeonhole_in_range(path, spot => (spot.column + 1) * 8 + spot.row + 1, 0, 88)
}

proof fn a_new_step_is_to_a_new_spot(terrain: Terrain, trails: [Trail], from: Trail, next: Trail) {
  require never_turns_back(trails, from) and next.path == from.path + [next.end]
  require every one in from.witnesses { next.witnesses.has(one) }
  require every trail in trails { never_turns_back(trails, trail) }
  require every trail in trails { trail.path.size <= from.path.size + 1 }
  require not any other in trails { matches_step(terrain, other, from, next.end) }
  claim never_turns_back(trails + [next], from)
  claim every trail in trails + [next] { never_turns_back(trails + [next], trail) }

  // Had the trail been there before, the one that settled that spot would have matched this step.
  prove not from.path.has(next.end)
}

// How much longer the next trail in the queue could get, and how many of its length are waiting.
spec fn room_to_grow(trails: [Trail], done: Int) -> Int {
  if 0 <= done < trails.size { max(89 - trails[done].path.size, 0) } else { 0 }
}

spec fn waiting_at_this_length(trails: [Trail], done: Int) -> Int {
  if 0 <= done < trails.size {
    trails[done..].count(trail => trail.path.size == trails[done].path.size)
  } else {
    0
  }
}

proof fn the_queue_moves_on(before: [Trail], after: [Trail], done: Int) {
  require 0 <= done < before.size and is_queued(before, done) and before[done].path.size <= 88
  require after.starts_with(before)
  require every i in before.size..after.size { after[i].path.size == before[done].path.size + 1 }
  claim room_to_grow(after, done + 1) < room_to_grow(before, done)
    or (room_to_grow(after, done + 1) == room_to_grow(before, done)
      and waiting_at_this_length(after, done + 1) < waiting_at_this_length(before, done))

  prove after[done + 1..] == before[done + 1..] + after[before.size..]
  prove before[done..] == [before[done]] + before[done + 1..]
}
