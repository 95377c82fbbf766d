// One search finds the shoppers' walks, the unbroken shade and the monkey's routes.
//
// A path costs the number of different watchers who see any of it, so costs don't add up square by
// square, and the best way to a spot needn't begin the best way beyond it. The search therefore
// keeps every trail to a spot, unless an earlier one got there with no extra witnesses.
import ./grid { Spot, Stride }

part proofs/paths

pub data Terrain {
  // The spots that may be stood on, each with those who would see someone standing there.
  watchers: Map<Spot, List<Spot>>,
  starts: List<Spot>,
  stride: Stride,
}

pub data Trail { path: List<Spot>, end: Spot, witnesses: Set<Spot> }

pub spec fn is_path(terrain: Terrain, path: [Spot]) -> Bool {
  path.size > 0
    and terrain.starts.has(path[0])
    and (every spot in path { terrain.watchers.has(spot) })
    and (every i in 1..path.size { path[i - 1].is_within(terrain.stride, path[i]) })
}

pub spec fn is_watched(terrain: Terrain, spot: Spot, watcher: Spot) -> Bool {
  terrain.watchers.get(spot) is some(watchers) and watchers.has(watcher)
}

pub spec fn is_witness(terrain: Terrain, path: [Spot], watcher: Spot) -> Bool {
  any spot in path { is_watched(terrain, spot, watcher) }
}

pub spec fn is_trail(terrain: Terrain, trail: Trail) -> Bool {
  is_path(terrain, trail.path) and trail.path.last() == trail.end and every watcher: Spot {
    trail.witnesses.has(watcher) == is_witness(terrain, trail.path, watcher)
  }
}

// The trail ends where the path does and is no longer, and nobody sees it who wouldn't see the
// path.
pub spec fn is_as_quiet(terrain: Terrain, trail: Trail, path: [Spot]) -> Bool {
  path.last() == trail.end
    and trail.path.size <= path.size
    and every watcher in trail.witnesses { is_witness(terrain, path, watcher) }
}

// A second trail to a spot is only kept if it avoids someone who sees the first.
pub spec fn has_no_repeats(trails: [Trail]) -> Bool {
  every later in 0..trails.size {
    every earlier in 0..later {
      trails[earlier].end != trails[later].end
        or any one in trails[earlier].witnesses { not trails[later].witnesses.has(one) }
    }
  }
}

// Returns trails to everywhere that can be reached, with the shortest first.
pub fn explore(terrain: Terrain) -> List<Trail> {
  claim terminates
  claim every trail in result { is_trail(terrain, trail) }
  claim has_no_repeats(result)
  claim every path: List<Spot> {
    if is_path(terrain, path) {
      any trail in result { is_as_quiet(terrain, trail, path) }
    }
  }

  var trails = first_trails(terrain), done = 0
  while done < trails.size {
    // The trails are a queue, with the shortest first.
    invariant 0 <= done <= trails.size and is_queued(trails, done)

    // Every step from those before `done` is matched by some trail.
    invariant every i in 0..done { is_followed_up(terrain, trails, trails[i]) }

    // No trail crosses itself, so they can't go on getting longer.
    invariant every trail in trails { never_turns_back(trails, trail) }
    decreases (room_to_grow(trails, done), waiting_at_this_length(trails, done))

    from = copy trails[done]
    proof fits_the_grid(from.path)
    spec before = trails
    follow_up(terrain, edit trails, from)
    proof the_queue_moves_on(before, trails, done)
    done += 1
  }

  prove every path: List<Spot> {
    if is_path(terrain, path) {
      any trail in trails { is_as_quiet(terrain, trail, path) }
    }
  } by {
    misses_nothing(terrain, trails, path)
  }

  trails
}

fn first_trails(terrain: Terrain) -> List<Trail> {
  claim every trail in result { is_trail(terrain, trail) }
  claim has_starts(terrain, result) and every trail in result { trail.path.size == 1 }
  claim has_no_repeats(result)

  var trails = List<Trail>()
  for spot, watchers in terrain.watchers {
    invariant has_no_repeats(trails) and every trail in trails { not _rest.has(trail.end) }

    if terrain.starts.has(spot) {
      trails.push(Trail { path: [spot], end: spot, witnesses: Set.of(watchers) })
    }
  }

  trails
}

// Adds each step from the end of `from` that no trail so far does as well as.
fn follow_up(terrain: Terrain, edit trails: List<Trail>, from: Trail) {
  proved require is_trail(terrain, from)
  proved require every trail in trails { is_trail(terrain, trail) }
  proved require every trail in trails { trail.path.size <= from.path.size + 1 }
  proved require never_turns_back(trails, from)
  proved require every trail in trails { never_turns_back(trails, trail) }
  claim every trail in trails { is_trail(terrain, trail) }
  claim trails.starts_with(old trails)
  claim if has_no_repeats(old trails) { has_no_repeats(trails) }
  claim every i in (old trails).size..trails.size { trails[i].path.size == from.path.size + 1 }
  claim is_followed_up(terrain, trails, from)
  claim every trail in trails { never_turns_back(trails, trail) }

  for spot, _ in terrain.watchers {
    invariant never_turns_back(trails, from)

    if from.end.is_within(terrain.stride, spot) and not has_match(terrain, trails, from, spot) {
      next = extended(terrain, from, spot)
      proof a_new_step_is_to_a_new_spot(terrain, trails, from, next)
      trails.push(next)
    }
  }
}

fn has_match(terrain: Terrain, trails: [Trail], from: Trail, spot: Spot) -> Bool {
  proved require terrain.watchers.has(spot)
  proved require every trail in trails { trail.path.size <= from.path.size + 1 }
  claim result == any other in trails { matches_step(terrain, other, from, spot) }

  watchers = terrain.watchers[spot]
  trails.any(
    other => other.end == spot
      and other.witnesses.all(one => from.witnesses.has(one) or watchers.has(one))
  )
}

fn extended(terrain: Terrain, from: Trail, spot: Spot) -> Trail {
  proved require is_trail(terrain, from)
  proved require terrain.watchers.has(spot) and from.end.is_within(terrain.stride, spot)
  claim is_trail(terrain, result) and matches_step(terrain, result, from, spot)
  claim result.path == from.path + [spot]
  claim every one in from.witnesses { result.witnesses.has(one) }

  proof witnesses_add_up(terrain, from.path, spot)
  witnesses = from.witnesses.union(Set.of(terrain.watchers[spot]))
  Trail { path: from.path + [spot], end: spot, witnesses }
}
