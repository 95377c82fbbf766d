import ./grid { at, one_step }

const ana = at(8, 0)
const ben = at(8, 1)

fn terrain_of(stops: [(Spot, List<Spot>)]) -> Terrain {
  Terrain { watchers: Map.of(stops, stop => stop), starts: [stops[0].0], stride: one_step }
}

test "a gap wider than the stride ends the search" {
  trails = explore(terrain_of([(at(0, 0), []), (at(1, 0), []), (at(3, 0), [])]))
  expect trails.map(trail => trail.path) == [[at(0, 0)], [at(0, 0), at(1, 0)]]
}

test "with nowhere to start, there are no trails" {
  expect explore(Terrain { ..terrain_of([(at(0, 0), [])]), starts: [at(5, 5)] }).is_empty()
}

test "it's better to pass someone now if they're going to see you later anyway" {
  // Both ways round to B2 have one witness, but only Ben also watches C2.
  terrain = terrain_of([
    (at(0, 0), []),
    (at(1, 0), [ana]),
    (at(0, 1), [ben]),
    (at(1, 1), []),
    (at(2, 1), [ben]),
  ])
  quietest = explore(terrain).filter(it => it.end == at(2, 1)).min_by(it => it.witnesses.size)
  expect quietest?.path == [at(0, 0), at(0, 1), at(1, 1), at(2, 1)]
}
