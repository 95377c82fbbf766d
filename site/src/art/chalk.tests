import ../rules/grid { at }
import ../rules/sketches { sketch }

test "the chalk marks where he's first seen, and its caption counts jumps and witnesses" {
  route = [at(4, -1), at(4, 0), at(4, 1), at(4, 2), banana_stand]
  watched = diagram_of(sketch("....#....\n..>.#....\n....#<...\n....B...."), route)
  expect watched.sightings.map(it => "{it.stall.name()} sees {it.perch.name()}")
    == ["C2 sees E1", "F3 sees E2"]
  expect watched.caption() == "THE PLAN: 4 jumps, seen by 2"
  expect Diagram { route }.caption() == "THE PLAN: 4 jumps, seen by nobody"
  expect Diagram { route: route[..3] }.caption() == "NO PLAN: too far to jump"
}
