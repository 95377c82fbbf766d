import ./grid { Facing, at }
import ./layout { Piece }
import ./sketches { sketch }

fn named(spots: [Spot]) -> Text { spots.map(spot => spot.name()).join(", ") }

fn planned(picture: Str, reach: Stride) -> Text {
  plan(sketch(picture), reach).map(route => named(route)) else "no route"
}

test "a gap stops him until his reach covers it" {
  picture = """
    .........
    .........
    .........
    ##.#B....
    """
  expect planned(picture, 3) == "no route"
  expect named(dead_end(sketch(picture), 3)) == "the west roofs, A4, B4"
  expect planned(picture, 4) == "the west roofs, B4, D4, E4"
}

test "he goes the long way round to stay out of sight" {
  expect planned("....#....\n....#....\n....#....\n....B####", 2)
    == "the north roofs, E1, E2, E3, E4"
  expect planned("....#....\n..>.#....\n....#....\n....B####", 2)
    == "the east roofs, I4, H4, G4, F4, E4"
}

test "a tree hides him until it's lit" {
  route = [at(4, -1), at(4, 1), banana_stand]
  expect witnesses(sketch(".........\n..>.T...."), route).is_empty()
  expect witnesses(sketch(".........\n..>.T*..."), route) == [at(2, 1)]
}

test "a stallholder who sees three landings counts once" {
  layout = sketch("....#....\n..>.#....\n....#....\n....B....")
  expect plan(layout, 2).map(route => witnesses(layout, route)) == some([at(2, 1)])
}

// Tries every route that doesn't cross itself, and returns the best (witnesses, perches).
fn best_by_trying_all(layout: Layout, reach: Stride, route: List<Spot>) -> (Int, Int)? {
  here = route[route.size - 1]
  if here == banana_stand { return (witnesses(layout, route).size, route.size) }
  onward = layout.pieces.keys().filter(next => here.is_within(reach, next) and not route.has(next))
  onward.filter_map(next => best_by_trying_all(layout, reach, route + [next])).min()
}

// The pieces are crowded into the north of the market, so that they often join up.
type Across = Int where 3 <= it <= 6
type Down = Int where 0 <= it <= 2

test "trying every route finds none that's quieter, or as quiet and shorter" (
  pieces: List<(Across, Down, Piece)>,
  reach: Stride,
) {
  var layout = Layout {}.plus(banana_stand, :stall(:banana, :south))
  for (column, row, piece) in pieces[..min(pieces.size, 6)] {
    layout = layout.plus(at(column, row), piece)
  }

  roofs = all_spots().filter(spot => not spot.is_paved())
  expected = roofs.filter_map(roof => best_by_trying_all(layout, reach, [roof])).min()
  expect plan(layout, reach).map(route => (witnesses(layout, route).size, route.size)) == expected
}
