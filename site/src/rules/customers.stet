// How many customers a layout draws in a day. Each of them buys one banana.
import ./grid { Spot, one_step }
import ./layout { Fruit, Layout, banana_stand, footpaths }
import ./paths { explore, is_path, unwatched_trails_end_apart }

pub const customers_a_fruit = 2

pub data Crowd { variety: Int, shade: Int, lanterns: Int }

pub fn Crowd.total(self) -> Int { @variety + @shade + @lanterns }

pub fn crowd_for(layout: Layout) -> Crowd {
  claim result.variety == 2 * fruits_on_sale(layout).size
  claim result.shade == unbroken_shade(layout).size
  claim result.lanterns == layout.stalls().filter(stall => layout.is_lit(stall)).size

  Crowd {
    variety: customers_a_fruit * fruits_on_sale(layout).size,
    shade: unbroken_shade(layout).size,
    lanterns: layout.stalls().count(stall => layout.is_lit(stall)),
  }
}

pub fn fruits_on_sale(layout: Layout) -> List<Fruit> {
  claim every fruit: Fruit {
    result.has(fruit)
      == any _, piece in layout.pieces { piece is :stall(sold, _) and sold == fruit }
  }

  claim result.all_distinct(it => it)

  pieces = layout.pieces.values()
  Fruit.all.filter(fruit => pieces.any(piece => piece is :stall(sold, _) and sold == fruit))
}

// A walk from the banana counter, side to side, that never steps into the sun.
spec fn is_shady_walk(layout: Layout, walk: [Spot]) -> Bool {
  walk.size > 0
    and layout.counter_of(banana_stand) == walk[0]
    and (every spot in walk { layout.is_walkway(spot) and layout.is_shaded(spot) })
    and (every i in 1..walk.size { walk[i - 1].is_within(one_step, walk[i]) })
}

// The squares that someone at the banana counter can walk to without stepping into the sun.
pub fn unbroken_shade(layout: Layout) -> List<Spot> {
  claim every spot in result {
    any walk: List<Spot> { is_shady_walk(layout, walk) and walk.last() == spot }
  }

  claim every walk: List<Spot> {
    if is_shady_walk(layout, walk) { result.has(walk[walk.size - 1]) }
  }

  claim result.all_distinct(it => it)

  counter = layout.counter_of(banana_stand) else return []
  shaded = layout.walkways().filter(spot => layout.is_shaded(spot))

  // With no watchers, the search finds just one trail to each square.
  terrain = footpaths(shaded, counter)
  trails = explore(terrain)
  prove every walk: List<Spot> { is_shady_walk(layout, walk) == is_path(terrain, walk) }

  proof unwatched_trails_end_apart(terrain, trails)

  trails.map(trail => trail.end)
}
