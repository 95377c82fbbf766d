// How many customers a layout draws in a day. Each of them buys one banana.
import ./grid { Spot }
import ./layout { Fruit, Layout, banana_stand, footpaths }
import ./paths { explore }

pub const customers_a_fruit = 2

pub data Crowd { variety: Int, shade: Int, lanterns: Int }

pub fn Crowd.total(self) -> Int { @variety + @shade + @lanterns }

pub fn crowd_for(layout: Layout) -> Crowd {
  Crowd {
    variety: customers_a_fruit * fruits_on_sale(layout).size,
    shade: unbroken_shade(layout).size,
    lanterns: layout.stalls().count(stall => layout.is_lit(stall)),
  }
}

pub fn fruits_on_sale(layout: Layout) -> List<Fruit> {
  pieces = layout.pieces.values()
  Fruit.all.filter(fruit => pieces.any(piece => piece is :stall(sold, _) and sold == fruit))
}

// The squares that someone at the banana counter can walk to without stepping into the sun.
pub fn unbroken_shade(layout: Layout) -> List<Spot> {
  counter = layout.counter_of(banana_stand) else return []
  shaded = layout.walkways().filter(spot => layout.is_shaded(spot))

  // With no watchers, the search finds just one trail to each square.
  explore(footpaths(shaded, counter)).map(trail => trail.end)
}
