// The shoppers, who follow the walks that the rules found from the gate to each stall.
import browser

import ../rules/grid { Spot }
import ../rules/layout { Fruit, banana_stand, gate }
import ../rules/market { Market }
import ./brush { Pen, disc, ink, line, oval, placed, shadow, shape }
import ./fruit { paint_fruit }
import ./pieces { skin_colors }
import ./stage { Point, center, point, scatter }

const clothes: List<Text> = ["#d9485f", "#2f6fb5", "#1f9a7a", "#f0792b", "#8448a8", "#fff6e0"]
const seconds_a_square = 1.1
const seconds_at_counter = 2.5
const seconds_a_dash = 2.4

// How long it takes to serve a whole day's customers.
pub const seconds_of_trade = 4.5

// A trip from the street to a stall and back.
pub data Errand { way: List<Point>, fruit: Fruit, look: Int }
pub data Shopper { place: Point, look: Int, step: F64, bought: Fruit? }

// More customers make a busier square. An errand's look depends only on its stall, so that adding
// one stall doesn't shuffle the shoppers at the others.
pub fn errands_in(market: Market, customers: Int) -> List<Errand> {
  each_stall = customers.ceil_div(max(market.walks.size, 1)).clamp(1, 3)
  market.walks.keys().flat_map(
    stall => List.filled_by(
      each_stall,
      i => errand_to(market, stall, (stall.row * 9 + stall.column) * 3 + i),
    )
  )
}

// One errand for each banana that's sold.
pub fn banana_errands(market: Market, sold: Size) -> List<Errand> {
  List.filled_by(sold, i => errand_to(market, banana_stand, i))
}

fn errand_to(market: Market, stall: Spot, look: Int) -> Errand {
  some(:stall(fruit, _)) = market.layout.pieces.get(stall) else panic("a walk leads to no stall")
  lane = point(scatter(look, 1) * 56.0 - 28.0, scatter(look, 2) * 26.0 + 8.0)
  street = center(gate) + point(0.0, 130.0)
  way = [street] + market.walks[stall].map(spot => center(spot))
  Errand { way: way.map(place => place + lane), fruit, look }
}

// Where the shopper is at this time of day, going round and round.
pub fn Errand.strolling(self, seconds: F64) -> Shopper {
  round_trip = 2.0 * F64(@way.size - 1) * seconds_a_square + seconds_at_counter
  pace = 0.8 + 0.4 * scatter(@look, 4)
  @after((seconds * pace / round_trip + scatter(@look, 3)).floor_mod(1.0), seconds)
}

// The day's customers, who hurry in one after another.
pub fn rushing(errands: [Errand], seconds: F64) -> List<Shopper> {
  gap = (seconds_of_trade - seconds_a_dash) / F64(max(errands.size, 1))
  errands.map(errand => errand.after((seconds - F64(errand.look) * gap) / seconds_a_dash, seconds))
}

// Where the shopper is once `share` of the trip is over.
pub fn Errand.after(self, share: F64, seconds: F64) -> Shopper {
  squares = F64(@way.size - 1)
  wait = seconds_at_counter / seconds_a_square
  gone = share.clamp(0.0, 1.0) * (2.0 * squares + wait)
  along = min(min(gone, 2.0 * squares + wait - gone), squares)
  leg = along.to_int_clamped(0, @way.size - 2)
  Shopper {
    place: @way[leg].toward(@way[leg + 1], along - F64(leg)),
    look: @look,
    step: if along < squares { (seconds * 9.0 + F64(@look)).sin() } else { 0.0 },
    bought: if share > 0.5 { @fruit } else { none },
  }
}

pub fn paint_shopper(pen: Pen, shopper: Shopper) {
  look = shopper.look
  placed(pen, shopper.place, () => {
    oval(pen, shadow, 0.0, 0.0, 9.0, 3.0)
    line(pen, ink, 2.6, "M-3-7v{6.0 + shopper.step * 1.5}M3-7v{6.0 - shopper.step * 1.5}")
    pen.translate(0, -shopper.step.abs() * 1.2)
    shape(pen, clothes[look * 5 % 7 % clothes.size], "M-8-5q0-16 8-16t8 16q-8 3-16 0z")
    disc(pen, "#2c1b14", 0.0, -26.0, 6.4)
    disc(pen, skin_colors[look % skin_colors.size], 0.0, -24.0, 5.2)
    if look % 5 == 0 { shape(pen, "#e3b95c", "M-11-26L0-35L11-26q-11 2-22 0z") }
    if shopper.bought is some(fruit) {
      placed(pen, point(8.0, -12.0), () => paint_fruit(pen, fruit))
    }
  })
}
