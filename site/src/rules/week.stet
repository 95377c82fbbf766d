// What the week brings: a market to start from, each day's tiles, and a bolder monkey.
import random

import ./grid { Spot, Stride, at }
import ./layout { Fruit, Piece }
import ./market { Market }

// A market's number decides its opening and all of its tiles, so friends can play the same one.
pub type MarketNumber = Int where 1 <= it <= 9999, "Choose a number from 1 to 9999."

pub table Day | title: Str  | reach: Stride | armful: u8 {
  monday      | "Monday"    | 3             | 10
  tuesday     | "Tuesday"   | 3             | 15
  wednesday   | "Wednesday" | 4             | 15
  thursday    | "Thursday"  | 4             | 20
  friday      | "Friday"    | 4             | 20
  saturday    | "Saturday"  | 5             | 25
  sunday      | "Sunday"    | 5             | 25
}

pub fn Day.next(self) -> Day? { Day.all.get(Int(self) + 1) }

// Each opening has a road that's one tile short of the bananas, or already reaches them.
const openings: List<List<(Spot, Piece)>> = [
  [
    (at(0, 2), :tree),
    (at(1, 3), :lanterns),
    (at(2, 4), :tree),
    (at(3, 4), :cloth),
    (at(6, 0), :tree),
    (at(7, 5), :tree),
    (at(6, 2), :stall(:mango, :south)),
  ],
  [
    (at(5, 0), :tree),
    (at(6, 1), :lanterns),
    (at(5, 2), :stall(:melon, :east)),
    (at(1, 1), :tree),
    (at(1, 5), :tree),
    (at(7, 4), :tree),
  ],
  [
    (at(8, 5), :tree),
    (at(7, 4), :cloth),
    (at(6, 3), :tree),
    (at(3, 1), :tree),
    (at(0, 4), :tree),
    (at(2, 5), :stall(:plum, :east)),
  ],
]

// Every week starts with a cloth over the banana counter, for the shade to grow from.
fn first_pieces(number: MarketNumber) -> List<(Spot, Piece)> {
  openings[(number - 1) % openings.size] + [(at(4, 4), Piece.cloth)]
}

pub fn opening(number: MarketNumber) -> Market {
  claim result.layout.pieces.size <= 9

  var market = Market()
  for (spot, piece) in first_pieces(number) {
    market.place(spot, piece) catch _ { panic("an opening breaks the rules at {spot.name()}") }
  }

  market
}

// The fruit that the market opens with comes last.
fn fruit_order(number: MarketNumber) -> List<Fruit> {
  var fruits = Fruit.all.filter(fruit => fruit != :banana), rng = random.new(number)
  rng.shuffle(edit fruits)
  pieces = first_pieces(number)
  fruits.sorted_by(fruit => pieces.any(it => it.1 is :stall(sold, _) and sold == fruit))
}

// Every hand has a cloth, and a stall whose fruit hasn't had its turn yet, until all six have.
// Monday's other tiles are always the same, so that no week starts badly.
pub fn deal(number: MarketNumber, day: Day) -> List<Piece> {
  claim result.size == 5 and result[0] is :stall(_, _) and result[1] == :cloth

  fruits = fruit_order(number)
  always: List<Piece> = [:stall(fruits[Int(day) % fruits.size], :south), :cloth]
  if day == :monday { return always + [:tree, :tree, :lanterns] }

  var rng = random.stream(number, Int(day))
  second_stall = Piece.stall(fruits[rng.below(fruits.size)], :south)
  bag: List<Piece> = [second_stall, :cloth, :cloth, :tree, :tree, :lanterns, :lanterns]
  always + rng.sample(bag, 3)
}

test "a week offers every fruit" (number: MarketNumber) {
  expect Set.of(Day.all.map(day => deal(number, day)[0])).size == 6
}

test "every market opens, and every hand has five tiles and no second banana stand" (
  number: MarketNumber,
  day: Day,
) {
  expect opening(number).layout.stalls().size == 2
  hand = deal(number, day)
  expect hand.size == 5 and hand[0] is :stall(_, _) and hand[1] == :cloth
  expect not hand.any(piece => piece is :stall(:banana, _))
}
