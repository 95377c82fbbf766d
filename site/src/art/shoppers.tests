import ../rules/grid { at }
import ./stage { square_at }

test "shoppers go round a tree and never through it, and leave with what they came for" {
  var market = Market()
  market.place(at(4, 5), :tree)
  errands = banana_errands(market, 20)
  expect errands.size == 20
  for errand in errands {
    squares = List.filled_by(101, i => square_at(errand.after(F64(i) / 100.0, 0.0).place))
    expect squares[0] is none and squares[50] == at(4, 4) and squares[100] is none
    expect not squares.has(at(4, 5))
    expect errand.after(0.2, 0.0).bought is none and errand.after(0.8, 0.0).bought == some(:banana)
  }
}
