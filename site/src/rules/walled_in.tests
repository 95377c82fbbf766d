// A week in market 3 whose first five tiles leave the shoppers just D6, E5, E6 and E7. From then
// on, no stall fits anywhere.
//
//       ABCDEFGHI
//     4 ....B.T..
//     5 T..T#<.#.
//     6 ..>..T..T
//     7 ...>.T...
import ./game { Action }
import ./grid { at }
import ./history { History }

const walling_in: List<Action> = [
  :place(0, at(3, 6), :east), :place(2, at(5, 6), :south), :place(3, at(5, 5), :south),
  :open_market, :let_him_try,
  :place(0, at(5, 4), :west), :place(2, at(3, 4), :south),
  :open_market, :let_him_try,
]

// Wednesday's hand is a mango stall, a cloth, a plum stall, lanterns and a cloth. The tiles in the
// slots that are `spent` go along row 1, and then the market opens.
pub fn walled_in_evening(spent: [Int]) -> History {
  morning = spent.map(slot => Action.place(slot, at(slot, 0), :south))
  History { number: 3, actions: walling_in + morning + [:open_market] }
}
