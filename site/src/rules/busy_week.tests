// A week in market 2 with three tiles each morning and none in the evenings, up to Saturday's dawn.
import ./game { Action }
import ./grid { at }
import ./history { History }

const mornings: List<List<Action>> = [
  [:place(2, at(5, 5), :south), :place(3, at(3, 6), :south), :place(0, at(6, 0), :east)],
  [:place(0, at(7, 1), :north), :place(1, at(2, 4), :south), :place(2, at(1, 3), :south)],
  [:place(4, at(0, 3), :south), :place(0, at(5, 1), :west), :place(1, at(8, 5), :south)],
  [:place(0, at(7, 2), :south), :place(1, at(6, 3), :south), :place(2, at(2, 2), :south)],
  [:place(2, at(3, 3), :south), :place(0, at(0, 0), :south), :place(1, at(2, 0), :south)],
]

pub fn busy_saturday() -> History {
  History { number: 2, actions: mornings.flat_map(tiles => tiles + [:open_market, :let_him_try]) }
}
