// Playing by keyboard.
import widgets/shortcuts { Command, Listener }

import ./hand
import ./picture
import ./pointer
import ./rules/grid { Facing }
import ./rules/layout { gate }
import ./session
import ./sheets
import ./turn

pub type Order = pick(slot: Int) | aim(Facing) | turn | put_down | undo | go_on | skip | road | help

pub const commands: List<Command<Order>> = [
  Command { id: :pick(0), label: "Pick up the first tile", keys: "1" },
  Command { id: :pick(1), label: "The second", keys: "2" },
  Command { id: :pick(2), label: "The third", keys: "3" },
  Command { id: :pick(3), label: "The fourth", keys: "4" },
  Command { id: :pick(4), label: "The fifth", keys: "5" },
  Command { id: :aim(:north), label: "Aim north", keys: "up" },
  Command { id: :aim(:south), label: "Aim south", keys: "down" },
  Command { id: :aim(:west), label: "Aim west", keys: "left" },
  Command { id: :aim(:east), label: "Aim east", keys: "right" },
  Command { id: :turn, label: "Turn the stall", keys: "r" },
  Command { id: :put_down, label: "Put down what you're holding", keys: "escape" },
  Command { id: :undo, label: "Undo", keys: "u" },
  Command { id: :go_on, label: "End the turn", keys: "n" },
  Command { id: :skip, label: "Skip the show", keys: "s" },
  Command { id: :road, label: "Monkey's view", keys: "m" },
  Command { id: :help, label: "How to play", keys: "?" },
]

var listener = Listener()

pub fn press(event: KeyEvent) {
  order = @listener.press(event, commands) else return
  if event.repeat and order is not :aim(_) { return }
  match order {
    :pick(slot) => {
      hand.pick_up(slot)
      pointer.aim_at(pointer.aim else gate)
      Window.focus("market")
    }
    :aim(direction) => {
      pointer.nudge(direction)
      Window.focus("market")
    }
    :turn => hand.turn()
    :put_down => hand.put_down()
    :undo => hand.undo()
    :go_on => turn.go_on()
    :skip => session.skip_show()
    :road => picture.toggle_road()
    :help => sheets.open(:help)
  }
}
