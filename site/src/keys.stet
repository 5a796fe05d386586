// Playing by the keyboard. One list feeds both the keys and the help.
import widgets/shortcuts { Command, Listener }
import ./aiming
import ./game
import ./sounds

pub type Order =
  | act
  | nudge(angle: Int, power: Int)
  | call_back
  | hint
  | start_over
  | choose
  | mute
  | help

pub const commands: List<Command<Order>> = [
  Command { id: :act, label: "Throw, or drop a pebble under the ball", keys: "space" },
  Command { id: :nudge(1, 0), label: "Aim higher", keys: "up" },
  Command { id: :nudge(-1, 0), label: "Aim lower", keys: "down" },
  Command { id: :nudge(0, 1), label: "Throw harder", keys: "right" },
  Command { id: :nudge(0, -1), label: "Throw softer", keys: "left" },
  Command { id: :call_back, label: "Call the ball back", keys: "escape" },
  Command { id: :hint, label: "Hint, which costs a throw", keys: "h" },
  Command { id: :start_over, label: "Start over", keys: "r" },
  Command { id: :choose, label: "Choose a courtyard", keys: "c" },
  Command { id: :mute, label: "Sound on or off", keys: "m" },
  Command { id: :help, label: "How to play", keys: "?" },
]

var listener = Listener()

pub fn press(event: KeyEvent) {
  if game.is_building { return }
  order = @listener.press(event, commands) else return

  // Holding Space mustn't throw and then spend a pebble.
  if event.repeat and order is not :nudge(_, _) { return }
  match order {
    :act => if game.can_drop_pebble { game.drop_pebble_under_ball() } else { game.throw() }
    :nudge(angle, power) => aiming.set(aiming.aim.nudged(angle, power))
    :call_back => game.call_back()
    :hint => game.ask_for_hint()
    :start_over => game.start_over()
    :choose => game.open(:courtyards)
    :mute => sounds.toggle()
    :help => game.open(:help)
  }
}
