// Playing by the keyboard. One list feeds both the keys and the help.
import widgets/shortcuts { Command, Listener }
import ./current_aim
import ./double_press
import ./dragging
import ./game
import ./rules/piece { grid }
import ./sounds
import ./trial
import ./workshop

pub type Order =
  | act
  | nudge(angle: Int, power: Int)
  | call_back
  | hint
  | start_over
  | move(across: Int, up: Int)
  | select_next
  | flip
  | remove
  | undo
  | let_go
  | try_it
  | go_back
  | choose
  | mute
  | help

const playing: List<Command<Order>> = [
  Command { id: :act, label: "Throw, or drop a pebble under the ball", keys: "space" },
  Command { id: :nudge(1, 0), label: "Aim higher", keys: "up" },
  Command { id: :nudge(-1, 0), label: "Aim lower", keys: "down" },
  Command { id: :nudge(0, 1), label: "Throw harder", keys: "right" },
  Command { id: :nudge(0, -1), label: "Throw softer", keys: "left" },
  Command { id: :call_back, label: "Call the ball back", keys: "escape" },
  Command { id: :hint, label: "Hint, which costs a throw", keys: "h" },
  Command { id: :start_over, label: "Start over", keys: "r" },
]

const building: List<Command<Order>> = [
  Command { id: :select_next, label: "Select the next piece", keys: "n" },
  Command { id: :move(0, grid), label: "Move it up", keys: "up" },
  Command { id: :move(0, -grid), label: "Move it down", keys: "down" },
  Command { id: :move(grid, 0), label: "Move it right", keys: "right" },
  Command { id: :move(-grid, 0), label: "Move it left", keys: "left" },
  Command { id: :flip, label: "Flip it", keys: "f" },
  Command { id: :remove, label: "Remove it", keys: "delete" },
  Command { id: :undo, label: "Undo", keys: "mod+z" },
  Command { id: :let_go, label: "Call off a drag", keys: "escape" },
  Command { id: :try_it, label: "Try it", keys: "t" },
]

const trying = playing.filter(command => command.id != :hint)
  + [Command { id: Order.go_back, label: "Back to building", keys: "b" }]

const everywhere: List<Command<Order>> = [
  Command { id: :choose, label: "Choose a courtyard", keys: "c" },
  Command { id: :mute, label: "Sound on or off", keys: "m" },
  Command { id: :help, label: "How to play", keys: "?" },
]

pub live commands = match game.place {
  :workshop(_) => building + everywhere
  :trial(_, _) => trying + everywhere
  else => playing + everywhere
}

var listener = Listener()

pub fn press(event: KeyEvent) {
  order = @listener.press(event, @commands) else return

  // Holding Space mustn't throw and then spend a pebble.
  if event.repeat and order is not :nudge(_, _) | :move(_, _) { return }
  if double_press.is_second_key(event) and order == :act { return }
  match order {
    :act => if game.can_drop_pebble { game.drop_pebble_under_ball() } else { game.throw() }
    :nudge(angle, power) => current_aim.set(current_aim.shown.nudged(angle, power))
    :call_back => game.call_back()
    :hint => game.ask_for_hint()
    :start_over => game.start_over()
    :move(across, up) => workshop.move(across, up)
    :select_next => workshop.select_next()
    :flip => workshop.flip()
    :remove => workshop.remove()
    :undo => workshop.undo()
    :let_go => dragging.let_go()
    :try_it => trial.start()
    :go_back => trial.end()
    :choose => game.open(:courtyards)
    :mute => sounds.toggle()
    :help => game.open(:help)
  }
}
