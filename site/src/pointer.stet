// What the pointer does on the picture: it drags a piece, drops a pebble or aims a throw.
import ./current_aim
import ./double_press
import ./dragging
import ./game
import ./rules/vector { Vector }
import ./rules/world { height, width }

pub fn press(event: PointerEvent) {
  if event.button != 0 or double_press.is_second_press(event) { return }
  point = point_of(event)
  if game.is_building {
    dragging.take_hold(event, point, width / event.width)
  } else if game.can_drop_pebble {
    // A browser can give the canvas a touch that's just outside it.
    game.drop_pebble(point.x.clamp(0.0, width))
  } else {
    current_aim.take_hold(event.id, point)
  }
}

pub fn move(event: PointerEvent) {
  dragging.move(event.id, point_of(event))
  current_aim.move(event.id, point_of(event))
}

pub fn cancel(event: PointerEvent) {
  dragging.cancel(event.id)
  current_aim.let_go()
}

pub fn release(event: PointerEvent) {
  dragging.release(event.id)
  if not current_aim.is_held_by(event.id) { return }
  if current_aim.is_calling_off { current_aim.let_go() } else { game.throw() }
}

// Calls off any drag, of a piece or of the aim.
pub fn let_go() {
  dragging.let_go()
  current_aim.let_go()
}

// A button that's let go in another window is never reported.
task let_go_on_leaving {
  loop {
    await Window.wait_for(["blur"])
    let_go()
  }
}

fn point_of(event: PointerEvent) -> Vector {
  scale = width / event.width
  Vector { x: event.x * scale, y: height - event.y * scale }
}
