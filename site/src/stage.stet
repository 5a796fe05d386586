// The canvas, the loop that draws it, and the pointer.
import browser
import ./aiming
import ./double_press
import ./dragging
import ./game
import ./picture/backdrop { Backdrop }
import ./picture/scene { Scene, seconds_into }
import ./picture/sketch { Sketch }
import ./rules/vector { Vector }
import ./rules/world { height, width }
import ./trial

// The number of the canvas's pixels in a unit of the picture. It goes by tenths, so that both of
// the canvas's sides are whole numbers.
var sharpness = fitting_sharpness()

fn fitting_sharpness() -> F64 {
  (across, down) = Window.size()
  fit = min(F64(across) / width, F64(down) / (2.0 * height)) * window.device_pixel_ratio
  (fit * 10.0).round().clamp(6.0, 20.0) / 10.0
}

task follow_window {
  loop {
    await Window.wait_for(["resize"])
    @sharpness = fitting_sharpness()
  }
}

// The canvases that the picture is made from, and how often the browser has given one back blank,
// after resetting its graphics.
var canvases: List<HTMLCanvasElement> = []
var resets = 0

task count_resets {
  restart on @canvases

  for canvas in @canvases { canvas.on_contextrestored(_ => @resets += 1) }
}

fn animate(canvas: HTMLCanvasElement) {
  pen = canvas.get_context("2d") else return
  loop {
    painted_for = (@sharpness, game.place, @resets)
    canvas.width = (width * @sharpness).round()
    canvas.height = (2.0 * height * @sharpness).round()
    backdrop = Backdrop(game.round.courtyard, @sharpness)
    @canvases = [canvas] + backdrop.sheets()
    while (@sharpness, game.place, @resets) == painted_for {
      draw(pen, backdrop)
      _ = await Window.next_frame()
    }
  }
}

fn draw(pen: CanvasRenderingContext2D, backdrop: Backdrop) {
  scene = Scene {
    round: game.round,
    aim: if aiming.is_calling_off or game.is_building { none } else { aiming.aim },
    trail: game.trail,
    effects: game.effects,
    hint: game.hint,
  }

  scene.draw(pen, backdrop)
  if game.is_building {
    sketch = Sketch {
      courtyard: dragging.design.courtyard(),
      path: trial.path,
      selected: dragging.piece,
      is_refused: dragging.is_refused,
      pixel: width / F64(max(pen.canvas.client_width, 1)),
    }

    sketch.draw(pen, seconds_into(game.round))
  }
}

fn press(event: PointerEvent) {
  if event.button != 0 or double_press.is_second_press(event) { return }
  point = point_of(event)
  if game.is_building {
    dragging.take_hold(event, point, width / event.width)
  } else if game.can_drop_pebble {
    // A browser can give the canvas a touch that's just outside it.
    game.drop_pebble(point.x.clamp(0.0, width))
  } else {
    aiming.take_hold(event.id, point)
  }
}

fn move(event: PointerEvent) {
  dragging.move(event.id, point_of(event))
  aiming.move(event.id, point_of(event))
}

fn cancel(event: PointerEvent) {
  dragging.cancel(event.id)
  aiming.let_go()
}

fn release(event: PointerEvent) {
  dragging.release(event.id)
  if not aiming.is_held_by(event.id) { return }
  if aiming.is_calling_off { aiming.let_go() } else { game.throw() }
}

fn point_of(event: PointerEvent) -> Vector {
  scale = width / event.width
  Vector { x: event.x * scale, y: height - event.y * scale }
}

pub view Stage() {
  <canvas
    role="img"
    aria-label="A courtyard above a pool"
    on.mount={await animate(element)}
    on.pointerdown={press(event)}
    on.pointermove={move(event)}
    on.pointerup={release(event)}
    on.pointercancel={cancel(event)}
  ></canvas>
}
