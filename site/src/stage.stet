// The canvas, and the loop that draws it.
import browser
import ./current_aim
import ./dragging
import ./game
import ./picture/backdrop { Backdrop }
import ./picture/scene { Scene, seconds_into }
import ./picture/sketch { Sketch }
import ./pointer
import ./rules/world { height, width }
import ./trial

// The number of the canvas's pixels in a unit of the picture. It goes by tenths, so that both of
// the canvas's sides are whole numbers.
var sharpness = fitting_sharpness()

fn fitting_sharpness() -> F64 {
  (across, down) = Window.size()
  fit = min(F64(across) / width, F64(down) / (2.0 * height)) * window.device_pixel_ratio
  (fit * 10.0).round().clamp(6.0, 20.0) / 10.0
}

task follow_window {
  loop {
    await Window.wait_for(["resize"])
    @sharpness = fitting_sharpness()
  }
}

// The canvases that the picture is made from, and how often the browser has given one back blank,
// after resetting its graphics.
var canvases: List<HTMLCanvasElement> = []
var resets = 0

task count_resets {
  restart on @canvases

  for canvas in @canvases { canvas.on_contextrestored(_ => @resets += 1) }
}

fn animate(canvas: HTMLCanvasElement) {
  pen = canvas.get_context("2d") else return
  loop {
    painted_for = (@sharpness, game.place, @resets)
    canvas.width = (width * @sharpness).round()
    canvas.height = (2.0 * height * @sharpness).round()
    backdrop = Backdrop(game.round.courtyard, @sharpness)
    @canvases = [canvas] + backdrop.sheets()
    while (@sharpness, game.place, @resets) == painted_for {
      draw(pen, backdrop)
      _ = await Window.next_frame()
    }
  }
}

fn draw(pen: CanvasRenderingContext2D, backdrop: Backdrop) {
  scene = Scene {
    round: game.round,
    aim: if current_aim.is_calling_off or game.is_building { none } else { current_aim.shown },
    trail: game.trail,
    effects: game.effects,
    hint: game.hint,
  }

  scene.draw(pen, backdrop)
  if game.is_building {
    sketch = Sketch {
      courtyard: dragging.design.courtyard(),
      path: trial.path,
      selected: dragging.piece,
      is_refused: dragging.is_refused,
      pixel: width / F64(max(pen.canvas.client_width, 1)),
    }

    sketch.draw(pen, seconds_into(game.round))
  }
}

pub view Stage() {
  <canvas
    role="img"
    aria-label="A courtyard above a pool"
    on.mount={await animate(element)}
    on.pointerdown={pointer.press(event)}
    on.pointermove={pointer.move(event)}
    on.pointerup={pointer.release(event)}
    on.pointercancel={pointer.cancel(event)}
  ></canvas>
}
