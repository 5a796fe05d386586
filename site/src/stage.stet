// The canvas, and the loop that draws it.
import browser
import ./game
import ./picture/backdrop { Backdrop }
import ./picture/scene
import ./rules/world { height, width }

// The number of the canvas's pixels in a unit of the picture. It goes by tenths, so that both of
// the canvas's sides are whole numbers.
var sharpness = fitting_sharpness()

fn fitting_sharpness() -> F64 {
  (across, down) = Window.size()
  fit = min(F64(across) / width, F64(down) / (2.0 * height)) * window.device_pixel_ratio
  (fit * 10.0).round().clamp(6.0, 20.0) / 10.0
}

task follow_window {
  loop {
    await Window.wait_for(["resize"])
    @sharpness = fitting_sharpness()
  }
}

fn animate(canvas: HTMLCanvasElement) {
  pen = canvas.get_context("2d") else return
  loop {
    painted_for = @sharpness
    canvas.width = (width * @sharpness).round()
    canvas.height = (2.0 * height * @sharpness).round()
    backdrop = Backdrop(game.round.courtyard, @sharpness)
    while @sharpness == painted_for {
      scene.draw(pen, backdrop, game.round)
      _ = await Window.next_frame()
    }
  }
}

pub view Stage() {
  <canvas
    role="img"
    aria-label="A courtyard above a pool"
    on.mount={await animate(element)}
  ></canvas>
}
