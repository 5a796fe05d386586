// The canvas, the loop that draws it, and the pointer.
import browser
import ./game
import ./picture/backdrop { Backdrop }
import ./picture/scene { Scene }
import ./rules/aim { Aim }
import ./rules/vector { Vector }
import ./rules/world { height, width }

// The number of the canvas's pixels in a unit of the picture. It goes by tenths, so that both of
// the canvas's sides are whole numbers.
var sharpness = fitting_sharpness()

fn fitting_sharpness() -> F64 {
  (across, down) = Window.size()
  fit = min(F64(across) / width, F64(down) / (2.0 * height)) * window.device_pixel_ratio
  (fit * 10.0).round().clamp(6.0, 20.0) / 10.0
}

task follow_window {
  loop {
    await Window.wait_for(["resize"])
    @sharpness = fitting_sharpness()
  }
}

fn animate(canvas: HTMLCanvasElement) {
  pen = canvas.get_context("2d") else return
  loop {
    painted_for = (@sharpness, game.place)
    canvas.width = (width * @sharpness).round()
    canvas.height = (2.0 * height * @sharpness).round()
    backdrop = Backdrop(game.round.courtyard, @sharpness)
    while (@sharpness, game.place) == painted_for {
      draw(pen, backdrop)
      _ = await Window.next_frame()
    }
  }
}

fn draw(pen: CanvasRenderingContext2D, backdrop: Backdrop) {
  aim: Aim? = if game.is_calling_off { none } else { game.shown_aim }
  Scene { round: game.round, aim, trail: game.trail, effects: game.effects, hint: game.hint }.draw(
    pen, backdrop,
  )
}

fn point_of(event: PointerEvent) -> Vector {
  scale = width / event.width
  Vector { x: event.x * scale, y: height - event.y * scale }
}

pub view Stage() {
  <canvas
    role="img"
    aria-label="A courtyard above a pool"
    on.mount={await animate(element)}
    on.pointerdown={if event.button == 0 { game.press(event.id, point_of(event)) }}
    on.pointermove={game.drag(event.id, point_of(event))}
    on.pointerup={game.release(event.id)}
    on.pointercancel={game.let_go()}
  ></canvas>
}
