// Draws the suns and the moons.
import browser
import math { tau }
import ../rules/prize { Prize }
import ../rules/vector { Vector }
import ../rules/world { World }
import ./pen { Pen, disc, fill_path, glow, placed, ring, stroke_path }

const sun_color = "#ffc21f"
const moon_color = "#f4f8ff"

pub fn draw(pen: Pen, prize: Prize, seconds: F64) {
  placed(pen, prize.world.show(prize.position()), () => {
    draw_emblem(pen, prize.world, seconds + F64(prize.x))
  })
}

// A sun or a moon, at the origin.
pub fn draw_emblem(pen: Pen, world: World, seconds: F64) {
  match world {
    :courtyard => draw_sun(pen, seconds)
    :reflection => draw_moon(pen, seconds)
  }
}

fn draw_sun(pen: Pen, seconds: F64) {
  glow(pen, Vector {}, 44.0, "#ffffff", 0.95)
  pen.rotate(seconds * 0.5)
  for _ in 0..10 {
    pen.rotate(tau / 10.0)
    fill_path(pen, "M-4.5 10L0 22L4.5 10Z", "#e2670f")
  }

  disc(pen, Vector {}, 12.0, sun_color)
  ring(pen, Vector {}, 12.0, 1.8, "#b84a08")
}

fn draw_moon(pen: Pen, seconds: F64) {
  glow(pen, Vector {}, 44.0, "#a9ccff", 0.55 + 0.15 * (seconds * 2.0).sin())
  pen.rotate(0.25 * seconds.sin() - 0.4)

  // The dark edge lets it show in front of a pale stone.
  crescent = "M10 16A19 19 0 1 1 10-16A16.2 16.2 0 1 0 10 16Z"
  stroke_path(pen, crescent, 4.0, "#1b3a5c")
  fill_path(pen, crescent, moon_color)
}
