// Draws the ball, in whichever world the pen is in.
import browser
import ../rules/ball { radius }
import ../rules/vector { Vector }
import ./pen { Pen, disc, glow, isolated, placed, ring, stroke_path }

const ball_color = "#e3342f"

// The ball is the one thing that the pool reflects faithfully.
pub fn draw(pen: Pen, position: Vector) {
  placed(pen, position, () => {
    glow(pen, Vector {}, radius * 2.4, "#ff7a5c", 0.45)
    disc(pen, Vector {}, radius, ball_color)
    isolated(pen, () => {
      // It turns as though it had rolled here.
      pen.rotate(-position.x / radius / 3.0)
      stroke_path(pen, "M-7 10Q-1 0-7-10M7 10Q1 0 7-10", 2.2, "#fff3d6")
    })

    ring(pen, Vector {}, radius - 0.5, 1.5, "#6b1512")
  })
}
