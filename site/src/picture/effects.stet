// The flashes and the spray that follow an event. Each is drawn from its age alone.
import browser
import math { pi, tau }
import ../rules/ball { ticks_a_second }
import ../rules/bounce { Hit }
import ../rules/flight { Event }
import ../rules/prize { Prize }
import ../rules/vector { Vector, at }
import ../rules/world { World }
import ./pen { Pen, disc, faded, glow, in_world, line, placed, ring, toward }
import ./prizes
import ./stones

const lasting_ticks = ticks_a_second * 4 / 5

pub data Effect { event: Event, tick: Int }

pub fn Effect.is_over(self, now: Int) -> Bool { now - @tick >= lasting_ticks }

pub fn Effect.draw(self, pen: Pen, now: Int) {
  // This goes from 0 to 1.
  age = F64(now - @tick) / F64(lasting_ticks)
  match @event {
    :hit(hit) => draw_hit(pen, hit, age)
    :hit_wall(point, _) => draw_knock(pen, point, age)
    :skipped(x) | :sank(x) => draw_spray(pen, x, 1.0, age)
    :dripped(x) | :dropped_pebble(x) => draw_spray(pen, x, 0.7, age)
    :collected(prize) => draw_burst(pen, prize, age)
  }
}

// The stone lights up, and its outline shows for a moment in the world where there's only air.
fn draw_hit(pen: Pen, hit: Hit, age: F64) {
  outline = stones.outline(hit.stone.shape)
  strength = (1.0 - age) * min(hit.speed / 200.0, 1.0)
  in_world(pen, hit.stone.world, () => {
    pen.fill_style = faded("#ffffff", 0.7 * strength * (1.0 - age))
    pen.fill(outline)
  })

  in_world(pen, hit.stone.world.other(), () => {
    color = if hit.stone.world == :courtyard { "#ff9f7d" } else { "#14788c" }
    pen.fill_style = faded(color, 0.16 * strength)
    pen.fill(outline)
    pen.set_line_dash([3, 7])
    pen.line_width = 2
    pen.stroke_style = faded(color, 0.8 * strength)
    pen.stroke(outline)
  })

  draw_knock(pen, hit.point, age)
}

fn draw_knock(pen: Pen, point: Vector, age: F64) {
  for world in World.all {
    ring(pen, world.show(point), 6.0 + 34.0 * age.sqrt(), 3.0, faded("#ffffff", 1.0 - 2.0 * age))
  }
}

fn draw_spray(pen: Pen, x: F64, size: F64, age: F64) {
  for i in 0..17 {
    launch = toward(pi / 2.0 + F64(i - 8) * 0.075, size * (190.0 + F64(i * 37 % 11) * 16.0))
    place = at(x, 0.0) + launch * age - at(0.0, 340.0 * size * age * age)
    if place.y < 0.0 { continue }
    radius = size * (2.0 + F64(i % 3))
    disc(pen, place, radius, faded("#3aa9dc", 1.2 - age))
    disc(pen, World.reflection.show(place), radius, faded("#e8fbff", 0.8 - age))
  }
}

fn draw_burst(pen: Pen, prize: Prize, age: F64) {
  color = if prize.world == :courtyard { "#e2670f" } else { "#dcebff" }
  spread = 1.0 - (1.0 - age).powi(3)
  placed(pen, prize.world.show(prize.position()), () => {
    glow(pen, Vector {}, 90.0, "#ffffff", 0.8 * (1.0 - spread))
    for i in 0..12 {
      ray = toward(F64(i) * tau / 12.0, if i % 2 == 0 { 1.0 } else { 0.7 })
      line(
        pen,
        ray * (14.0 + 62.0 * spread),
        ray * (30.0 + 48.0 * spread),
        3.0,
        faded(color, 1.0 - age),
      )
    }

    pen.global_alpha = max(1.0 - 3.0 * age, 0.0)
    pen.scale(1.0 + spread, 1.0 + spread)
    prizes.draw_emblem(pen, prize.world, 0.0)
  })
}
