// Draws where the ball is going, and where it has been.
import browser
import ../rules/aim { Aim, paw }
import ../rules/rehearsal { Rehearsal }
import ../rules/vector { Vector, at }
import ../rules/world { World }
import ./pen { Pen, disc, faded, isolated, line, oval, ring }

table ink(world: World) -> Str {
  :courtyard  => "#7a1f14"
  :reflection => "#ffd9c9"
}

// The dots march forward, and fade where the glimpse ends.
pub fn draw_glimpse(pen: Pen, world: World, path: [Vector], ticks: Int) {
  for i in ticks / 6 % 10..path.size by 10 {
    strength = min(F64(path.size - i) / 50.0, 0.9)
    disc(pen, path[i], 3.0, faded(ink(world), strength))
  }
}

// The place that the pointer would have to be, to make this throw.
pub fn draw_handle(pen: Pen, aim: Aim) {
  line(pen, paw, aim.target(), 1.5, faded(ink(:courtyard), 0.3))
  disc(pen, aim.target(), 9.0, "#ffffffaa")
  ring(pen, aim.target(), 9.0, 2.0, ink(:courtyard))
}

// The latest throw stays as a faint line, to aim the next one by.
pub fn draw_trail(pen: Pen, world: World, trail: [Vector]) {
  stroke_along(pen, trail, 1.5, faded(ink(world), 0.25))
}

// In the workshop it's bolder, to hang prizes along. `pixel` is the size of a screen pixel.
pub fn draw_tried_path(pen: Pen, world: World, path: [Vector], pixel: F64) {
  stroke_along(pen, path, max(4.0, 2.0 * pixel), ink(world))
}

// A ribbon along the whole throw, with a pebble wherever one should be dropped. If a pebble has a
// place of its own, a dotted line leads to a ring on the water there.
pub fn draw_hint(pen: Pen, world: World, hint: Rehearsal) {
  stroke_along(pen, hint.path, 12.0, if world == :courtyard { "#14788c55" } else { "#f6c96444" })
  for tap in hint.taps {
    x = tap.x else continue
    moment = hint.path[tap.tick]
    isolated(pen, () => {
      pen.set_line_dash([1, 9])
      line(pen, moment, at(x, 0.0), 4.0, if world == :courtyard { "#4b5563" } else { "#d1d5db" })
    })

    disc(pen, at(x, 0.0), 20.0, "#ffffff")
    ring(pen, at(x, 0.0), 13.0, 8.0, "#6b7280")
  }

  for tap in hint.taps {
    oval(pen, hint.path[tap.tick], 15.0, 11.0, "#ffffff")
    oval(pen, hint.path[tap.tick], 12.0, 8.0, "#6b7280")
  }
}

fn stroke_along(pen: Pen, path: [Vector], thickness: F64, color: Str) {
  pen.begin_path()
  for i in 0..path.size by 2 { pen.line_to(path[i].x, path[i].y) }
  pen.line_width = thickness
  pen.stroke_style = color
  pen.stroke()
}

// A comet's tail, over the last moments of the trail.
pub fn draw_streak(pen: Pen, trail: [Vector]) {
  recent = trail[max(trail.size - 40, 0)..]
  for i, position in recent {
    disc(pen, position, 11.0 * F64(i) / F64(recent.size), "#ff7a5c14")
  }
}
