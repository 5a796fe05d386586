// Draws stones, the right way up. They're dark against the day, and pale against the night.
import browser
import math { tau }
import ../rules/shape { Shape }
import ../rules/stone { Stone }
import ../rules/vector { Vector, at }
import ../rules/world { World, height }
import ./pen { Pen, box, disc, faded, fill_path, isolated, line, placed, ring, toward }

table Finish | body: Str | light: Str | dark: Str | inlay: Str | metal: Str {
  sandstone  | "#a3402c" | "#c8603f"  | "#5f2119" | "#f8dfae"  | "#1f7a78"
  marble     | "#9fe3dc" | "#e2fff8"  | "#3f8f9c" | "#1d5670"  | "#b9a2f2"
}

pub fn draw(pen: Pen, stone: Stone) {
  finish = if stone.world == :courtyard { Finish.sandstone } else { Finish.marble }
  match stone.shape {
    :disc(center, radius) => draw_gong(pen, finish, center, radius)
    :polygon([low, _, high, _]) if stone.kind == :pillar => draw_pillar(pen, finish, low, high)
    :polygon(corners) => draw_slab(pen, finish, corners)
  }

  pen.stroke_style = finish.dark
  pen.line_width = 2
  pen.stroke(outline(stone.shape))
}

// What a stone hangs by, if it doesn't stand in the water. A ball goes past these.
pub fn draw_cords(pen: Pen, stone: Stone) {
  color = if stone.world == :courtyard { "#5f211940" } else { "#9fe3dc30" }
  match stone.shape {
    :disc(center, _) => line(pen, center, at(center.x, height), 1.5, color)
    :polygon([low, _, right, left]) if low.y > 0.0 => {
      for share in [0.15, 0.85] {
        hook = left + (right - left) * share
        line(pen, hook, at(hook.x, height), 1.5, color)
      }
    }
    else => {}
  }
}

pub fn outline(shape: Shape) -> Path2D {
  path = Path2D()
  match shape {
    :disc(center, radius) => path.arc(center.x, center.y, radius, 0, tau)
    :polygon(corners) => for corner in corners { path.line_to(corner.x, corner.y) }
  }

  path.close_path()
  path
}

fn draw_pillar(pen: Pen, finish: Finish, low: Vector, high: Vector) {
  size = high - low
  box(pen, low.x, low.y, size.x, size.y, finish.body)
  box(pen, low.x + 3.0, low.y, 7.0, size.y, finish.light)
  box(pen, high.x - 7.0, low.y, 7.0, size.y, faded(finish.dark, 0.4))
  for share in [0.36, 0.64] {
    box(pen, low.x + size.x * share - 0.75, low.y, 1.5, size.y, faded(finish.dark, 0.4))
  }

  for y in [low.y, high.y - 16.0] {
    box(pen, low.x, y, size.x, 16.0, finish.dark)
    box(pen, low.x, y + 1.5, size.x, 13.0, finish.light)
    draw_inlay(pen, finish, at(low.x, y + 8.0), at(high.x, y + 8.0))
  }
}

// A slab's last two corners are the ends of its upper face.
fn draw_slab(pen: Pen, finish: Finish, corners: [Vector]) {
  [.., right, left] = corners else return
  along = (right - left).unit()
  under = at(along.y, -along.x)
  isolated(pen, () => {
    pen.clip(outline(:polygon(corners)))
    pen.fill_style = finish.body
    pen.fill(outline(:polygon(corners)))
    line(pen, left, right, 9.0, finish.light)
    draw_inlay(pen, finish, left + under * 11.5, right + under * 11.5)
    if corners[0].y == 0.0 { draw_niches(pen, finish, left, right) }
  })
}

// A slab that stands in the water is carved like the arcade behind it.
fn draw_niches(pen: Pen, finish: Finish, left: Vector, right: Vector) {
  for i in 0..((right.x - left.x) / 40.0).to_int_clamped(0, 30) {
    placed(pen, at(left.x + 20.0 + F64(i) * 40.0, 0.0), () => {
      fill_path(pen, "M-11 0V28Q-11 40 0 47Q11 40 11 28V0Z", faded(finish.dark, 0.55))
    })
  }
}

// A row of studs.
fn draw_inlay(pen: Pen, finish: Finish, from: Vector, to: Vector) {
  count = (from.distance_to(to) / 13.0).to_int_clamped(1, 100)
  for i in 0..count {
    disc(pen, from + (to - from) * ((F64(i) + 0.5) / F64(count)), 2.2, finish.inlay)
  }
}

fn draw_gong(pen: Pen, finish: Finish, center: Vector, radius: F64) {
  disc(pen, center, radius, finish.metal)
  disc(pen, center + at(-0.12, 0.12) * radius, radius * 0.8, "#ffffff22")
  ring(pen, center, radius * 0.58, 1.5, finish.inlay)
  for i in 0..12 {
    disc(pen, center + toward(F64(i) * tau / 12.0, radius * 0.8), 1.8, finish.inlay)
  }

  disc(pen, center, radius * 0.24, finish.inlay)
}
