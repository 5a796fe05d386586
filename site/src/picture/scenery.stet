// What stands behind the play: the sky, a town and an arcade. The reflection has the same things by
// night, and gets each of them a little wrong.
import browser
import random
import ../rules/vector { at }
import ../rules/world { World, height, width }
import ./pen { Pen, box, disc, faded, fill_path, glow, oval, placed, stroke_path }

table Light | is_day: Bool | zenith: Str | horizon: Str | orb: Str | town: Str | wall: Str
    | trim: Str | shade: Str | leaf: Str {
  dawn     | true  | "#b3bde6" | "#ffe1d0" | "#fff6ea" | "#e6c6cf" | "#f8e4d2" | "#e3bfae" | "#dab4a8" | "#8aa584"
  noon     | true  | "#86bfcb" | "#fde6b8" | "#fffbe6" | "#e9c9a4" | "#f4d9ab" | "#e2b583" | "#d9a87c" | "#8fa56f"
  sunset   | true  | "#e59fa6" | "#ffd994" | "#fff3cf" | "#e5ac92" | "#f9cf9f" | "#e9a97f" | "#dc9c7c" | "#8f9860"
  midnight | false | "#070c26" | "#1c4a6b" | "#cfe6ff" | "#15294d" | "#1b3a5c" | "#274f75" | "#0f2340" | "#123a4a"
  violet   | false | "#0b0826" | "#3b3a7c" | "#e2dcff" | "#211d52" | "#2a2d62" | "#3b407e" | "#171842" | "#1d3352"
}

const wall_height = 196.0

pub fn paint(pen: Pen, world: World, seed: Int) {
  light = match world {
    :courtyard => [Light.noon, Light.dawn, Light.sunset][seed % 3]
    :reflection => [Light.midnight, Light.violet][seed % 2]
  }

  var dice = random.stream(seed, Int(world))
  paint_sky(pen, light, edit dice)
  paint_town(pen, light, edit dice)
  paint_arcade(pen, light, edit dice)
  paint_vines(pen, light, edit dice)
}

fn between(edit dice: random.Rng, low: F64, high: F64) -> F64 { low + dice.float() * (high - low) }

fn paint_sky(pen: Pen, light: Light, edit dice: random.Rng) {
  sky = pen.create_linear_gradient(0, wall_height - 20.0, 0, height)
  sky.add_color_stop(0, light.horizon)
  sky.add_color_stop(1, light.zenith)
  pen.fill_style = sky
  pen.fill_rect(0, 0, width, height)

  glow(
    pen,
    at(between(edit dice, 300.0, 1000.0), 250.0),
    300.0,
    light.orb,
    if light.is_day { 0.9 } else { 0.3 },
  )
  if light.is_day {
    for i in 0..5 {
      paint_cloud(
        pen,
        F64(i) * 250.0 + between(edit dice, 30.0, 190.0),
        between(edit dice, 285.0, 350.0),
      )
    }
  } else {
    for _ in 0..170 {
      place = at(between(edit dice, 0.0, width), between(edit dice, wall_height, height))
      disc(pen, place, between(edit dice, 0.4, 1.3), faded(light.orb, between(edit dice, 0.2, 0.8)))
    }
  }
}

fn paint_cloud(pen: Pen, x: F64, y: F64) {
  placed(pen, at(x, y), () => {
    fill_path(pen, "M-62 0Q-60 11-42 9Q-34 25-14 18Q2 33 20 16Q38 20 43 8Q62 11 66 0Z", "#ffffff55")
  })
}

const dome = "M-40 0V26H-32C-48 58-12 66-1.5 84V98H1.5V84C12 66 48 58 32 26H40V0Z"
const tower = "M-11 0V70L-16 76V81H-8V102C-12 112-3 116 0 130C3 116 12 112 8 102V81H16V76L11 70V0Z"
const cypress = "M-9 0C-20 34-8 66 0 96C8 66 20 34 9 0Z"

fn paint_town(pen: Pen, light: Light, edit dice: random.Rng) {
  for i in 0..13 {
    outline =
      dice.choice([dome, tower, cypress, cypress]) else panic("there are outlines to choose")
    size = between(edit dice, 0.6, 1.1)
    placed(pen, at(F64(i) * 95.0 + between(edit dice, 0.0, 50.0), wall_height - 6.0), () => {
      pen.scale(size, size)
      fill_path(pen, outline, if outline == cypress { faded(light.leaf, 0.7) } else { light.town })
    })
  }
}

const horseshoe_arch = "M-38 0V84H-33A43 43 0 1 0 33 84H38V0Z"
const pointed_arch = "M-36 0V88C-40 128-10 134 0 160C10 134 40 128 36 88V0Z"

fn paint_arcade(pen: Pen, light: Light, edit dice: random.Rng) {
  box(pen, 0.0, 0.0, width, wall_height, light.wall)
  box(pen, 0.0, wall_height - 22.0, width, 16.0, light.trim)
  for i in 0..60 {
    placed(pen, at(F64(i) * 20.0 + 10.0, wall_height), () => {
      fill_path(pen, "M-8-1V4H-4V9H4V4H8V-1ZM0-20L6-14L0-8L-6-14Z", light.wall)
    })
  }

  // There's one more arch in the water than there is above it.
  count = if light.is_day { 9 } else { 10 }
  for i in 0..count {
    placed(
      pen,
      at((F64(i) + 0.5) * width / F64(count), 0.0),
      () => paint_arch(pen, light, edit dice),
    )
  }

  box(pen, 0.0, 0.0, width, 12.0, light.trim)
  for i in 0..60 { box(pen, F64(i) * 20.0 + 5.0, 3.0, 10.0, 6.0, light.wall) }
}

fn paint_arch(pen: Pen, light: Light, edit dice: random.Rng) {
  outline = if light.is_day { horseshoe_arch } else { pointed_arch }
  stroke_path(pen, outline, 12.0, light.trim)
  if light.is_day {
    pen.set_line_dash([7, 7])
    stroke_path(pen, outline, 9.0, light.wall)
    pen.set_line_dash([])
  }

  fill_path(pen, outline, light.shade)
  if not dice.chance(0.55) { return }
  if light.is_day { paint_potted_tree(pen, light) } else { paint_lit_window(pen, light) }
}

fn paint_potted_tree(pen: Pen, light: Light) {
  fill_path(pen, "M-8 12L-12 30H-1.5V52H1.5V30H12L8 12Z", "#c48b63")
  for puff in [at(-9.0, 60.0), at(9.0, 60.0), at(0.0, 71.0)] { disc(pen, puff, 13.0, "#aaa671") }
  for fruit in [at(-10.0, 58.0), at(3.0, 72.0), at(10.0, 57.0)] {
    disc(pen, fruit, 2.2, light.wall)
  }
}

fn paint_lit_window(pen: Pen, light: Light) {
  glow(pen, at(0.0, 72.0), 52.0, "#ffb860", 0.2)
  fill_path(pen, "M-10 52V80Q-10 92 0 98Q10 92 10 80V52Z", "#ffc47855")
  stroke_path(pen, "M0 52V98M-10 66H10M-10 80H10", 1.5, light.shade)
}

// Creepers hang from the roof, and are longest in the corners.
fn paint_vines(pen: Pen, light: Light, edit dice: random.Rng) {
  blossom = if light.is_day { "#e7798b" } else { "#6f7fd0" }
  for i in 0..=80 {
    x = F64(i) * 15.0
    length = between(edit dice, 0.2, 1.0) * (14.0 + 110.0 * (2.0 * x / width - 1.0).powi(8))
    for leaf in 0..=(length / 6.0).to_int_clamped(0, 30) {
      place = at(x + between(edit dice, -5.0, 5.0), height - F64(leaf) * 6.0)
      if dice.chance(0.25) {
        disc(pen, place, 3.2, blossom)
      } else {
        oval(pen, place, 4.0, 5.5, light.leaf)
      }
    }
  }
}
