// Small helpers for drawing. All of the picture is drawn with y pointing up from the waterline.
import browser
import math { tau }
import ../rules/vector { Vector }
import ../rules/world { World }

pub type Pen = CanvasRenderingContext2D

// Draws with the pen's state put back afterward.
pub fn isolated(pen: Pen, draw: fn()) {
  pen.save()
  draw()
  pen.restore()
}

// Draws something that's described the right way up, into one of the worlds.
pub fn in_world(pen: Pen, world: World, draw: fn()) {
  isolated(pen, () => {
    pen.scale(1, world.show(Vector { x: 0.0, y: 1.0 }).y)
    draw()
  })
}

// Draws with the origin moved to `center`.
pub fn placed(pen: Pen, center: Vector, draw: fn()) {
  isolated(pen, () => {
    pen.translate(center.x, center.y)
    draw()
  })
}

pub fn disc(pen: Pen, center: Vector, radius: F64, color: Str) {
  oval(pen, center, radius, radius, color)
}

pub fn oval(pen: Pen, center: Vector, across: F64, up: F64, color: Str) {
  pen.fill_style = color
  pen.begin_path()
  pen.ellipse(center.x, center.y, across, up, 0, 0, tau)
  pen.fill()
}

pub fn ring(pen: Pen, center: Vector, radius: F64, thickness: F64, color: Str) {
  pen.stroke_style = color
  pen.line_width = thickness
  pen.begin_path()
  pen.arc(center.x, center.y, radius, 0, tau)
  pen.stroke()
}

pub fn box(pen: Pen, left: F64, bottom: F64, across: F64, up: F64, color: Str) {
  pen.fill_style = color
  pen.fill_rect(left, bottom, across, up)
}

pub fn line(pen: Pen, from: Vector, to: Vector, thickness: F64, color: Str) {
  pen.stroke_style = color
  pen.line_width = thickness
  pen.begin_path()
  pen.move_to(from.x, from.y)
  pen.line_to(to.x, to.y)
  pen.stroke()
}

// `outline` is in the notation of an SVG path.
pub fn fill_path(pen: Pen, outline: Str, color: Str) {
  pen.fill_style = color
  pen.fill(Path2D(outline))
}

pub fn stroke_path(pen: Pen, outline: Str, thickness: F64, color: Str) {
  pen.stroke_style = color
  pen.line_width = thickness
  pen.stroke(Path2D(outline))
}

// A light that fades out from its middle. `color` has the form "#rrggbb".
pub fn glow(pen: Pen, center: Vector, radius: F64, color: Str, strength: F64) {
  light = pen.create_radial_gradient(center.x, center.y, 0, center.x, center.y, radius)
  light.add_color_stop(0, faded(color, strength))
  light.add_color_stop(0.4, faded(color, strength * 0.4))
  light.add_color_stop(1, faded(color, 0.0))
  pen.fill_style = light
  pen.fill_rect(center.x - radius, center.y - radius, radius * 2.0, radius * 2.0)
}

// Adds an opacity from 0 to 1 to a color of the form "#rrggbb".
pub fn faded(color: Str, opacity: F64) -> Text {
  "{color}{(opacity * 255.0).round().to_int_clamped(0, 255).hex(2)}"
}

pub fn toward(radians: F64, length: F64) -> Vector {
  Vector { x: radians.cos(), y: radians.sin() } * length
}

expect faded("#102030", 0.5) == "#10203080"
