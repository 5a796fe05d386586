// Puts a frame of the picture together.
import browser
import ../rules/world { World, height, width }
import ./backdrop { Backdrop }
import ./pen { Pen, box, in_world }

pub fn draw(pen: Pen, backdrop: Backdrop) {
  sharpness = F64(pen.canvas.width) / width
  pen.set_transform(sharpness, 0, 0, -sharpness, 0, height * sharpness)
  pen.line_cap = :round
  pen.line_join = :round

  for world in World.all { in_world(pen, world, () => backdrop.draw(pen, world)) }
  box(pen, 0.0, -1.0, width, 2.0, "#e8fbff")
}
