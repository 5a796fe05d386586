// Draws a courtyard that's being built, over a frame that has no stones or prizes of its own.
import browser
import ../rules/courtyard { Courtyard }
import ../rules/grip { handles, prize_radius }
import ../rules/piece { Piece }
import ../rules/vector { Vector }
import ../rules/world { World }
import ./paths
import ./pen { Pen, disc, in_world, ring }
import ./prizes
import ./stones

// `is_refused` is true while a drag asks for a place that breaks a limit. `pixel` is the size of a
// screen pixel, by which the marks stay easy to see on a phone.
pub data Sketch {
  courtyard: Courtyard,
  path: [Vector],
  selected: Piece?,
  is_refused: Bool,
  pixel: F64,
}

pub fn Sketch.draw(self, pen: Pen, seconds: F64) {
  for stone in @courtyard.stones {
    in_world(pen, stone.world, () => stones.draw_cords(pen, stone))
  }

  for stone in @courtyard.stones { in_world(pen, stone.world, () => stones.draw(pen, stone)) }
  for world in World.all {
    in_world(pen, world, () => paths.draw_tried_path(pen, world, @path, @pixel))
  }

  for prize in @courtyard.prizes { prizes.draw(pen, prize, seconds) }
  if @selected is some(piece) {
    in_world(pen, piece.world, () => @draw_selection(pen, piece))
  }
}

// Each mark is dark with a light line on it, so that it shows by day and by night.
fn Sketch.draw_selection(self, pen: Pen, piece: Piece) {
  outline = stones.outline(match piece.prize() {
    some(prize) => :disc(prize.position(), prize_radius + 6.0 * @pixel)
    none => piece.stone()?.shape else panic("a piece is a prize or a stone")
  })

  light = if @is_refused { "#ff4d4d" } else { "#ffffff" }
  for (color, thickness) in [("#0c1224", 5.0), (light, 2.5)] {
    pen.stroke_style = color
    pen.line_width = thickness * @pixel
    pen.stroke(outline)
  }

  for (_, place) in handles(piece.form) {
    disc(pen, place, 6.0 * @pixel, light)
    ring(pen, place, 6.0 * @pixel, 2.0 * @pixel, "#0c1224")
  }
}
