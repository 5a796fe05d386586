// Draws a courtyard that's being built, over a frame that has no stones or prizes of its own.
import browser
import ../rules/courtyard { Courtyard }
import ./pen { Pen, in_world }
import ./pieces
import ./stones

pub data Sketch { courtyard: Courtyard }

pub fn Sketch.draw(self, pen: Pen, seconds: F64) {
  for stone in @courtyard.stones {
    in_world(pen, stone.world, () => stones.draw_cords(pen, stone))
  }

  for stone in @courtyard.stones { in_world(pen, stone.world, () => stones.draw(pen, stone)) }
  for prize in @courtyard.prizes { pieces.draw_prize(pen, prize, seconds) }
}
