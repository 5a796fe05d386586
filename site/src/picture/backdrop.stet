// The parts of the picture that stay still, which are painted once for each courtyard.
import browser
import ../rules/courtyard { Courtyard, ledge }
import ../rules/world { World, height, width }
import ./pen { Pen }
import ./scenery
import ./stones

// Each sheet is the size of one world, and holds it the right way up for a pen whose y points up.
pub data Backdrop { courtyard: HTMLCanvasElement, reflection: HTMLCanvasElement }

// `sharpness` is the number of pixels in a unit of the picture.
pub fn Backdrop.new(courtyard: Courtyard, sharpness: F64) -> Backdrop {
  Backdrop {
    courtyard: sheet(sharpness, pen => paint_world(pen, courtyard, :courtyard)),
    reflection: sheet(sharpness, pen => paint_world(pen, courtyard, :reflection)),
  }
}

pub fn Backdrop.draw(self, pen: Pen, world: World) {
  pen.draw_image(if world == :courtyard { @courtyard } else { @reflection }, 0, 0, width, height)
}

fn paint_world(pen: Pen, courtyard: Courtyard, world: World) {
  scenery.paint(pen, world, courtyard.name.bytes.sum(letter => Int(letter)))
  own = courtyard.stones.filter(stone => stone.world == world)
  for stone in own { stones.draw_cords(pen, stone) }
  for stone in own { stones.draw(pen, stone) }
  stones.draw(pen, ledge(world))
}

fn sheet(sharpness: F64, paint: fn(Pen)) -> HTMLCanvasElement {
  canvas = document.create_element("canvas")
  canvas.width = (width * sharpness).round()
  canvas.height = (height * sharpness).round()
  if canvas.get_context("2d") is some(pen) {
    pen.scale(sharpness, sharpness)
    paint(pen)
  }

  canvas
}
