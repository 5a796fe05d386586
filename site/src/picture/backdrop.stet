// The parts of the picture that stay still, which are painted once for each courtyard.
import browser
import ../rules/world { World, height, width }
import ./pen { Pen }
import ./scenery

// Each sheet is the size of one world, and holds it the right way up for a pen whose y points up.
pub data Backdrop { courtyard: HTMLCanvasElement, reflection: HTMLCanvasElement }

// `sharpness` is the number of pixels in a unit of the picture.
pub fn Backdrop.new(seed: Int, sharpness: F64) -> Backdrop {
  Backdrop {
    courtyard: sheet(sharpness, pen => scenery.paint(pen, :courtyard, seed)),
    reflection: sheet(sharpness, pen => scenery.paint(pen, :reflection, seed)),
  }
}

pub fn Backdrop.draw(self, pen: Pen, world: World) {
  pen.draw_image(if world == :courtyard { @courtyard } else { @reflection }, 0, 0, width, height)
}

fn sheet(sharpness: F64, paint: fn(Pen)) -> HTMLCanvasElement {
  canvas = document.create_element("canvas")
  canvas.width = (width * sharpness).round()
  canvas.height = (height * sharpness).round()
  if canvas.get_context("2d") is some(pen) {
    pen.scale(sharpness, sharpness)
    paint(pen)
  }

  canvas
}
