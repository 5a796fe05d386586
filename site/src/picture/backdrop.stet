// The parts of the picture that stay still, which are painted ahead and kept.
import browser
import ../rules/courtyard { Courtyard, ledge }
import ../rules/world { World, height, width }
import ./lion
import ./pen { Pen }
import ./scenery
import ./stones

// Each sheet is the size of one world, and holds it the right way up for a pen whose y points up.
// `murk` is the reflection as a splash leaves it.
pub data Backdrop {
  courtyard: HTMLCanvasElement,
  reflection: HTMLCanvasElement,
  murk: HTMLCanvasElement,
}

// So few pixels come out soft when they're stretched, even in a browser that has no blur filter.
const murk_sharpness = 0.25

// `sharpness` is the number of pixels in a unit of the picture.
pub fn Backdrop.new(courtyard: Courtyard, sharpness: F64) -> Backdrop {
  Backdrop {
    courtyard: sheet(sharpness, pen => paint_world(pen, courtyard, :courtyard)),
    reflection: sheet(sharpness, pen => paint_world(pen, courtyard, :reflection)),
    murk: sheet(murk_sharpness, pen => paint_murk(pen, courtyard)),
  }
}

pub fn Backdrop.sheets(self) -> List<HTMLCanvasElement> { [@courtyard, @reflection, @murk] }

pub fn Backdrop.draw(self, pen: Pen, world: World) {
  pen.draw_image(if world == :courtyard { @courtyard } else { @reflection }, 0, 0, width, height)
}

fn paint_world(pen: Pen, courtyard: Courtyard, world: World) {
  // It paints each of this world's stones, and no other stone but the ledge.
  spec due = courtyard.stones.filter(stone => stone.world == world) + [ledge(world)]
  claim stones.draw.calls.size == due.size
  claim before stones.draw(_, drawn) { identical(due.get(stones.draw.calls.size), some(drawn)) }

  scenery.paint(pen, world, seed_of(courtyard))
  own = courtyard.stones.filter(stone => stone.world == world)
  for stone in own { stones.draw_cords(pen, stone) }
  for stone in own { stones.draw(pen, stone) }
  stones.draw(pen, ledge(world))
}

// The stones are only ghosts here, since a ball goes through them.
fn paint_murk(pen: Pen, courtyard: Courtyard) {
  scenery.paint(pen, :reflection, seed_of(courtyard))
  stones.draw(pen, ledge(:reflection))
  pen.line_cap = :round
  lion.draw(pen, :reflection, lion.Pose {})
  pen.fill_style = "#c8fff430"
  for stone in courtyard.stones {
    if stone.world == :reflection { pen.fill(stones.outline(stone.shape)) }
  }
}

// Each courtyard has its own light and skyline, which are the same at every visit.
fn seed_of(courtyard: Courtyard) -> Int { courtyard.name.bytes.sum(letter => Int(letter)) }

fn sheet(sharpness: F64, paint: fn(Pen)) -> HTMLCanvasElement {
  canvas = document.create_element("canvas")
  canvas.width = (width * sharpness).round()
  canvas.height = (height * sharpness).round()
  if canvas.get_context("2d") is some(pen) {
    pen.scale(sharpness, sharpness)
    paint(pen)
  }

  canvas
}
