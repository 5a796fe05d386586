// The drag that's moving or resizing the selected piece. It changes nothing until it's let go, so
// it's one step for Undo, or none.
import ./rules/design { Design }
import ./rules/grip { Grip, grip_at, pulled, snapped }
import ./rules/piece { Piece }
import ./rules/vector { Vector }
import ./workshop

// In the screen's pixels, how far a press may miss a piece, and how far a tap may slip.
const mouse_slack = 10.0
const finger_slack = 22.0
const finger_slip = 5.0

// The pointer asks for `wanted`, and `shown` has the latest piece that kept to the limits.
data Drag {
  pointer: Int,
  index: Int,
  grip: Grip,
  start: Vector,
  slip: F64,
  wanted: Piece,
  shown: Design,
}

var drag: Drag? = none

// What the picture and the numbers show.
pub live design = @drag?.shown else workshop.design
pub live piece: Piece? = workshop.selected.map(index => copy @design.pieces[index])
pub live is_refused = @drag is some(drag) and drag.shown.pieces[drag.index] != drag.wanted

// Only the first finger down gets to drag. `pixel` is a screen pixel's size in the picture.
pub fn take_hold(event: PointerEvent, point: Vector, pixel: F64) {
  if @drag is not none { return }
  slack = pixel * (if event.touch { finger_slack } else { mouse_slack })
  held = grip_at(workshop.design.pieces, workshop.selected, point, slack)
  workshop.select(held.map(it => it.0))
  (index, grip) = held else return
  @drag = Drag {
    pointer: event.id,
    index,
    grip,
    start: point,
    slip: if event.touch { pixel * finger_slip } else { 0.0 },
    wanted: workshop.design.pieces[index],
    shown: workshop.design,
  }
}

pub fn move(pointer: Int, point: Vector) {
  held = @drag else return
  if held.pointer != pointer or point.distance_to(held.start) < held.slip { return }
  wanted = pulled_piece(held, point)
  @drag = Drag { ..held, slip: 0.0, wanted, shown: workshop.preview(wanted) else held.shown }
}

fn pulled_piece(held: Drag, point: Vector) -> Piece {
  original = workshop.design.pieces[held.index]
  pull = original.world.show(point - held.start)
  (across, up) = (snapped(pull.x), snapped(pull.y))
  free = Piece { ..original, form: pulled(original.form, held.grip, across, up) }

  // A pillar often stands in the water or meets the roof, and no hand moves exactly level.
  is_sideways = held.grip == :whole and 2 * up.abs() < across.abs()
  if is_sideways and free.form is :pillar(_, _, _) and workshop.preview(free) is none {
    return Piece { ..original, form: pulled(original.form, :whole, across, 0) }
  }

  free
}

pub fn release(pointer: Int) {
  held = @drag else return
  if held.pointer == pointer { workshop.replace_selected(held.wanted) }
}

pub fn cancel(pointer: Int) {
  if @drag?.pointer == pointer { let_go() }
}

pub fn let_go() { @drag = none }
