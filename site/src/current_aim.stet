// The aim that the next throw will have, and the drag that's setting it.
import ./rules/aim { Aim }
import ./rules/vector { Vector }

// A drag's aim is none while the pointer is on the ball.
data Drag { pointer: Int, aim: Aim? }

var settled = Aim {}
var drag: Drag? = none

// A drag shows its own aim, which is kept only if it ends in a throw.
pub live shown = @drag?.aim else @settled
pub live is_calling_off = @drag is some(drag) and drag.aim is none

pub fn set(chosen: Aim) {
  // Whatever the pointer is doing, this is the aim that's then shown, and that a throw would have.
  claim @shown == chosen

  let_go()
  @settled = chosen
}

pub fn is_held_by(pointer: Int) -> Bool { @drag?.pointer == pointer }

// Only the first finger down gets to aim.
pub fn take_hold(pointer: Int, point: Vector) {
  if @drag is none { @drag = Drag { pointer, aim: Aim.toward(point) } }
}

pub fn move(pointer: Int, point: Vector) {
  if is_held_by(pointer) { @drag = Drag { pointer, aim: Aim.toward(point) } }
}

pub fn let_go() { @drag = none }
