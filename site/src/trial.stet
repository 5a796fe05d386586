// The latest throw that was tried in the courtyard that's being built. It outlasts its round.
import ./rules/aim { Aim }
import ./rules/throw { Tap, Throw }
import ./rules/vector { Vector }

pub var throw = Throw {}

// Where the ball was at each tick.
pub var path: List<Vector> = []

pub fn note_throw(aim: Aim) {
  @throw = Throw { aim }
  @path = []
}

pub fn note_pebble(tap: Tap) { @throw.taps.push(tap) }
pub fn note_position(position: Vector) { @path.push(position) }
pub fn forget_path() { @path = [] }
