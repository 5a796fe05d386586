// The latest throw that was tried in the courtyard that's being built. It outlasts its round.
import ./rules/vector { Vector }

// Where the ball was at each tick.
pub var path: List<Vector> = []

pub fn note_throw() { @path = [] }
pub fn note_position(position: Vector) { @path.push(position) }
pub fn forget() { @path = [] }
