// The two worlds, and the mirror between them.
//
// Everything is described the right way up, by its height above the water, whichever world it's in.
// So the game has just one ball, which is in both worlds at once, and its two pictures can't drift
// apart. Only `World.show` turns the reflection upside down.
import json { Json }
import ./vector { Vector }

pub const width = 1200.0

// From the water to the roof. The picture is twice this high.
pub const height = 380.0

pub type World = courtyard | reflection
pub World is Json

pub fn World.other(self) -> World {
  if self == :courtyard { :reflection } else { :courtyard }
}

// Where a point of this world is in the picture, whose y is 0 at the waterline and negative below.
pub fn World.show(self, point: Vector) -> Vector {
  match self {
    :courtyard => point
    :reflection => Vector { x: point.x, y: -point.y }
  }
}

// The two pictures of a point are exactly above one another, and equally far from the waterline.
pub proof fn pictures_are_mirror_images(point: Vector) {
  require point.x.is_finite(), point.y.is_finite()

  claim World.courtyard.show(point) == point
  claim World.reflection.show(point).x == point.x
  claim World.reflection.show(point).y == -point.y
}

expect World.reflection.show(Vector { x: 7.0, y: 20.0 }) == Vector { x: 7.0, y: -20.0 }
