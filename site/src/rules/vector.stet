// A position or a velocity. x runs from the left wall, and y is the height above the water.
pub data Vector { x: F64 = 0.0, y: F64 = 0.0 }
pub Vector is vector

pub fn at(x: F64, y: F64) -> Vector { Vector { x, y } }

pub fn Vector.dot(self, other: Vector) -> F64 { @x * other.x + @y * other.y }
pub fn Vector.length(self) -> F64 { @dot(self).sqrt() }
pub fn Vector.distance_to(self, other: Vector) -> F64 { (other - self).length() }

// The same direction with a length of 1. A vector of zero has no direction, so it points up.
pub fn Vector.unit(self) -> Vector {
  length = @length()
  if length == 0.0 { at(0.0, 1.0) } else { self / length }
}

expect at(3.0, 4.0).length() == 5.0
expect at(0.0, -2.0).unit() == at(0.0, -1.0)
expect Vector {}.unit() == at(0.0, 1.0)
