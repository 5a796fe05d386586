// The obstacles, and how each is made. bounce.stet has what they do to the ball.
import ./shape { Corners, Shape }
import ./vector { Vector, at }
import ./world { World }

pub table StoneKind | springiness: F64 {
  pillar            | 0.78
  slab              | 0.5
  gong              | 0.98
}

pub data Stone { world: World, kind: StoneKind, shape: Shape }

const pillar_width = 40.0
const slab_thickness = 20.0

pub fn block(world: World, kind: StoneKind, low: Vector, high: Vector) -> Stone {
  Stone { world, kind, shape: :polygon([low, at(high.x, low.y), high, at(low.x, high.y)]) }
}

pub fn pillar(world: World, x: F64, bottom: F64, top: F64) -> Stone {
  block(world, :pillar, at(x - pillar_width / 2.0, bottom), at(x + pillar_width / 2.0, top))
}

// A slab whose upper face runs between these two points.
pub fn ramp(world: World, left: Vector, right: Vector) -> Stone {
  Stone { world, kind: :slab, shape: :polygon(ramp_corners(left, right)) }
}

pub fn ramp_corners(left: Vector, right: Vector) -> Corners {
  along = (right - left).unit()
  under = at(along.y, -along.x) * slab_thickness
  [left + under, right + under, right, left]
}

pub fn gong(world: World, center: Vector, size: F64) -> Stone {
  Stone { world, kind: :gong, shape: :disc(center, size) }
}
