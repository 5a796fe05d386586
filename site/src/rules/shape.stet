// The outlines of stones, and where a ball touches one.
import ./vector { Vector }

// A polygon is convex, and its corners go round counterclockwise.
pub type Shape = disc(center: Vector, radius: F64) | polygon(corners: Corners)
pub type Corners = List<Vector> where it.size >= 3

// `point` is the part of the shape that's nearest to the ball's center. Moving the ball by `depth`
// along `normal` takes it clear.
pub data Contact { point: Vector, normal: Vector, depth: F64 }

// A center that's no further than this outside a side counts as on it, since the direction from
// the side to the center would be mostly rounding error.
const hair = 1e-9

// Where a ball with this center and radius overlaps the shape, if it does.
pub fn Shape.contact(self, center: Vector, radius: F64) -> Contact? {
  claim never panics

  match self {
    :disc(middle, size) => {
      gap = middle.distance_to(center) - size
      if gap >= radius { return none }
      normal = (center - middle).unit()
      Contact { point: center - normal * max(gap, 0.0), normal, depth: radius - gap }
    }
    :polygon(corners) => polygon_contact(corners, center, radius)
  }
}

fn polygon_contact(corners: [Vector], center: Vector, radius: F64) -> Contact? {
  // The side that the center is furthest outside, or least inside, is the one that it's nearest to.
  var nearest = side(corners, 0)
  for i in 0..corners.size {
    candidate = side(corners, i)
    clearance = candidate.clearance(center)
    if clearance >= radius { return none }
    if clearance > nearest.clearance(center) { nearest = candidate }
  }

  clearance = nearest.clearance(center)
  if clearance <= hair {
    return Contact { point: center, normal: nearest.normal, depth: radius - clearance }
  }

  point = nearest.closest_to(center)
  gap = point.distance_to(center)
  if gap >= radius { return none }
  Contact { point, normal: (center - point).unit(), depth: radius - gap }
}

data Side { from: Vector, to: Vector, normal: Vector }

fn side(corners: [Vector], index: Int) -> Side {
  (from, to) = (corners[index], corners[(index + 1) % corners.size])
  Side { from, to, normal: Vector { x: to.y - from.y, y: from.x - to.x }.unit() }
}

// How far a point is outside the line that this side lies on.
fn Side.clearance(self, point: Vector) -> F64 { (point - @from).dot(@normal) }

fn Side.closest_to(self, point: Vector) -> Vector {
  along = @to - @from
  @from + along * ((point - @from).dot(along) / along.dot(along)).clamp(0.0, 1.0)
}
