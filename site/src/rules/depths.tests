// The tests' own measure of how far the ball is inside a stone. It doesn't use the game's contacts.
import ./courtyard { ledge }
import ./round { Round }
import ./shape { Shape }
import ./vector { Vector }

// The point of a shape that's nearest to `center`.
fn nearest_point(shape: Shape, center: Vector) -> Vector {
  match shape {
    :disc(middle, size) => middle + (center - middle).unit() * min(size, middle.distance_to(center))
    :polygon(corners) => {
      var nearest = corners[0], is_inside = true
      for i, from in corners {
        (along, out) = (corners[(i + 1) % corners.size] - from, center - from)
        if along.x * out.y < along.y * out.x { is_inside = false }
        point = from + along * (out.dot(along) / along.dot(along)).clamp(0.0, 1.0)
        if point.distance_to(center) < nearest.distance_to(center) { nearest = point }
      }

      if is_inside { center } else { nearest }
    }
  }
}

// How far the ball is inside the solid stone that it's furthest inside.
pub fn depth_in_solid_stone(round: Round) -> F64 {
  center = round.ball().position
  var deepest = 0.0
  for stone in round.courtyard.stones + [ledge(:courtyard)] {
    point = nearest_point(stone.shape, center)
    depth = 13.0 - point.distance_to(center)
    if depth > deepest and (stone.world == :courtyard or round.water.is_calm(point.x)) {
      deepest = depth
    }
  }

  deepest
}
