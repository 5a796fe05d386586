import ./vector { at }

const square = Shape.polygon([at(0.0, 0.0), at(100.0, 0.0), at(100.0, 100.0), at(0.0, 100.0)])
const wedge = Shape.polygon([at(0.0, 0.0), at(120.0, 0.0), at(120.0, 50.0)])

test "a ball meets a side squarely, and a corner at an angle" {
  expect square.contact(at(-6.0, 40.0), 10.0)
    == Contact { point: at(0.0, 40.0), normal: at(-1.0, 0.0), depth: 4.0 }
  expect square.contact(at(103.0, 104.0), 10.0)
    == Contact { point: at(100.0, 100.0), normal: at(0.6, 0.8), depth: 5.0 }
}

test "a ball that's off a corner misses, though it's within reach of both sides' lines" {
  expect square.contact(at(108.0, 108.0), 10.0) is none
}

test "a ball that's inside is led out by the nearest side" {
  expect square.contact(at(50.0, 95.0), 10.0)
    == Contact { point: at(50.0, 95.0), normal: at(0.0, 1.0), depth: 15.0 }
}

test "a ball whose center is right on a slope is led out squarely" {
  // Rounding puts some of these a hair outside the slope, such as (21.6, 9).
  for step in 0..17 {
    center = at(F64(61 + step * 6) * 0.6 - 15.0, F64(80 + step * 5) * 0.3 - 15.0)
    contact = wedge.contact(center, 13.0) else panic("the ball is half in the wedge")
    expect contact.normal.distance_to(at(-5.0, 12.0) / 13.0) < 1e-9
  }
}

test "a disc is met along its radius" {
  disc = Shape.disc(at(50.0, 50.0), 20.0)
  expect disc.contact(at(50.0, 76.0), 10.0)
    == Contact { point: at(50.0, 70.0), normal: at(0.0, 1.0), depth: 4.0 }
  expect disc.contact(at(50.0, 80.0), 10.0) is none
}

// The distance to the wedge, found by walking round its edge in small steps.
fn distance_by_walking(point: Vector) -> F64 {
  if 0.0 <= point.y <= point.x * 50.0 / 120.0 and point.x <= 120.0 { return 0.0 }
  var least = 1000.0
  for step in 0..=1000 {
    part = F64(step) / 1000.0
    for spot in [at(120.0 * part, 0.0), at(120.0, 50.0 * part), at(120.0 * part, 50.0 * part)] {
      least = min(least, spot.distance_to(point))
    }
  }

  least
}

test "contact with a wedge agrees with a walk round its edge" (across: u8, up: u8) {
  center = at(F64(across) * 0.6 - 15.0, F64(up) * 0.3 - 15.0)
  distance = distance_by_walking(center)
  if wedge.contact(center, 13.0) is some(contact) {
    expect contact.point.distance_to(center).is_near(distance, 0.1)
    expect distance_by_walking(center + contact.normal * contact.depth).is_near(13.0, 0.1)
  } else {
    expect distance > 12.9
  }
}

test "contact with a disc is at its nearest point, and leads just clear of it" (
  across: i8,
  up: i8,
) {
  (middle, size) = (at(500.0, 200.0), 48.0)
  center = middle + at(F64(across), F64(up)) * 0.55
  distance = max(center.distance_to(middle) - size, 0.0)
  if Shape.disc(middle, size).contact(center, 13.0) is some(contact) {
    expect distance < 13.0 and contact.point.distance_to(center).is_near(distance, 1e-9)
    expect contact.point.distance_to(middle) <= size + 1e-9
    expect (center + contact.normal * contact.depth).distance_to(middle).is_near(61.0, 1e-9)
  } else {
    expect distance >= 13.0
  }
}
