test "a dropped ball falls 280 units in its first second" {
  var ball = Ball { position: at(100.0, 300.0) }
  for _ in 0..ticks_a_second { ball.fall() }
  expect ball.position.x == 100.0 and ball.position.y.is_near(20.0, 1.5)
}

test "a bounce turns only the part of the speed that goes into the surface" {
  var ball = Ball { position: at(100.0, 100.0), velocity: at(300.0, -200.0) }
  expect ball.rebound(at(0.0, 1.0), 0.5) == 200.0
  expect ball.velocity == at(300.0, 100.0)

  // Now it's leaving, so the same surface leaves it alone.
  expect ball.rebound(at(0.0, 1.0), 0.5) == 0.0
  expect ball.velocity == at(300.0, 100.0)
}

test "a gentle knock settles into a roll" {
  var ball = Ball { position: at(100.0, 100.0), velocity: at(80.0, -10.0) }
  _ = ball.rebound(at(0.0, 1.0), 0.9)
  expect ball.velocity == at(80.0, 0.0)
}

test "no bounce speeds the ball up" (across: i16, up: i16, facing: u8, percent: u8) {
  var ball = Ball { position: at(100.0, 100.0), velocity: at(F64(across), F64(up)) }
  speed = ball.velocity.length()
  _ = ball.rebound(at(F64(facing).cos(), F64(facing).sin()), F64(percent) / 255.0)
  expect ball.velocity.length() <= speed + 1e-9
}

test "the far wall and the roof turn the ball back" {
  var ball = Ball { position: at(1190.0, 200.0), velocity: at(100.0, 50.0) }
  expect ball.keep_in_bounds() == 100.0
  expect ball == Ball { position: at(1187.0, 200.0), velocity: at(-70.0, 50.0) }

  ball = Ball { position: at(600.0, 370.0), velocity: at(50.0, 100.0) }
  expect ball.keep_in_bounds() == 100.0
  expect ball == Ball { position: at(600.0, 367.0), velocity: at(50.0, -70.0) }
}

test "a ball that meets the far wall and the roof at once is turned back by each" {
  var ball = Ball { position: at(1188.0, 368.0), velocity: at(800.0, 100.0) }
  _ = ball.keep_in_bounds()
  expect ball == Ball { position: at(1187.0, 367.0), velocity: at(-560.0, -70.0) }
}

test "in each corner, only a wall turns a ball across, and only the roof turns it down" (
  offset: (i8, i8),
  speed: (i8, i8),
) {
  corner = at(each(13.0, 1187.0), each(13.0, 367.0))
  from = corner + at(F64(offset.0), F64(offset.1)) / 32.0
  arriving = at(F64(speed.0), F64(speed.1)) * 7.0
  var ball = Ball { position: from, velocity: arriving }
  _ = ball.keep_in_bounds()

  meets_wall = (from.x < 13.0 and arriving.x < 0.0) or (from.x > 1187.0 and arriving.x > 0.0)
  meets_roof = from.y > 367.0 and arriving.y > 0.0
  for (is_met, before, after) in [
    (meets_wall, arriving.x, ball.velocity.x),
    (meets_roof, arriving.y, ball.velocity.y),
  ] {
    kept = if not is_met { 1.0 } else if before.abs() < 35.0 { 0.0 } else { -0.7 }
    expect after.is_near(before * kept, 1e-9)
  }
}
