import ./stone { pillar, ramp }
import ./vector { at }
import ./world { World }

// This ball is three units into the left face of a pillar at 500.
const arriving = Ball { position: at(470.0, 100.0), velocity: at(100.0, 0.0) }
const turned = Ball { position: at(467.0, 100.0), velocity: at(-78.0, 0.0) }

fn splashed_at(x: F64) -> Water {
  var water = Water()
  water.splash(x)
  for _ in 0..100 { water.settle() }
  water
}

fn after_meeting(world: World, water: Water) -> Ball {
  var ball = copy arriving
  _ = deflect(edit ball, [pillar(world, 500.0, 0.0, 200.0)], water)
  ball
}

test "over calm water, a pillar of either world turns the ball in the same way" {
  expect after_meeting(:courtyard, Water()) == turned
  expect after_meeting(:reflection, Water()) == turned
}

test "a blur opens a reflected pillar, and not a real one" {
  expect after_meeting(:reflection, splashed_at(500.0)) == arriving
  expect after_meeting(:courtyard, splashed_at(500.0)) == turned
}

test "what counts is the water at the point of contact, and not at the ball's center" {
  // One blur ends at 475, between the ball's center and the pillar, and the other begins there.
  expect after_meeting(:reflection, splashed_at(285.0)) == turned
  expect after_meeting(:reflection, splashed_at(665.0)) == arriving
}

test "a ball is passing through only a reflected stone that it touches under a blur" {
  reflected = [pillar(:reflection, 500.0, 0.0, 200.0)]
  expect is_passing_through(arriving, reflected, splashed_at(500.0))
  expect not is_passing_through(arriving, reflected, Water())
  expect not is_passing_through(turned, reflected, splashed_at(500.0))
  expect not is_passing_through(
    arriving,
    [pillar(:courtyard, 500.0, 0.0, 200.0)],
    splashed_at(500.0),
  )
}

test "a ramp turns a falling ball downhill" {
  var ball = Ball { position: at(455.0, 160.0), velocity: at(0.0, -200.0) }
  hits = deflect(edit ball, [ramp(:reflection, at(400.0, 200.0), at(500.0, 100.0))], Water())
  expect hits.size == 1
  expect ball.velocity.distance_to(at(150.0, -50.0)) < 1e-9
}
