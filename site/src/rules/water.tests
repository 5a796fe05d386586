fn wait(edit water: Water, milliseconds: Int) {
  for _ in 0..ticks_a_second * milliseconds / 1000 { water.settle() }
}

test "a splash spreads to its reach, draws in again, and is gone" {
  var water = Water()
  expect water.is_calm(600.0) and water.blurs().is_empty()

  water.splash(600.0)
  expect not water.is_calm(600.0) and water.is_calm(620.0)

  wait(edit water, 500)
  expect water.blurs() == [Band { left: 410.0, right: 790.0 }]
  expect water.is_calm(409.0) and water.is_calm(791.0)
  expect not water.is_calm(411.0) and not water.is_calm(789.0)

  wait(edit water, 1375)
  expect water.blurs() == [Band { left: 505.0, right: 695.0 }]

  wait(edit water, 375)
  expect water.is_calm(600.0) and water.blurs().is_empty()
}

test "the water stays calm between two splashes, which each keep their own time" {
  var water = Water()
  water.splash(200.0)
  wait(edit water, 1000)
  water.splash(900.0)
  wait(edit water, 500)
  expect [200.0, 550.0, 900.0].map(x => water.is_calm(x)) == [false, true, false]
  wait(edit water, 1000)
  expect [200.0, 550.0, 900.0].map(x => water.is_calm(x)) == [true, true, false]
}

test "the narrow blur reaches 34 to each side, and closes soon after the ball has gone" {
  var water = Water()
  water.blur_narrowly(300.0)
  expect water.blurs() == [Band { left: 266.0, right: 334.0 }]
  wait(edit water, 200)
  expect water.blurs().is_empty()
}

type Disturbance = splash(u8) | blur_narrowly(u8) | pause(u8)

test "whatever disturbed it, the pool is calm within two and a quarter seconds" (
  disturbances: List<Disturbance>,
) {
  var water = Water()
  for disturbance in disturbances {
    match disturbance {
      :splash(x) => water.splash(F64(x) * 4.0)
      :blur_narrowly(x) => water.blur_narrowly(F64(x) * 4.0)
      :pause(milliseconds) => wait(edit water, milliseconds)
    }
  }

  wait(edit water, 2250)
  expect water.blurs().is_empty()
}
