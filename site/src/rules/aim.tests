test "pointing sets the angle by its direction, and the power by its distance" {
  expect Aim.toward(paw + at(160.0, 120.0)) == Aim { angle: 37, power: 50 }
  expect Aim.toward(paw + at(900.0, 0.0)) == Aim { angle: 0, power: 100 }
  expect Aim.toward(paw + at(-100.0, 100.0)) == Aim { angle: 85, power: 35 }
  expect Aim.toward(paw + at(0.0, -200.0)) == Aim { angle: -60, power: 50 }
  expect Aim.toward(paw + at(20.0, 20.0)) is none
}

test "pointing at an aim's target gives that aim" (aim: Aim) {
  expect Aim.toward(aim.target() + aim.direction() * 0.1) == aim
}

expect Aim { angle: 84, power: 12 }.nudged(5, -5) == Aim { angle: 85, power: 10 }
expect Aim { angle: 0, power: 50 }.launch() == Ball { position: paw, velocity: at(450.0, 0.0) }
