test "a sun is touched by the real ball, and a moon by the mirror image" {
  ball = Ball { position: at(400.0, 100.0) }
  expect World.all.map(whose => sun(400, 100).is_touched_by(whose, ball)) == [true, false]
  expect World.all.map(whose => moon(400, 100).is_touched_by(whose, ball)) == [false, true]
}

test "a prize's reach is round" {
  expect sun(400, 100).is_touched_by(:courtyard, Ball { position: at(432.0, 100.0) })
  expect not sun(400, 100).is_touched_by(:courtyard, Ball { position: at(433.0, 100.0) })
  expect not sun(400, 100).is_touched_by(:courtyard, Ball { position: at(425.0, 125.0) })
}

test "prizes that face each other are collected together, and only once" {
  var prizes = Prizes([sun(400, 100), moon(800, 100), moon(400, 100)])
  ball = Ball { position: at(410.0, 110.0) }
  expect prizes.collect(ball) == [sun(400, 100), moon(400, 100)]
  expect prizes.collect(ball).is_empty()
  expect prizes.collected == [sun(400, 100), moon(400, 100)]
  expect prizes.waiting == [moon(800, 100)]
}
