import ./vector { at }
import ./world { World }

// Flies to the end, and gives the flight and all that happened.
fn fly(aim: Aim, stones: [Stone]) -> (Flight, List<Event>) {
  var flight = Flight(aim), water = Water(), events = List<Event>()
  while not flight.is_over() {
    water.settle()
    events.append(flight.advance(stones, edit water))
  }

  (flight, events)
}

fn hits_in(events: [Event]) -> Int { events.count(event => event is :hit(_)) }

test "a steep throw sinks where it lands" {
  // It's thrown level at 180 a second, and takes 0.652 seconds to fall 119 units.
  (flight, events) = fly(Aim { angle: 0, power: 20 }, [])
  [:sank(x)] = events else panic("the ball should only sink")
  expect x.is_near(313.3, 1.0) and flight.has_sunk
}

test "a flat throw skips, each time less far, until it sinks" {
  (_, events) = fly(Aim { angle: 0, power: 40 }, [])
  [:skipped(first), :skipped(second), :skipped(third), .., :sank(_)] =
    events else panic("the ball should skip three times")
  expect first.is_near(430.7, 1.5)
  expect third - second < second - first
}

test "a ball that a gong drives down into the water sinks there" {
  // It skips just under the gong, which sends it back down at over 600 a second.
  gong = stone.gong(:reflection, at(560.0, 80.0), 60.0)
  (_, events) = fly(Aim { angle: -8, power: 74 }, [gong])
  [:skipped(_), :hit(_), .., :sank(x)] = events else panic("the ball should skip, hit and sink")
  expect x.is_near(531.0, 3.0) and not events.any(event => event is :hit_wall(_, _))
}

test "a reflected pillar turns the ball just as a real one would" {
  aim = Aim { angle: 30, power: 60 }
  (by_real, _) = fly(aim, [stone.pillar(:courtyard, 600.0, 0.0, 380.0)])
  (by_reflected, events) = fly(aim, [stone.pillar(:reflection, 600.0, 0.0, 380.0)])
  expect hits_in(events) == 1 and by_reflected.ball.position.x < 500.0
  expect by_reflected.ball == by_real.ball
}

test "a skip just before a reflected pillar takes the ball through it" {
  aim = Aim { angle: 0, power: 40 }
  (unhindered, _) = fly(aim, [])
  (flight, events) = fly(aim, [stone.pillar(:reflection, 560.0, 0.0, 380.0)])
  expect hits_in(events) == 0 and flight.ball == unhindered.ball
}

test "a ball that has entered a reflected stone comes out, even beyond the splash" {
  // The skip at 431 blurs the water only as far as 621.
  aim = Aim { angle: 0, power: 40 }
  (unhindered, _) = fly(aim, [])
  (flight, events) = fly(aim, [stone.block(:reflection, :slab, at(560.0, 0.0), at(750.0, 380.0))])
  expect hits_in(events) == 0 and flight.ball == unhindered.ball
}

test "a ball comes to rest in midair, on a reflected slab" {
  slab = stone.block(:reflection, :slab, at(100.0, 60.0), at(500.0, 80.0))
  (flight, _) = fly(Aim { angle: 85, power: 20 }, [slab])
  expect not flight.has_sunk and flight.ticks < 4 * ticks_a_second
  expect flight.ball.position.y.is_near(93.0, 0.1)
}

test "a ball that has been slow for a second and a half is at rest, though it's still rolling" {
  // Nothing slows a ball that rolls on the level, so this one keeps its 31 units a second across.
  slab = stone.block(:reflection, :slab, at(100.0, 60.0), at(500.0, 80.0))
  var flight = Flight(Aim { angle: 80, power: 20 }), water = Water(), last_fast_tick = 0
  while not flight.is_over() {
    _ = flight.advance([slab], edit water)
    if flight.ball.velocity.length() >= 40.0 { last_fast_tick = flight.ticks }
  }

  expect not flight.has_sunk and flight.ticks - last_fast_tick == 360
  expect flight.ball.velocity.x.is_near(31.3, 0.1)
}

test "the water doesn't settle over a pinched ball that a bounce had left in a blurred stone" {
  // The pillars are 23 apart, and the blur over the reflected one has just gone.
  pillars = [
    stone.pillar(:courtyard, 500.0, 0.0, 380.0),
    stone.pillar(:reflection, 563.0, 0.0, 380.0),
  ]
  var flight = Flight { ball: Ball { position: at(533.0, 200.0) } }, water = Water()
  expect flight.advance(pillars, edit water) == []
  expect not water.is_calm(543.0) and flight.ball.position.y < 200.0
}

test "a ball that drops into a narrow funnel comes to rest where it fits" {
  // The sides are 26 apart at a height of 149.
  world = each(World.all)
  sides = [
    stone.pillar(world, 480.0, 0.0, 380.0),
    stone.ramp(world, at(510.0, 20.0), at(540.0, 260.0)),
  ]
  var flight = Flight { ball: Ball { position: at(515.0, 360.0) } }, water = Water()
  while not flight.is_over() { _ = flight.advance(sides, edit water) }
  expect not flight.has_sunk and flight.ticks < 6 * ticks_a_second
  expect 140.0 < flight.ball.position.y < 152.0
}
