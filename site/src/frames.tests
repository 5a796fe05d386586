// Holds every frame of a throw to the rules, by reading the canvas's pixels.
import math { tau }
import test_tabs
import ./helpers {
  is_ball_or_seam, is_ball_red, is_marble, is_moon_white, is_sun_gold, shows_moon, tally,
}
import ./rules/aim { Aim }
import ./rules/prize { Prize }
import ./rules/round { returning_ticks }
import ./rules/shape { Shape }
import ./rules/vector { Vector, at }
import ./rules/world { World }
import ./twin { Twin }

with test_tabs

// Lets a frame pass, and checks all that it shows.
fn watch_frame(edit twin: Twin) {
  twin.next_frame()
  faults = ball_faults(twin) + blur_faults(twin) + prize_faults(twin)
  expect (twin.round.ticks, faults) == (twin.round.ticks, [])
}

fn watch_until_ready(edit twin: Twin) {
  while twin.round.phase is not :ready { watch_frame(edit twin) }
}

fn ball_faults(twin: Twin) -> List<Text> {
  center = twin.round.ball().position
  var is_due = true
  if twin.round.phase is :returning(_, ticks_left) {
    // A ball that's fading has no color to know it by.
    if ticks_left > returning_ticks * 2 / 3 { return [] }
    is_due = false
  }

  wrong = World.all.filter(world => is_ball_at(twin, world, center) != is_due)
  wrong.map(world => "the {world.name}'s ball is wrong at ({center.x}, {center.y})")
}

// A ball that's three units out of place fails this. The waterline may hide the lowest of its rim.
fn is_ball_at(twin: Twin, world: World, center: Vector) -> Bool {
  turns = List.filled_by(8, i => F64(i) * tau / 8.0)
  rim = turns.map(turn => center + at(turn.cos(), turn.sin()) * 10.0)
  is_ball_red(twin.color_at(world, center))
    and rim.all(point => point.y < 6.0 or is_ball_or_seam(twin.color_at(world, point)))
}

// Each reflected stone has to look solid just where it would act. This looks along the stone, and
// on both sides of each blur's edges.
fn blur_faults(twin: Twin) -> List<Text> {
  water = twin.round.water
  beside_edges = water.blurs()
    .flat_map(band => [band.left - 3.0, band.left + 3.0, band.right - 3.0, band.right + 3.0])
  var faults = List<Text>()
  for stone in twin.round.courtyard.stones {
    if stone.world == :courtyard { continue }
    for x in columns_along(stone.shape) + beside_edges {
      is_on_an_edge = water.is_calm(x - 2.0) != water.is_calm(x + 2.0)
      if not is_on_an_edge and looks_solid(twin, stone.shape, x) == not water.is_calm(x) {
        faults.push("a stone looks {if water.is_calm(x) { "blurred" } else { "solid" }} at {x}")
      }
    }
  }

  faults
}

fn columns_along(shape: Shape) -> List<F64> {
  match shape {
    :disc(center, radius) => [center.x - radius * 0.4, center.x + radius * 0.4]
    :polygon(corners) => {
      (left, right) = (corners[0].x + 8.0, corners[1].x - 8.0)
      gaps = ((right - left) / 150.0).ceil()
      List.filled_by(gaps.to_int_clamped(1, 10) + 1, i => left + (right - left) * F64(i) / gaps)
    }
  }
}

// Whether this column of a reflected stone is pale, or none if too little of it is in view. Three
// points vote, since a stud may darken one, or spray lighten it.
fn looks_solid(twin: Twin, shape: Shape, x: F64) -> Bool? {
  column = List.filled_by(123, i => at(x, 8.0 + F64(i) * 3.0))
  in_view = column.filter(point => {
    shape.contact(point, 1.0) is some(contact)
      and contact.depth >= 3.5
      and not is_covered(twin, point)
  })

  if in_view.size < 4 { return none }
  voters = [in_view[0], in_view[in_view.size / 2], in_view[in_view.size - 1]]
  voters.count(point => is_marble(twin.color_at(:reflection, point))) >= 2
}

// The rows of pale wavelets, the ball, its comet's tail and the moons are drawn over the stones.
fn is_covered(twin: Twin, point: Vector) -> Bool {
  (point.y - 6.0).floor_mod(15.5) < 4.0
    or twin.round.ball().position.distance_to(point) < 32.0
    or twin.trail[max(twin.trail.size - 40, 0)..].any(past => past.distance_to(point) < 12.0)
    or twin.round.prizes.all.any(prize => {
      prize.world == :reflection and prize.position().distance_to(point) < 44.0
    })
}

fn prize_faults(twin: Twin) -> List<Text> {
  var faults = List<Text>()
  prizes = twin.round.prizes
  for prize in prizes.all {
    if is_obscured(twin, prize) { continue }
    for world in World.all {
      if is_prize_in(twin, world, prize) != (world == prize.world and prizes.waiting.has(prize)) {
        faults.push("the prize at ({prize.x}, {prize.height}) is wrong in the {world.name}")
      }
    }
  }

  counts = [(World.courtyard, "suns"), (World.reflection, "moons")].map(((world, noun)) => {
    total = prizes.all.count(prize => prize.world == world)
    "{total - prizes.waiting.count(prize => prize.world == world)}/{total} {noun}"
  })

  if tally(twin.tab)[..2] != counts { faults.push("the tally isn't {counts.join(", ")}") }
  faults
}

// The ball's glow tints a prize that's near, and one that's collected takes 64 ticks to fade.
fn is_obscured(twin: Twin, prize: Prize) -> Bool {
  twin.round.ball().position.distance_to(prize.position()) < 46.0
    or twin.history.any(
      ((tick, event)) => event == :collected(prize) and twin.round.ticks - tick < 64
    )
}

fn is_prize_in(twin: Twin, world: World, prize: Prize) -> Bool {
  if prize.world == :courtyard { return is_sun_gold(twin.color_at(world, prize.position())) }

  // This is the thick of the crescent, which is drawn the right way up in the picture.
  thick = at(-13.0, if world == :courtyard { 5.0 } else { -5.0 })
  is_moon_white(twin.color_at(world, prize.position() + thick))
}

test "every frame of each courtyard's winning throw shows what the rules say" {
  set_time_limit(120s)
  var twin = Twin(each(1..=12))
  solution = twin.round.courtyard.solution
  while twin.round.ticks < solution.delay { watch_frame(edit twin) }
  twin.throw(solution.throw.aim)
  thrown_at = twin.round.ticks
  for tap in solution.throw.taps {
    expect tap.x is none
    while twin.round.ticks - thrown_at < tap.tick - 8 { watch_frame(edit twin) }
    twin.drop_pebble_under_ball()
  }

  while twin.round.is_flying() and not twin.round.is_won() { watch_frame(edit twin) }
  expect twin.round.is_won()

  // The last prize has to go too.
  for _ in 0..4 { watch_frame(edit twin) }
}

test "a narrow blur follows a ball through the part of a pillar that the splash didn't reach" {
  set_time_limit(120s)
  var twin = Twin(8)

  // The pillar runs from 600 to 640, and this splash spreads only as far as 610.
  twin.throw(Aim { angle: 40, power: 76 })
  twin.drop_pebble(420.0)
  while twin.round.ball().position.x < 540.0 { watch_frame(edit twin) }
  expect is_marble(twin.color_at(:reflection, at(620.0, 109.0)))

  while twin.round.ball().position.x < 600.0 { watch_frame(edit twin) }
  expect not is_marble(twin.color_at(:reflection, at(620.0, 109.0)))

  while twin.round.ball().position.x < 760.0 { watch_frame(edit twin) }
  expect is_marble(twin.color_at(:reflection, at(620.0, 109.0)))
}

test "the moon cage's floor is shown blurred as a ball falls through it from inside the wall" {
  set_time_limit(120s)
  var twin = Twin(11)
  twin.throw(Aim { angle: 64, power: 64 })

  // This is 218 ticks, which is as near to 220 as a frame comes.
  for _ in 0..14 { twin.next_frame() }
  twin.drop_pebble_under_ball()
  watch_until_ready(edit twin)
  expect twin.history is [(_, :hit_wall(_, _)), (_, :sank(x))] and x.is_near(667.0, 1.0)
}

test "two splashes each blur their own stones, whether they're apart or overlap" {
  set_time_limit(120s)
  var twin = Twin(12)
  second = each(1100.0, 620.0)
  twin.throw(Aim { angle: 85, power: 60 })
  twin.drop_pebble(400.0)
  for _ in 0..4 { watch_frame(edit twin) }
  twin.drop_pebble(second)
  for _ in 0..4 { watch_frame(edit twin) }

  // These are on the near pillar, the near end of the ramp, and the far pillar.
  solid = [at(440.0, 295.0), at(700.0, 170.0), at(1120.0, 295.0)].map(
    point => is_marble(twin.color_at(:reflection, point))
  )
  expect solid == if second == 1100.0 { [false, true, false] } else { [false, false, true] }
  while not twin.round.water.is_calm(second) { watch_frame(edit twin) }
}

test "a collected moon stays gone in the next throw, and the others stay where they were" {
  set_time_limit(120s)
  var twin = Twin(2)
  for _ in 0..2 {
    twin.throw(Aim { angle: -10, power: 70 })
    watch_until_ready(edit twin)
    expect tally(twin.tab)[..2] == ["0/2 suns", "1/2 moons"]
    expect not shows_moon(twin.tab, 420.0, -82.0) and shows_moon(twin.tab, 640.0, -304.0)
  }
}
