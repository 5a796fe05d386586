// One throw, from the lion's paw until the ball sinks or comes to rest.
import ./aim { Aim }
import ./ball { Ball, radius, ticks_a_second }
import ./bounce { Hit, Touch, deflect, is_passing_through, pinch, turns_a_tick }
import ./prize { Prize }
import ./stone { Stone }
import ./tick_spec {
  accounts_for, are_fair, drifted, fits, fits_real_stones, has_room, meets_water_at, moved,
  pinched_by, reports_each_hit,
}
import ./vector { Vector }
import ./water { Splash, Water }

pub const longest_ticks = 15 * ticks_a_second

// A ball that's slower than this for a while has come to rest.
const resting_speed = 40.0
const resting_ticks = ticks_a_second * 3 / 2

// What happened in a tick, for the page to show and play.
pub type Event =
  | hit(Hit)
  | hit_wall(point: Vector, speed: F64)
  | skipped(x: F64)
  | sank(x: F64)
  | dripped(x: F64)
  | dropped_pebble(x: F64)
  | collected(Prize)

// A rolling ball touches its stone at every tick, which isn't worth a flash or a sound.
pub fn Event.is_noticeable(self) -> Bool {
  match self {
    :hit(Hit { speed, .. }) | :hit_wall(_, speed) => speed >= resting_speed
    else => true
  }
}

pub type Flight {
  pub readonly ball: Ball,
  pub readonly ticks: Int = 0,
  pub readonly has_sunk: Bool = false,
  slow_ticks: Int = 0,
}
  claim @ball.is_in_bounds()

pub fn Flight.new(aim: Aim) -> Flight { Flight { ball: aim.launch() } }

pub fn Flight.is_over(self) -> Bool {
  @has_sunk or @slow_ticks >= resting_ticks or @ticks >= longest_ticks
}

// Lets one tick pass. The stones come after all that changes the water, so that they go by the
// water that's then drawn.
pub fn Flight.advance(edit self, stones: [Stone], edit water: Water) -> List<Event> {
  claim identical(@ball, moved(old @ball, stones, water.blurs()))
  claim reports_each_hit(result, old @ball, stones, water.blurs())
  claim are_fair(result, water)
  claim if fits_real_stones(old @ball, stones) { has_room(@ball, stones, water) }

  // The ball can't open stones for itself. It has to splash, or be in one that's already blurred.
  claim identical(water, old water)
    or is_passing_through(drifted(old @ball), stones, old water)
    or pinched_by(old @ball, stones, (old water).blurs()) is not none
    or any event in result { event is :skipped(_) | :sank(_) }

  // It splashes only where it meets the water.
  spec splash = Splash { x: drifted(old @ball).position.x }
  claim identical(water.splashes, old water.splashes)
    or (identical(water.splashes, old water.splashes + [splash]) and accounts_for(result, splash))
  claim every event in result {
    event is :hit(_) | :hit_wall(_, _)
      or (event is :skipped(x) | :sank(x) and meets_water_at(old @ball, x))
  }

  var ball = @ball, events = List<Event>()
  ball.fall()
  if ball.position.y <= radius and ball.velocity.y < 0.0 {
    water.splash(ball.position.x)
    @has_sunk = not ball.skip()
    events.push(if @has_sunk { :sank(ball.position.x) } else { :skipped(ball.position.x) })
  }

  // The water can't settle over a ball that's inside a reflected stone, so none is ever trapped.
  if is_passing_through(ball, stones, water) { water.stir(ball.position.x) }
  var step = step_among(stones, water, @ball, ball)

  // Nor can it settle over one that has to stay where it was.
  if step.is_pinched and pinch(@ball, stones, water) is not none {
    water.stir(@ball.position.x)
    step = step_among(stones, water, @ball, ball)
  }

  @ticks += 1
  @slow_ticks = if step.ball.velocity.length() < resting_speed { @slow_ticks + 1 } else { 0 }
  @ball = step.ball
  events + step.events
}

data Step { ball: Ball, events: List<Event>, is_pinched: Bool = false }

// Bounces a ball that has drifted on from `start`. If that leaves it no room, it goes back there.
fn step_among(stones: [Stone], water: Water, start: Ball, take ball: Ball) -> Step {
  proved require identical(ball, drifted(start))

  claim identical(result.ball, moved(start, stones, water.blurs()))
  claim reports_each_hit(result.events, start, stones, water.blurs())
  claim are_fair(result.events, water)
  claim every event in result.events { event is :hit(_) | :hit_wall(_, _) }
  claim if result.is_pinched {
    identical(result.ball.position, start.position)
  } else {
    result.ball.is_in_bounds() and fits(result.ball, stones, water.blurs())
  }

  hits = deflect(edit ball, stones, water)
  var events = hits.map(hit => Event.hit(hit))
  is_free = hits.size < turns_a_tick and ball.is_in_bounds()
  knock = ball.keep_in_bounds()
  if knock > 0.0 { events.push(:hit_wall(ball.position, knock)) }

  // Most ticks get the ball clear with turns to spare, and needn't look at the stones again.
  if is_free { return Step { ball, events } }
  Touch { stone, contact } = pinch(ball, stones, water) else return Step { ball, events }
  speed = ball.back_off(start.position, stone.kind.springiness)
  events.push(:hit(Hit { stone, point: contact.point, speed }))
  Step { ball, events, is_pinched: true }
}
