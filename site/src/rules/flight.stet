// One throw, from the lion's paw until the ball sinks or comes to rest.
import ./aim { Aim }
import ./ball { Ball, radius, ticks_a_second }
import ./prize { Prize }
import ./stone {
  Hit, Stone, Touch, acts_in_turn, deflected, fits, fits_real_stones, has_room, is_in_plain_sight,
  pinched_by, turns_a_tick,
}
import ./stone_lemmas { deflects_as_if_gone, deflects_as_if_real, is_passed_over, meets_as_if_real }
import ./vector { Vector }
import ./water { Band, Splash, Water }

pub const longest_ticks = 15 * ticks_a_second

// A ball that's slower than this for a while has come to rest.
const resting_speed = 40.0
const resting_ticks = ticks_a_second * 3 / 2

// The ball skips if it meets the water hard enough, and at a slope of no more than this.
const steepest_skip = 1.15
const softest_skip = 170.0

// What happened in a tick, for the page to show and play.
pub type Event =
  | hit(Hit)
  | hit_wall(point: Vector, speed: F64)
  | skipped(x: F64)
  | sank(x: F64)
  | dripped(x: F64)
  | dropped_pebble(x: F64)
  | collected(Prize)

// A rolling ball touches its stone at every tick, which isn't worth a flash or a sound.
pub fn Event.is_noticeable(self) -> Bool {
  match self {
    :hit(Hit { speed, .. }) | :hit_wall(_, speed) => speed >= resting_speed
    else => true
  }
}

// Whether every stone that acted was a real one, or a reflected one outside every blur.
pub spec fn are_fair(events: [Event], water: Water) -> Bool {
  every event in events {
    if event is :hit(hit) { is_in_plain_sight(hit, water) }
  }
}

// Whether a skip, a sinking or a drip is reported just where this splash is.
pub spec fn accounts_for(events: [Event], splash: Splash) -> Bool {
  any event in events {
    event is :skipped(x) | :sank(x) | :dripped(x) and identical(x, splash.x)
  }
}

// Where a tick takes the ball before the stones have their turn. It falls, and may skip.
pub spec fn drifted(ball: Ball) -> Ball {
  var next = ball
  next.fall()
  if next.position.y <= radius and next.velocity.y < 0.0 { _ = skip(edit next) }
  next
}

// Whether the next tick takes the ball down to the water, just at `x`.
pub spec fn meets_water_at(ball: Ball, x: F64) -> Bool {
  drifted(ball).position.y <= radius and identical(drifted(ball).position.x, x)
}

// Where a tick's bounces off the stones, the walls and the roof leave the ball.
pub spec fn knocked(ball: Ball, stones: [Stone], blurs: [Band]) -> Ball {
  var next = deflected(drifted(ball), stones, blurs, turns_a_tick)
  _ = next.keep_in_bounds()
  next
}

// Where a tick takes the ball among these stones, if it leaves these blurs to be drawn.
pub spec fn moved(ball: Ball, stones: [Stone], blurs: [Band]) -> Ball {
  var next = knocked(ball, stones, blurs)
  if pinched_by(next, stones, blurs) is some(touch) {
    _ = next.back_off(ball.position, touch.stone.kind.springiness)
  }

  next
}

pub spec fn is_touched_only_under(blurs: [Band], stone: Stone, ball: Ball) -> Bool {
  if stone.shape.contact(ball.position, radius) is some(contact) {
    any band in blurs { band.left <= contact.point.x <= band.right }
  }
}

// Nothing that's shown blurred disturbs a throw: the tick goes as if that stone weren't there.
pub proof fn a_blurred_stone_is_as_good_as_gone(
  ball: Ball,
  earlier: [Stone],
  stone: Stone,
  later: [Stone],
  blurs: [Band],
) {
  require stone.world == :reflection
  require every turn in 0..turns_a_tick {
    is_touched_only_under(blurs, stone, deflected(drifted(ball), earlier + later, blurs, turn))
  }

  require is_touched_only_under(blurs, stone, knocked(ball, earlier + later, blurs))

  claim identical(
    moved(ball, earlier + [stone] + later, blurs),
    moved(ball, earlier + later, blurs),
  )

  deflects_as_if_gone(drifted(ball), earlier, stone, later, blurs, turns_a_tick)
  is_passed_over(knocked(ball, earlier + later, blurs), earlier, stone, later, blurs)
}

// No splash lets a ball through a real stone.
pub proof fn blurs_leave_real_stones_solid(ball: Ball, stones: [Stone], blurs: [Band]) {
  require every stone in stones { stone.world == :courtyard }

  claim identical(moved(ball, stones, blurs), moved(ball, stones, []))

  deflects_as_if_real(drifted(ball), stones, stones, blurs, turns_a_tick)
  meets_as_if_real(knocked(ball, stones, blurs), stones, stones, blurs)
}

// Over a calm pool, a reflected stone turns the ball exactly as a real one would.
pub proof fn a_calm_reflection_is_as_good_as_real(ball: Ball, stones: [Stone]) {
  spec made_real = stones.map(stone => Stone { ..stone, world: :courtyard })
  claim identical(moved(ball, stones, []), moved(ball, made_real, []))

  deflects_as_if_real(drifted(ball), stones, made_real, [], turns_a_tick)
  meets_as_if_real(knocked(ball, stones, []), stones, made_real, [])
}

// Whether each stone that bounced the ball is reported as hit.
pub spec fn reports_each_hit(events: [Event], ball: Ball, stones: [Stone], blurs: [Band]) -> Bool {
  every turn in 0..turns_a_tick {
    if acts_in_turn(drifted(ball), stones, blurs, turn) is some(touch) {
      any event in events { event is :hit(hit) and identical(hit.stone, touch.stone) }
    }
  }
}

pub type Flight {
  pub readonly ball: Ball,
  pub readonly ticks: Int = 0,
  pub readonly has_sunk: Bool = false,
  slow_ticks: Int = 0,
}
  claim @ball.is_in_bounds()

pub fn Flight.new(aim: Aim) -> Flight { Flight { ball: aim.launch() } }

pub fn Flight.is_over(self) -> Bool {
  @has_sunk or @slow_ticks >= resting_ticks or @ticks >= longest_ticks
}

// Lets one tick pass. The stones come after all that changes the water, so that they go by the
// water that's then drawn.
pub fn Flight.advance(edit self, stones: [Stone], edit water: Water) -> List<Event> {
  claim identical(@ball, moved(old @ball, stones, water.blurs()))
  claim reports_each_hit(result, old @ball, stones, water.blurs())
  claim are_fair(result, water)
  claim if fits_real_stones(old @ball, stones) { has_room(@ball, stones, water) }

  // The ball can't open stones for itself. It has to splash, or be in one that's already blurred.
  claim identical(water, old water)
    or stone.is_passing_through(drifted(old @ball), stones, old water)
    or pinched_by(old @ball, stones, (old water).blurs()) is not none
    or any event in result { event is :skipped(_) | :sank(_) }

  // It splashes only where it meets the water.
  spec splash = Splash { x: drifted(old @ball).position.x }
  claim identical(water.splashes, old water.splashes)
    or (identical(water.splashes, old water.splashes + [splash]) and accounts_for(result, splash))
  claim every event in result {
    event is :hit(_) | :hit_wall(_, _)
      or (event is :skipped(x) | :sank(x) and meets_water_at(old @ball, x))
  }

  var ball = @ball, events = List<Event>()
  ball.fall()
  if ball.position.y <= radius and ball.velocity.y < 0.0 {
    water.splash(ball.position.x)
    @has_sunk = not skip(edit ball)
    events.push(if @has_sunk { :sank(ball.position.x) } else { :skipped(ball.position.x) })
  }

  // The water can't settle over a ball that's inside a reflected stone, so none is ever trapped.
  if stone.is_passing_through(ball, stones, water) { water.stir(ball.position.x) }
  var step = step_among(stones, water, @ball, ball)

  // Nor can it settle over one that has to stay where it was.
  if step.is_pinched and stone.pinch(@ball, stones, water) is not none {
    water.stir(@ball.position.x)
    step = step_among(stones, water, @ball, ball)
  }

  @ticks += 1
  @slow_ticks = if step.ball.velocity.length() < resting_speed { @slow_ticks + 1 } else { 0 }
  @ball = step.ball
  events + step.events
}

data Step { ball: Ball, events: List<Event>, is_pinched: Bool = false }

// Bounces a ball that has drifted on from `start`. If that leaves it no room, it goes back there.
fn step_among(stones: [Stone], water: Water, start: Ball, take ball: Ball) -> Step {
  proved require identical(ball, drifted(start))

  claim identical(result.ball, moved(start, stones, water.blurs()))
  claim reports_each_hit(result.events, start, stones, water.blurs())
  claim are_fair(result.events, water)
  claim every event in result.events { event is :hit(_) | :hit_wall(_, _) }
  claim if result.is_pinched {
    identical(result.ball.position, start.position)
  } else {
    result.ball.is_in_bounds() and fits(result.ball, stones, water.blurs())
  }

  hits = stone.deflect(edit ball, stones, water)
  var events = hits.map(hit => Event.hit(hit))
  is_free = hits.size < turns_a_tick and ball.is_in_bounds()
  knock = ball.keep_in_bounds()
  if knock > 0.0 { events.push(:hit_wall(ball.position, knock)) }

  // Most ticks get the ball clear with turns to spare, and needn't look at the stones again.
  if is_free { return Step { ball, events } }
  Touch { stone, contact } = stone.pinch(ball, stones, water) else return Step { ball, events }
  speed = ball.back_off(start.position, stone.kind.springiness)
  events.push(:hit(Hit { stone, point: contact.point, speed }))
  Step { ball, events, is_pinched: true }
}

// The two balls have met at the surface. Returns whether they part again.
fn skip(edit ball: Ball) -> Bool {
  if not (softest_skip <= -ball.velocity.y <= ball.velocity.x.abs() * steepest_skip) {
    return false
  }

  ball.position.y = radius
  ball.velocity = Vector { x: ball.velocity.x * 0.88, y: -ball.velocity.y * 0.8 }
  true
}
