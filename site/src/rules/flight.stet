// One throw, from the lion's paw until the ball sinks or comes to rest.
import ./aim { Aim }
import ./ball { Ball, radius, ticks_a_second }
import ./bounce { Hit, Touch, deflect, find_pinch, is_passing_through, turns_a_tick }
import ./prize { Prize }
import ./stone { Stone }
import ./tick_spec {
  accounts_for, are_fair, drifted, is_deep_in_no_real_stone, is_deep_in_no_solid_stone,
  is_deep_only_under_a_blur, knocked, meets_water_at, moved, pinched_by, reports_each_hit,
}
import ./vector { Vector }
import ./water { Splash, Water }

pub const longest_ticks = 15 * ticks_a_second

// A ball that's slower than this for a while has come to rest.
const resting_speed = 40.0
const resting_ticks = ticks_a_second * 3 / 2

// What happened in a tick, for the page to show and play.
pub type Event =
  | hit(Hit)
  | hit_wall(point: Vector, speed: F64)
  | skipped(x: F64)
  | sank(x: F64)
  | dripped(x: F64)
  | dropped_pebble(x: F64)
  | collected(Prize)

// A rolling ball touches its stone at every tick, which isn't worth a flash or a sound.
pub fn Event.is_noticeable(self) -> Bool {
  match self {
    :hit(Hit { speed, .. }) | :hit_wall(_, speed) => speed >= resting_speed
    else => true
  }
}

pub type Flight {
  pub readonly ball: Ball,
  pub readonly ticks: Int = 0,
  pub readonly has_sunk: Bool = false,
  slow_ticks: Int = 0,
}
  claim @ball.is_in_bounds()

pub fn Flight.new(aim: Aim) -> Flight { Flight { ball: aim.launch() } }

pub fn Flight.is_over(self) -> Bool {
  @has_sunk or @slow_ticks >= resting_ticks or @ticks >= longest_ticks
}

// Lets one tick pass. The stones come after all that changes the water, so that they go by the
// water that's then drawn.
pub fn Flight.advance(edit self, stones: [Stone], edit water: Water) -> List<Event> {
  claim identical(@ball, moved(old @ball, stones, water.blurs()))
  claim reports_each_hit(result, old @ball, stones, water.blurs())
  claim are_fair(result, water)
  claim if is_deep_in_no_real_stone(old @ball, stones) {
    is_deep_only_under_a_blur(@ball, stones, water)
  }

  // The ball can't open stones for itself. It has to splash, or be in one that's already blurred.
  claim identical(water, old water)
    or is_passing_through(drifted(old @ball), stones, old water)
    or pinched_by(old @ball, stones, (old water).blurs()) is not none
    or any event in result { event is :skipped(_) | :sank(_) }

  // It splashes only where it meets the water.
  spec splash = Splash { x: drifted(old @ball).position.x }
  claim identical(water.splashes, old water.splashes)
    or (identical(water.splashes, old water.splashes + [splash]) and accounts_for(result, splash))
  claim every event in result {
    event is :hit(_) | :hit_wall(_, _)
      or (event is :skipped(x) | :sank(x) and meets_water_at(old @ball, x))
  }

  var ball = copy @ball
  ball.fall()
  at_water = @meet_water(edit ball, edit water)
  var knocks = meet_stones(@ball, ball, stones, edit water)
  knocks.turn_back_if_pinched(@ball.position)

  @ticks += 1
  @slow_ticks = if knocks.ball.velocity.length() < resting_speed { @slow_ticks + 1 } else { 0 }
  @ball = knocks.ball
  at_water + knocks.events
}

// A ball that has come down to the water splashes it, and either skips or sinks.
fn Flight.meet_water(edit self, edit ball: Ball, edit water: Water) -> List<Event> {
  if not (ball.position.y <= radius and ball.velocity.y < 0.0) { return [] }
  water.splash(ball.position.x)
  @has_sunk = not ball.skip()
  [if @has_sunk { :sank(ball.position.x) } else { :skipped(ball.position.x) }]
}

// Where a tick's bounces leave the ball, and the stone that pinches it there, if one does.
data Knocks { ball: Ball, events: List<Event>, pinch: Touch? }

// Gives the stones their turn. The water can't settle over a ball that's inside a reflected stone,
// so the narrow blur goes with it, and none is ever trapped.
fn meet_stones(start: Ball, ball: Ball, stones: [Stone], edit water: Water) -> Knocks {
  proved require identical(ball, drifted(start))

  if is_passing_through(ball, stones, water) { water.blur_narrowly(ball.position.x) }
  knocks = knock_about(start, ball, stones, water)
  if knocks.pinch is none or find_pinch(start, stones, water) is none { return knocks }

  // It can neither go on nor stay, since a stone has turned solid round it. Blurring that stone
  // again changes what the ball meets.
  water.blur_narrowly(start.position.x)
  knock_about(start, ball, stones, water)
}

// Bounces a ball that has drifted on from `start` off the stones, and then the walls and the roof.
fn knock_about(start: Ball, take ball: Ball, stones: [Stone], water: Water) -> Knocks {
  proved require identical(ball, drifted(start))

  spec blurs = water.blurs()
  claim identical(result.ball, knocked(start, stones, blurs))
  claim identical(result.pinch, pinched_by(result.ball, stones, blurs))
  claim reports_each_hit(result.events, start, stones, blurs)
  claim are_fair(result.events, water)
  claim every event in result.events { event is :hit(_) | :hit_wall(_, _) }
  claim result.ball.is_in_bounds()
  claim if result.pinch is some(touch) {
    touch.stone.world == :courtyard or water.is_calm(touch.contact.point.x)
  } else {
    is_deep_in_no_solid_stone(result.ball, stones, blurs)
  }

  hits = deflect(edit ball, stones, water)
  var events = hits.map(hit => Event.hit(hit))

  // Most ticks get the ball clear with turns to spare, and needn't look at the stones again.
  is_free = hits.size < turns_a_tick and ball.is_in_bounds()
  knock = ball.keep_in_bounds()
  if knock > 0.0 { events.push(:hit_wall(ball.position, knock)) }
  Knocks { ball, events, pinch: if is_free { none } else { find_pinch(ball, stones, water) } }
}

// A pinched ball goes back to where the tick began, and stops or turns back there.
fn Knocks.turn_back_if_pinched(edit self, start: Vector) {
  claim if old @pinch is none {
    identical(self, old self)
  } else {
    identical(@ball.position, start)
  }

  Touch { stone, contact } = @pinch else return
  speed = @ball.back_off(start, stone.kind.springiness)
  @events.push(:hit(Hit { stone, point: contact.point, speed }))
}
