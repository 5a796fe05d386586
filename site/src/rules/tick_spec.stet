// What one tick of a throw has to do. Nothing here is ever run: flight.stet and bounce.stet have
// the code, and claim to match this.
import ./ball { Ball, radius }
import ./bounce { Hit, Touch, leftover_depth, most_give, turns_a_tick }
import ./flight { Event }
import ./stone { Stone }
import ./water { Band, Splash, Water }

// --- Where the ball goes: it drifts, it's knocked about, and it turns back if it's pinched.

// Where a tick takes the ball before the stones have their turn. It falls, and may skip.
pub spec fn drifted(ball: Ball) -> Ball {
  var next = ball
  next.fall()
  if next.position.y <= radius and next.velocity.y < 0.0 { _ = next.skip() }
  next
}

// Whether the next tick takes the ball down to the water, just at `x`.
pub spec fn meets_water_at(ball: Ball, x: F64) -> Bool {
  drifted(ball).position.y <= radius and identical(drifted(ball).position.x, x)
}

// Where a tick's bounces off the stones, the walls and the roof leave the ball.
pub spec fn knocked(ball: Ball, stones: [Stone], blurs: [Band]) -> Ball {
  var next = deflected(drifted(ball), stones, blurs, turns_a_tick)
  _ = next.keep_in_bounds()
  next
}

// Where a tick takes the ball among these stones, if it leaves these blurs to be drawn.
pub spec fn moved(ball: Ball, stones: [Stone], blurs: [Band]) -> Ball {
  var next = knocked(ball, stones, blurs)
  if pinched_by(next, stones, blurs) is some(touch) {
    _ = next.back_off(ball.position, touch.stone.kind.springiness)
  }

  next
}

// The solid stone that a ball that's here is more than one unit inside, if there is one.
pub spec fn pinched_by(ball: Ball, stones: [Stone], blurs: [Band]) -> Touch? {
  touch = try first_met(ball, stones, blurs)
  if touch.contact.depth <= most_give { none } else { touch }
}

// --- Which stone bounces it, in each turn of a tick.

// A real stone always acts on a ball that touches it, and a reflected one acts just where it's
// outside all of the `blurs` that are drawn.
pub spec fn acts_on(stone: Stone, ball: Ball, blurs: [Band]) -> Bool {
  stone.shape.contact(ball.position, radius) is some(contact)
    and (stone.world == :courtyard or every band in blurs { not band.covers(contact.point.x) })
}

// The first of these stones that the ball meets, among those that act on it.
pub spec fn first_met(ball: Ball, stones: [Stone], blurs: [Band]) -> Touch? {
  stone = stones.last() else return none
  rival = first_met(ball, stones[..stones.size - 1], blurs)
  if not acts_on(stone, ball, blurs) { return rival }
  touch = Touch { stone, contact: try stone.shape.contact(ball.position, radius) }
  if rival is some(other) and not touch.comes_before(other) { rival } else { touch }
}

// What bounces a ball that's here in this turn of a tick, if anything does.
pub spec fn met_in_turn(ball: Ball, stones: [Stone], blurs: [Band], turn: Int) -> Touch? {
  touch = try first_met(ball, stones, blurs)
  if turn > 0 and touch.contact.depth <= leftover_depth { none } else { touch }
}

// The ball once it has bounced off a stone, which is the same whichever world that's in.
pub spec fn bounced(ball: Ball, touch: Touch) -> Ball {
  contact = touch.contact
  var clear = Ball { ..ball, position: ball.position + contact.normal * contact.depth }
  _ = clear.rebound(contact.normal, touch.stone.kind.springiness)
  clear
}

// The ball after this many turns of a tick.
pub spec fn deflected(ball: Ball, stones: [Stone], blurs: [Band], turns: Int) -> Ball {
  if turns <= 0 { return ball }
  arriving = deflected(ball, stones, blurs, turns - 1)
  touch = met_in_turn(arriving, stones, blurs, turns - 1) else return arriving
  bounced(arriving, touch)
}

// What bounces the ball in this turn, as the turns before it have left that.
pub spec fn acts_in_turn(ball: Ball, stones: [Stone], blurs: [Band], turn: Int) -> Touch? {
  met_in_turn(deflected(ball, stones, blurs, turn), stones, blurs, turn)
}

// --- How far it may be inside a stone.

// Whether the ball is more than one unit inside this stone, be it solid or not.
pub spec fn is_deep_in(stone: Stone, ball: Ball) -> Bool {
  stone.shape.contact(ball.position, radius) is some(contact) and contact.depth > 1.0
}

pub spec fn is_deep_in_no_solid_stone(ball: Ball, stones: [Stone], blurs: [Band]) -> Bool {
  every stone in stones {
    not (is_deep_in(stone, ball) and acts_on(stone, ball, blurs))
  }
}

// Unlike being solid, being real doesn't depend on the water.
pub spec fn is_deep_in_no_real_stone(ball: Ball, stones: [Stone]) -> Bool {
  every stone in stones { not (is_deep_in(stone, ball) and stone.world == :courtyard) }
}

// The ball may be deep in a reflected stone that's solid, if it has a blur across its whole width.
pub spec fn is_deep_only_under_a_blur(ball: Ball, stones: [Stone], water: Water) -> Bool {
  is_deep_in_no_real_stone(ball, stones)
    and (is_deep_in_no_solid_stone(ball, stones, water.blurs())
      or water.is_blurred_across(ball.position.x))
}

// --- What the tick reports.

// Whether each stone that bounced the ball is reported as hit.
pub spec fn reports_each_hit(events: [Event], ball: Ball, stones: [Stone], blurs: [Band]) -> Bool {
  every turn in 0..turns_a_tick {
    if acts_in_turn(drifted(ball), stones, blurs, turn) is some(touch) {
      any event in events { event is :hit(hit) and identical(hit.stone, touch.stone) }
    }
  }
}

// Whether this hit was on a real stone, or on a reflected one outside every blur that's drawn.
pub spec fn is_in_plain_sight(hit: Hit, water: Water) -> Bool {
  hit.stone.world == :courtyard or every band in water.blurs() { not band.covers(hit.point.x) }
}

// Whether every stone that acted was a real one, or a reflected one outside every blur.
pub spec fn are_fair(events: [Event], water: Water) -> Bool {
  every event in events {
    if event is :hit(hit) { is_in_plain_sight(hit, water) }
  }
}

// Whether a skip, a sinking or a drip is reported just where this splash is.
pub spec fn accounts_for(events: [Event], splash: Splash) -> Bool {
  any event in events {
    event is :skipped(x) | :sank(x) | :dripped(x) and identical(x, splash.x)
  }
}
