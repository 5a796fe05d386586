// How the stones turn the ball. Each function here claims to do what tick_spec.stet says.
import ./ball { Ball, radius }
import ./shape { Contact }
import ./stone { Stone }
import ./stone_lemmas { stays_clear }
import ./tick_spec {
  acts_in_turn, acts_on, deflected, first_met, is_deep_in_no_solid_stone, is_in_plain_sight,
  pinched_by,
}
import ./vector { Vector }
import ./water { Water }

// One bounce can push the ball into another stone, so a tick has room for this many.
pub const turns_a_tick = 8

// A bounce can leave the ball this far into a stone, by rounding.
pub const leftover_depth = 1e-9

// A ball that a tick's bounces leave further than this inside a solid stone is pinched.
pub const most_give = 1.0

// A stone turned the ball. `speed` is how hard they met.
pub data Hit { stone: Stone, point: Vector, speed: F64 }

// Where the ball touches a part of a stone that's solid.
pub data Touch { stone: Stone, contact: Contact }

// The ball meets the nearest stone first. A corner that's hidden in a joint is never nearer than
// the face that hides it, and a bounce off that face takes the ball clear of both. A tie goes by
// what the bounce would be, so that the order of the stones makes no difference.
pub fn Touch.comes_before(self, other: Touch) -> Bool {
  (own, others) = (@contact, other.contact)
  if own.depth != others.depth { return own.depth > others.depth }
  (@stone.kind.springiness, own.normal.y, own.normal.x)
    > (other.stone.kind.springiness, others.normal.y, others.normal.x)
}

fn nearest_touch(ball: Ball, stones: [Stone], water: Water) -> Touch? {
  claim identical(result, first_met(ball, stones, water.blurs()))
  claim (result is none) == every stone in stones { not acts_on(stone, ball, water.blurs()) }
  claim if result is some(touch) {
    touch.stone.world == :courtyard or water.is_calm(touch.contact.point.x)
  }

  // No solid stone is nearer to the ball than the one that's chosen.
  claim every stone in stones {
    if acts_on(stone, ball, water.blurs())
        and stone.shape.contact(ball.position, radius) is some(own) {
      result is some(touch) and not (own.depth > touch.contact.depth)
    }
  }

  var nearest: Touch? = none
  for stone in stones {
    contact = stone.shape.contact(ball.position, radius) else continue
    if stone.world == :reflection and not water.is_calm(contact.point.x) { continue }
    touch = Touch { stone, contact }
    if nearest is some(other) and not touch.comes_before(other) { continue }
    nearest = touch
  }

  nearest
}

// Bounces the ball off the stones of both worlds, nearest first, until it's clear of them.
pub fn deflect(edit ball: Ball, stones: [Stone], water: Water) -> List<Hit> {
  claim identical(ball, deflected(old ball, stones, water.blurs(), turns_a_tick))
  claim every hit in result { is_in_plain_sight(hit, water) }
  claim every turn in 0..turns_a_tick {
    if acts_in_turn(old ball, stones, water.blurs(), turn) is some(touch) {
      any hit in result {
        identical(hit.stone, touch.stone) and identical(hit.point, touch.contact.point)
      }
    }
  }

  claim result.is_empty() == every stone in stones { not acts_on(stone, old ball, water.blurs()) }

  // It stops early only when the ball is clear.
  claim if result.size < turns_a_tick {
    pinched_by(ball, stones, water.blurs()) is none
      and is_deep_in_no_solid_stone(ball, stones, water.blurs())
  }

  // No stone moves the ball without owning up to it.
  claim if result.is_empty() { identical(ball, old ball) }

  var hits = List<Hit>()
  for turn in 0..turns_a_tick {
    invariant identical(ball, deflected(old ball, stones, water.blurs(), turn))
    invariant hits.size == turn
    invariant every hit in hits { is_in_plain_sight(hit, water) }
    invariant every earlier in 0..turn {
      acts_in_turn(old ball, stones, water.blurs(), earlier) is some(touch)
        and identical(hits[earlier].stone, touch.stone)
        and identical(hits[earlier].point, touch.contact.point)
    }

    invariant turn == 0 or any stone in stones { acts_on(stone, old ball, water.blurs()) }

    proof stays_clear(old ball, stones, water.blurs(), turn, turns_a_tick)
    Touch { stone, contact } = nearest_touch(ball, stones, water) else break
    if turn > 0 and contact.depth <= leftover_depth { break }
    ball.position += contact.normal * contact.depth
    speed = ball.rebound(contact.normal, stone.kind.springiness)
    hits.push(Hit { stone, point: contact.point, speed })
  }

  hits
}

// The solid stone that the ball is more than one unit inside, if there is one.
pub fn find_pinch(ball: Ball, stones: [Stone], water: Water) -> Touch? {
  claim identical(result, pinched_by(ball, stones, water.blurs()))
  claim if result is some(touch) {
    touch.stone.world == :courtyard or water.is_calm(touch.contact.point.x)
  } else {
    is_deep_in_no_solid_stone(ball, stones, water.blurs())
  }

  nearest = try nearest_touch(ball, stones, water)
  if nearest.contact.depth <= most_give { none } else { nearest }
}

// Whether the ball is on its way through a reflected stone that a blur has opened.
pub fn is_passing_through(ball: Ball, stones: [Stone], water: Water) -> Bool {
  claim result == any stone in stones {
    stone.shape.contact(ball.position, radius) is not none
      and not acts_on(stone, ball, water.blurs())
  }

  stones.any(stone => {
    if stone.world == :courtyard { return false }
    stone.shape.contact(ball.position, radius) is some(contact)
      and not water.is_calm(contact.point.x)
  })
}
