// The obstacles, and the rule that says when one of them acts.
import ./ball { Ball, radius }
import ./shape { Contact, Corners, Shape }
import ./vector { Vector, at }
import ./water { Band, Water }
import ./world { World }

pub table Kind | springiness: F64 {
  pillar       | 0.78
  slab         | 0.5
  gong         | 0.98
}

pub data Stone { world: World, kind: Kind, shape: Shape }

const pillar_width = 40.0
const slab_thickness = 20.0

pub fn block(world: World, kind: Kind, low: Vector, high: Vector) -> Stone {
  Stone { world, kind, shape: :polygon([low, at(high.x, low.y), high, at(low.x, high.y)]) }
}

pub fn pillar(world: World, x: F64, bottom: F64, top: F64) -> Stone {
  block(world, :pillar, at(x - pillar_width / 2.0, bottom), at(x + pillar_width / 2.0, top))
}

// A slab whose upper face runs between these two points.
pub fn ramp(world: World, left: Vector, right: Vector) -> Stone {
  Stone { world, kind: :slab, shape: :polygon(ramp_corners(left, right)) }
}

pub fn ramp_corners(left: Vector, right: Vector) -> Corners {
  along = (right - left).unit()
  under = at(along.y, -along.x) * slab_thickness
  [left + under, right + under, right, left]
}

pub fn gong(world: World, center: Vector, size: F64) -> Stone {
  Stone { world, kind: :gong, shape: :disc(center, size) }
}

// A stone turned the ball. `speed` is how hard they met.
pub data Hit { stone: Stone, point: Vector, speed: F64 }

// A real stone always acts on a ball that touches it, and a reflected one acts just where it's
// outside all of the `blurs` that are drawn.
pub spec fn acts_on(stone: Stone, ball: Ball, blurs: [Band]) -> Bool {
  stone.shape.contact(ball.position, radius) is some(contact)
    and (stone.world == :courtyard or every band in blurs { not band.covers(contact.point.x) })
}

// Whether the ball is more than one unit inside this stone, be it solid or not.
pub spec fn is_deep_in(stone: Stone, ball: Ball) -> Bool {
  stone.shape.contact(ball.position, radius) is some(contact) and contact.depth > 1.0
}

// Whether the ball is no more than one unit inside any stone that's solid.
pub spec fn fits(ball: Ball, stones: [Stone], blurs: [Band]) -> Bool {
  every stone in stones {
    not (is_deep_in(stone, ball) and acts_on(stone, ball, blurs))
  }
}

// The same for just the real stones, so it doesn't depend on the water.
pub spec fn fits_real_stones(ball: Ball, stones: [Stone]) -> Bool {
  every stone in stones { not (is_deep_in(stone, ball) and stone.world == :courtyard) }
}

// Whether the ball fits, or is deep only in reflected stones, with a blur across its whole width.
pub spec fn has_room(ball: Ball, stones: [Stone], water: Water) -> Bool {
  fits_real_stones(ball, stones)
    and (fits(ball, stones, water.blurs()) or water.is_blurred_across(ball.position.x))
}

// Where the ball touches a part of a stone that's solid.
pub data Touch { stone: Stone, contact: Contact }

// The ball meets the nearest stone first. A corner that's hidden in a joint is never nearer than
// the face that hides it, and a bounce off that face takes the ball clear of both. A tie goes by
// what the bounce would be, so that the order of the stones makes no difference.
fn Touch.comes_before(self, other: Touch) -> Bool {
  (own, others) = (@contact, other.contact)
  if own.depth != others.depth { return own.depth > others.depth }
  (@stone.kind.springiness, own.normal.y, own.normal.x)
    > (other.stone.kind.springiness, others.normal.y, others.normal.x)
}

// One bounce can push the ball into another stone, so a tick has room for this many.
pub const turns_a_tick = 8

// A bounce can leave the ball this far into a stone, by rounding.
const leftover_depth = 1e-9

// A ball that a tick's bounces leave further than this inside a solid stone has no room there.
const most_give = 1.0

// The first of these stones that the ball meets, among those that act on it.
pub spec fn first_met(ball: Ball, stones: [Stone], blurs: [Band]) -> Touch? {
  stone = stones.last() else return none
  rival = first_met(ball, stones[..stones.size - 1], blurs)
  if not acts_on(stone, ball, blurs) { return rival }
  touch = Touch { stone, contact: try stone.shape.contact(ball.position, radius) }
  if rival is some(other) and not touch.comes_before(other) { rival } else { touch }
}

// What bounces a ball that's here in this turn of a tick, if anything does.
pub spec fn met_in_turn(ball: Ball, stones: [Stone], blurs: [Band], turn: Int) -> Touch? {
  touch = try first_met(ball, stones, blurs)
  if turn > 0 and touch.contact.depth <= leftover_depth { none } else { touch }
}

// The ball once it has bounced off a stone, which is the same whichever world that's in.
pub spec fn bounced(ball: Ball, touch: Touch) -> Ball {
  contact = touch.contact
  var clear = Ball { ..ball, position: ball.position + contact.normal * contact.depth }
  _ = clear.rebound(contact.normal, touch.stone.kind.springiness)
  clear
}

// The ball after this many turns of a tick.
pub spec fn deflected(ball: Ball, stones: [Stone], blurs: [Band], turns: Int) -> Ball {
  if turns <= 0 { return ball }
  arriving = deflected(ball, stones, blurs, turns - 1)
  touch = met_in_turn(arriving, stones, blurs, turns - 1) else return arriving
  bounced(arriving, touch)
}

// What bounces the ball in this turn, as the turns before it have left that.
pub spec fn acts_in_turn(ball: Ball, stones: [Stone], blurs: [Band], turn: Int) -> Touch? {
  met_in_turn(deflected(ball, stones, blurs, turn), stones, blurs, turn)
}

// After a turn in which nothing bounces the ball, nothing does for the rest of the tick.
proof fn stays_clear(ball: Ball, stones: [Stone], blurs: [Band], from: Int, to: Int) {
  require 0 <= from <= to

  claim if acts_in_turn(ball, stones, blurs, from) is none {
    identical(deflected(ball, stones, blurs, to), deflected(ball, stones, blurs, from))
      and every turn in from..=to { acts_in_turn(ball, stones, blurs, turn) is none }
  }

  if from < to { stays_clear(ball, stones, blurs, from, to - 1) }
}

fn nearest_touch(ball: Ball, stones: [Stone], water: Water) -> Touch? {
  claim identical(result, first_met(ball, stones, water.blurs()))
  claim (result is none) == every stone in stones { not acts_on(stone, ball, water.blurs()) }
  claim if result is some(touch) {
    touch.stone.world == :courtyard or water.is_calm(touch.contact.point.x)
  }

  // No solid stone is nearer to the ball than the one that's chosen.
  claim every stone in stones {
    if acts_on(stone, ball, water.blurs())
        and stone.shape.contact(ball.position, radius) is some(own) {
      result is some(touch) and not (own.depth > touch.contact.depth)
    }
  }

  var nearest: Touch? = none
  for stone in stones {
    contact = stone.shape.contact(ball.position, radius) else continue
    if stone.world == :reflection and not water.is_calm(contact.point.x) { continue }
    touch = Touch { stone, contact }
    if nearest is some(other) and not touch.comes_before(other) { continue }
    nearest = touch
  }

  nearest
}

// Whether this hit was on a real stone, or on a reflected one outside every blur that's drawn.
pub spec fn is_in_plain_sight(hit: Hit, water: Water) -> Bool {
  hit.stone.world == :courtyard or every band in water.blurs() { not band.covers(hit.point.x) }
}

// Bounces the ball off the stones of both worlds, nearest first, until it's clear of them.
pub fn deflect(edit ball: Ball, stones: [Stone], water: Water) -> List<Hit> {
  claim identical(ball, deflected(old ball, stones, water.blurs(), turns_a_tick))
  claim every hit in result { is_in_plain_sight(hit, water) }
  claim every turn in 0..turns_a_tick {
    if acts_in_turn(old ball, stones, water.blurs(), turn) is some(touch) {
      any hit in result {
        identical(hit.stone, touch.stone) and identical(hit.point, touch.contact.point)
      }
    }
  }

  claim result.is_empty() == every stone in stones { not acts_on(stone, old ball, water.blurs()) }

  // It stops early only when the ball is clear.
  claim if result.size < turns_a_tick {
    pinched_by(ball, stones, water.blurs()) is none and fits(ball, stones, water.blurs())
  }

  // No stone moves the ball without owning up to it.
  claim if result.is_empty() { identical(ball, old ball) }

  var hits = List<Hit>()
  for turn in 0..turns_a_tick {
    invariant identical(ball, deflected(old ball, stones, water.blurs(), turn))
    invariant hits.size == turn
    invariant every hit in hits { is_in_plain_sight(hit, water) }
    invariant every earlier in 0..turn {
      acts_in_turn(old ball, stones, water.blurs(), earlier) is some(touch)
        and identical(hits[earlier].stone, touch.stone)
        and identical(hits[earlier].point, touch.contact.point)
    }

    invariant turn == 0 or any stone in stones { acts_on(stone, old ball, water.blurs()) }

    proof stays_clear(old ball, stones, water.blurs(), turn, turns_a_tick)
    Touch { stone, contact } = nearest_touch(ball, stones, water) else break
    if turn > 0 and contact.depth <= leftover_depth { break }
    ball.position += contact.normal * contact.depth
    speed = ball.rebound(contact.normal, stone.kind.springiness)
    hits.push(Hit { stone, point: contact.point, speed })
  }

  hits
}

// The solid stone that leaves no room for a ball that's here, if there is one.
pub spec fn pinched_by(ball: Ball, stones: [Stone], blurs: [Band]) -> Touch? {
  touch = try first_met(ball, stones, blurs)
  if touch.contact.depth <= most_give { none } else { touch }
}

pub fn pinch(ball: Ball, stones: [Stone], water: Water) -> Touch? {
  claim identical(result, pinched_by(ball, stones, water.blurs()))
  claim if result is some(touch) {
    touch.stone.world == :courtyard or water.is_calm(touch.contact.point.x)
  } else {
    fits(ball, stones, water.blurs())
  }

  nearest = try nearest_touch(ball, stones, water)
  if nearest.contact.depth <= most_give { none } else { nearest }
}

// Whether the ball is on its way through a reflected stone that a blur has opened.
pub fn is_passing_through(ball: Ball, stones: [Stone], water: Water) -> Bool {
  claim result == any stone in stones {
    stone.shape.contact(ball.position, radius) is not none
      and not acts_on(stone, ball, water.blurs())
  }

  stones.any(stone => {
    if stone.world == :courtyard { return false }
    stone.shape.contact(ball.position, radius) is some(contact)
      and not water.is_calm(contact.point.x)
  })
}
