// The obstacles, and the rule that says when one of them acts.
import ./ball { Ball, radius }
import ./shape { Shape }
import ./vector { Vector, at }
import ./water { Band, Water }
import ./world { World }

pub table Kind | springiness: F64 {
  pillar       | 0.78
  slab         | 0.5
  gong         | 0.98
}

pub data Stone { world: World, kind: Kind, shape: Shape }

const pillar_width = 40.0
const slab_thickness = 20.0

pub fn block(world: World, kind: Kind, low: Vector, high: Vector) -> Stone {
  Stone { world, kind, shape: :polygon([low, at(high.x, low.y), high, at(low.x, high.y)]) }
}

pub fn pillar(world: World, x: F64, bottom: F64, top: F64) -> Stone {
  block(world, :pillar, at(x - pillar_width / 2.0, bottom), at(x + pillar_width / 2.0, top))
}

// A slab whose upper face runs between these two points.
pub fn ramp(world: World, left: Vector, right: Vector) -> Stone {
  along = (right - left).unit()
  under = at(along.y, -along.x) * slab_thickness
  Stone { world, kind: :slab, shape: :polygon([left + under, right + under, right, left]) }
}

pub fn gong(world: World, center: Vector, size: F64) -> Stone {
  Stone { world, kind: :gong, shape: :disc(center, size) }
}

// A stone turned the ball. `speed` is how hard they met.
pub data Hit { stone: Stone, point: Vector, speed: F64 }

// A real stone always acts on a ball that touches it, and a reflected one acts just where it's
// outside all of the `blurs` that are drawn.
pub spec fn acts_on(stone: Stone, ball: Ball, blurs: [Band]) -> Bool {
  stone.shape.contact(ball.position, radius) is some(contact)
    and (stone.world == :courtyard or every band in blurs { not band.covers(contact.point.x) })
}

// The ball once it has bounced off this stone, which is the same whichever world that's in.
pub spec fn bounced(ball: Ball, stone: Stone) -> Ball {
  contact = stone.shape.contact(ball.position, radius) else return ball
  var clear = Ball { ..ball, position: ball.position + contact.normal * contact.depth }
  _ = clear.rebound(contact.normal, stone.kind.springiness)
  clear
}

// The ball once each of these stones has had its turn.
pub spec fn deflected(ball: Ball, stones: [Stone], blurs: [Band]) -> Ball {
  last = stones.last() else return ball
  arriving = deflected(ball, stones[..stones.size - 1], blurs)
  if acts_on(last, arriving, blurs) { bounced(arriving, last) } else { arriving }
}

// Whether the stone at `index` acts on the ball, as the stones before it have left that.
pub spec fn acts_in_turn(ball: Ball, stones: [Stone], index: Int, blurs: [Band]) -> Bool {
  require 0 <= index < stones.size

  acts_on(stones[index], deflected(ball, stones[..index], blurs), blurs)
}

// Bounces the ball off this stone, if it touches a part that's solid.
fn Stone.deflect(self, edit ball: Ball, water: Water) -> Hit? {
  spec touch = @shape.contact((old ball).position, radius)
  claim (result is not none) == acts_on(self, old ball, water.blurs())
  claim if result is some(hit) {
    identical(hit.stone, self) and touch is some(contact) and identical(hit.point, contact.point)
  }

  claim identical(ball, if result is none { old ball } else { bounced(old ball, self) })

  contact = try @shape.contact(ball.position, radius)
  if @world == :reflection and not water.is_calm(contact.point.x) { return none }
  ball.position += contact.normal * contact.depth
  Hit { stone: self, point: contact.point, speed: ball.rebound(contact.normal, @kind.springiness) }
}

// Whether this hit was on a real stone, or on a reflected one outside every blur that's drawn.
pub spec fn is_in_plain_sight(hit: Hit, water: Water) -> Bool {
  hit.stone.world == :courtyard or every band in water.blurs() { not band.covers(hit.point.x) }
}

// Bounces the ball off the stones of both worlds.
pub fn deflect(edit ball: Ball, stones: [Stone], water: Water) -> List<Hit> {
  claim identical(ball, deflected(old ball, stones, water.blurs()))
  claim every hit in result { is_in_plain_sight(hit, water) }
  claim every i, stone in stones {
    if acts_in_turn(old ball, stones, i, water.blurs()) {
      any hit in result { identical(hit.stone, stone) }
    }
  }

  claim result.is_empty() == every stone in stones { not acts_on(stone, old ball, water.blurs()) }

  // No stone moves the ball without owning up to it.
  claim if result.is_empty() { identical(ball, old ball) }

  var hits = List<Hit>()
  for stone in stones {
    if stone.deflect(edit ball, water) is some(hit) { hits.push(hit) }
  }

  hits
}

// Whether the ball is on its way through a reflected stone that a blur has opened.
pub fn is_passing_through(ball: Ball, stones: [Stone], water: Water) -> Bool {
  claim result == any stone in stones {
    stone.shape.contact(ball.position, radius) is not none
      and not acts_on(stone, ball, water.blurs())
  }

  stones.any(stone => {
    if stone.world == :courtyard { return false }
    stone.shape.contact(ball.position, radius) is some(contact)
      and not water.is_calm(contact.point.x)
  })
}
