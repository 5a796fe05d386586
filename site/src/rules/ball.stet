// How the ball moves. Distances are in the picture's units, and speeds are in units a second.
import ./vector { Vector, at }
import ./world

// The game moves in equal ticks, so a throw takes the same path on every screen.
pub const ticks_a_second = 240
pub const radius = 13.0

const tick_seconds = 1.0 / F64(ticks_a_second)
const gravity = 560.0

// A slower knock than this doesn't bounce, so that the ball can settle and roll.
const least_bounce = 35.0
const wall_springiness = 0.7

// The ball skips if it meets the water hard enough, and at a slope of no more than this.
const steepest_skip = 1.15
const softest_skip = 170.0

pub data Ball { position: Vector, velocity: Vector = Vector {} }

// Whether the whole ball is between the walls, under the roof and out of the water.
pub fn Ball.is_in_bounds(self) -> Bool {
  radius <= @position.x <= world.width - radius and radius <= @position.y <= world.height - radius
}

pub fn Ball.fall(edit self) {
  @velocity.y -= gravity * tick_seconds
  @position += @velocity * tick_seconds
}

// The two balls have met at the surface. Returns whether they part again.
pub fn Ball.skip(edit self) -> Bool {
  if not (softest_skip <= -@velocity.y <= @velocity.x.abs() * steepest_skip) { return false }

  @position.y = radius
  @velocity = Vector { x: @velocity.x * 0.88, y: -@velocity.y * 0.8 }
  true
}

// Bounces off a surface that faces along `normal`, keeping a share `springiness` of the speed at
// which it met that surface. Returns that speed, which is 0 if the ball was already leaving.
pub fn Ball.rebound(edit self, normal: Vector, springiness: F64) -> F64 {
  approach = -@velocity.dot(normal)
  if approach <= 0.0 { return 0.0 }
  kept = if approach < least_bounce { 0.0 } else { springiness }
  @velocity += normal * (approach * (1.0 + kept))
  approach
}

// Goes back to `place`, and bounces as if a wall stood across the way from there to here.
pub fn Ball.back_off(edit self, place: Vector, springiness: F64) -> F64 {
  way_out = (place - @position).unit()
  @position = place
  @rebound(way_out, springiness)
}

// Bounces off the walls and the roof, which both worlds share. Returns the speed of the knock.
pub fn Ball.keep_in_bounds(edit self) -> F64 {
  claim @is_in_bounds()

  // Nothing else turns the ball here, so one that's in the water is left to skip or sink.
  spec from = old @position
  claim if radius <= from.x <= world.width - radius and from.y <= world.height - radius {
    identical(@velocity, old @velocity) and result == 0.0
  }

  var knock = 0.0
  if @position.x < radius { knock = @rebound(at(1.0, 0.0), wall_springiness) }
  if @position.x > world.width - radius { knock = @rebound(at(-1.0, 0.0), wall_springiness) }
  if @position.y > world.height - radius {
    knock = max(knock, @rebound(at(0.0, -1.0), wall_springiness))
  }

  @position = Vector {
    x: between(@position.x, radius, world.width - radius),
    y: between(@position.y, radius, world.height - radius),
  }

  knock
}

// Unlike `clamp`, this gives a number in the range even for NaN.
fn between(number: F64, low: F64, high: F64) -> F64 {
  if number > high { high } else if number >= low { number } else { low }
}
