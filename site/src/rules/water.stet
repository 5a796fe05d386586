// Where the pool is calm, and where a splash has blurred it.
//
// A blur covers a band of the reflection from top to bottom. `Water.blurs` lists those bands for
// the picture, and `Water.is_calm` answers the stones from the same list.
import ./ball { radius, ticks_a_second }
import ./world { width }

// How far a splash spreads to each side, and how long it lasts.
pub const splash_reach = 190.0
pub const splash_ticks = ticks_a_second * 9 / 4

// A splash spreads faster than the ball flies, and draws in slowly enough to give warning.
const spreading_ticks = ticks_a_second / 6
const settling_ticks = ticks_a_second * 3 / 4

// The narrow blur is wider than the ball by more than it can move in a tick.
const narrow_reach = 34.0
const narrow_ticks = ticks_a_second / 5

pub data Band { left: F64, right: F64 }

pub fn Band.covers(self, x: F64) -> Bool { @left <= x <= @right }

pub type Age = Int where 0 <= it < splash_ticks
pub data Splash { x: F64, age: Age = 0 }

pub fn Splash.band(self) -> Band {
  spread = F64(@age + 1) / F64(spreading_ticks)
  unsettled = F64(splash_ticks - @age) / F64(settling_ticks)
  band_around(@x, splash_reach * min(1.0, min(spread, unsettled)))
}

// README.md's "narrow blur". It follows a ball for as long as that's inside a reflected stone.
data NarrowBlur { x: F64, ticks_left: Int }

fn NarrowBlur.band(self) -> Band {
  band_around(@x, narrow_reach * F64(@ticks_left) / F64(narrow_ticks))
}

fn band_around(x: F64, reach: F64) -> Band { Band { left: x - reach, right: x + reach } }

pub type Water { pub readonly splashes: List<Splash> = [], narrow_blur: NarrowBlur? = none }

pub fn Water.new() -> Water { Water {} }

pub fn Water.blurs(self) -> List<Band> {
  var bands = @splashes.map(splash => splash.band())
  if @narrow_blur is some(blur) { bands.push(blur.band()) }
  bands
}

pub fn Water.is_calm(self, x: F64) -> Bool { not @blurs().any(band => band.covers(x)) }

pub fn Water.splash(edit self, x: F64) {
  claim if 0.0 <= x <= width { not @is_calm(x) }

  @splashes.push(Splash { x })
}

// Whether blurs cover the whole of a ball whose center is at `x`.
pub spec fn Water.is_blurred_across(self, x: F64) -> Bool {
  every spot: F64 {
    if x - radius <= spot <= x + radius { not @is_calm(spot) }
  }
}

pub fn Water.blur_narrowly(edit self, x: F64) {
  claim if 0.0 <= x <= width { @is_blurred_across(x) }

  @narrow_blur = NarrowBlur { x, ticks_left: narrow_ticks }
}

// Whether this splash was in the pool a tick ago, and is a tick older. Since an Age has a limit, a
// splash that's always carried over has to end.
pub spec fn is_carried_over(splash: Splash, before: Water) -> Bool {
  any earlier in before.splashes {
    identical(splash.x, earlier.x) and splash.age == earlier.age + 1
  }
}

// The pool after a tick in which nothing disturbs it.
pub spec fn settled(water: Water) -> Water {
  var next = water
  next.settle()
  next
}

// Lets one tick pass.
pub fn Water.settle(edit self) {
  claim every splash in @splashes { is_carried_over(splash, old self) }

  @splashes =
    @splashes.filter_map(splash => Splash { x: splash.x, age: try Age.of(splash.age + 1) })
  if @narrow_blur is some(blur) {
    @narrow_blur = if blur.ticks_left > 1 {
      NarrowBlur { ..blur, ticks_left: blur.ticks_left - 1 }
    } else {
      none
    }
  }
}
