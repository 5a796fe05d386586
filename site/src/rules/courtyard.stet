// What a level is made of.
import json { Json }
import ./aim { Aim }
import ./ball { ticks_a_second }
import ./prize { Prize }
import ./stone { Stone }
import ./vector { at }
import ./world { World, width }

// A spout in the roof lets fall a drop, which lands this often.
pub const drip_ticks = 4 * ticks_a_second

// A pebble that's dropped at this tick of a flight, and at this distance from the left.
pub data Tap { tick: Size, x: F64 } where 0.0 <= x <= width
pub Tap is Json

// One throw that collects every prize. It's made `delay` ticks into the round. A pebble is dropped
// under the ball at each tick of its flight that's in `pebbles`, and another for each of `taps`.
pub data Solution {
  aim: Aim = Aim {},
  delay: Int = 0,
  pebbles: List<Int> = [],
  taps: List<Tap> = [],
}

pub data Courtyard {
  name: Text,
  lesson: Text,
  stones: List<Stone>,
  prizes: List<Prize>,
  spouts: List<F64> = [],
  pebbles_a_throw: Size = 0,
  solution: Solution = Solution {},
}

// The lion lies on this in both worlds.
pub fn ledge(world: World) -> Stone { stone.block(world, :slab, at(-40.0, 0.0), at(160.0, 70.0)) }
