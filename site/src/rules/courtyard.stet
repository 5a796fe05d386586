// What a level is made of.
import ./aim { Aim }
import ./ball { ticks_a_second }
import ./prize { Prize }
import ./stone { Stone }
import ./throw { Tap, Throw }
import ./vector { at }
import ./world { World }

// A spout in the roof lets fall a drop, which lands this often.
pub const drip_ticks = 4 * ticks_a_second

// One throw that collects every prize. It's made `delay` ticks into the round.
pub data Solution { throw: Throw = Throw {}, delay: Int = 0 }

pub fn Solution.new(aim: Aim, take taps: List<Tap> = [], delay: Int = 0) -> Solution {
  Solution { throw: Throw { aim, taps }, delay }
}

pub data Courtyard {
  name: Text,
  lesson: Text,
  stones: List<Stone>,
  prizes: List<Prize>,
  spouts: List<F64> = [],
  pebbles_a_throw: Size = 0,
  solution: Solution = Solution {},
}

// The lion lies on this in both worlds.
pub fn ledge(world: World) -> Stone { stone.block(world, :slab, at(-40.0, 0.0), at(160.0, 70.0)) }
