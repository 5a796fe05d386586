// All that a player does in one throw. A hint, a trial and a link each keep it in this shape.
import json { Json }
import ./aim { Aim }
import ./world { width }

// A pebble that's dropped at this tick of the flight. It lands `x` from the left, or if there's no
// `x`, under wherever the ball is then.
pub data Tap { tick: Size, x: F64? = none } where 0.0 <= (x else 0.0) <= width
pub Tap is Json

pub data Throw { aim: Aim = Aim {}, taps: List<Tap> = [] }
pub Throw is Json
