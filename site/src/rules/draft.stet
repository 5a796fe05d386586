// One of the player's own courtyards, as it's saved.
import json { Json }
import ./design { Design }
import ./link { Challenge }

// `win` is the latest one-throw win, with the courtyard as it was then.
pub data Draft { started: Moment, design: Design = Design {}, win: Challenge? = none }
pub Draft is Json

// What its link would hold, if it has earned one.
pub fn Draft.challenge(self) -> Challenge? {
  claim (result is not none)
    == (@win is some(win)
      and win.design.pebbles == @design.pebbles
      and is_permutation(@design.pieces, win.design.pieces)
      and win.courtyard() is not none)

  // It's the very courtyard that was won, under the name that it has now.
  claim if result is some(offered) {
    @win is some(win)
      and identical(offered.throw, win.throw)
      and identical(offered.design.pieces, win.design.pieces)
      and offered.design.pebbles == win.design.pebbles
      and offered.design.name == @design.name
  }

  won = try @win
  (now, then) = (@design.pieces, won.design.pieces)

  // A piece that's removed and put back is as it was, though it's now last.
  are_same =
    (now + then).all(piece => now.count(it => it == piece) == then.count(it => it == piece))
  if not are_same or @design.pebbles != won.design.pebbles { return none }

  // An older game may have saved a win that this one's rules don't give.
  if won.courtyard() is none { return none }
  Challenge { design: Design { ..won.design, name: @design.name }, throw: won.throw }
}
