// What follows from tick_spec.stet about the stones. The three rules that a player relies on come
// first, and then the inductions, over the stones and over a tick's turns.
import ./ball { Ball, radius }
import ./bounce { turns_a_tick }
import ./stone { Stone }
import ./tick_spec { acts_in_turn, acts_on, deflected, drifted, first_met, knocked, moved }
import ./water { Band }

pub spec fn is_touched_only_under(blurs: [Band], stone: Stone, ball: Ball) -> Bool {
  if stone.shape.contact(ball.position, radius) is some(contact) {
    any band in blurs { band.left <= contact.point.x <= band.right }
  }
}

// Nothing that's shown blurred disturbs a throw: the tick goes as if that stone weren't there.
pub proof fn a_blurred_stone_is_as_good_as_gone(
  ball: Ball,
  earlier: [Stone],
  stone: Stone,
  later: [Stone],
  blurs: [Band],
) {
  require stone.world == :reflection
  require every turn in 0..turns_a_tick {
    is_touched_only_under(blurs, stone, deflected(drifted(ball), earlier + later, blurs, turn))
  }

  require is_touched_only_under(blurs, stone, knocked(ball, earlier + later, blurs))

  claim identical(
    moved(ball, earlier + [stone] + later, blurs),
    moved(ball, earlier + later, blurs),
  )

  deflects_as_if_gone(drifted(ball), earlier, stone, later, blurs, turns_a_tick)
  is_passed_over(knocked(ball, earlier + later, blurs), earlier, stone, later, blurs)
}

// No splash lets a ball through a real stone.
pub proof fn blurs_leave_real_stones_solid(ball: Ball, stones: [Stone], blurs: [Band]) {
  require every stone in stones { stone.world == :courtyard }

  claim identical(moved(ball, stones, blurs), moved(ball, stones, []))

  deflects_as_if_real(drifted(ball), stones, stones, blurs, turns_a_tick)
  meets_as_if_real(knocked(ball, stones, blurs), stones, stones, blurs)
}

// Over a calm pool, a reflected stone turns the ball exactly as a real one would.
pub proof fn a_calm_reflection_is_as_good_as_real(ball: Ball, stones: [Stone]) {
  spec made_real = stones.map(stone => Stone { ..stone, world: :courtyard })
  claim identical(moved(ball, stones, []), moved(ball, made_real, []))

  deflects_as_if_real(drifted(ball), stones, made_real, [], turns_a_tick)
  meets_as_if_real(knocked(ball, stones, []), stones, made_real, [])
}

// After a turn in which nothing bounces the ball, nothing does for the rest of the tick.
pub proof fn stays_clear(ball: Ball, stones: [Stone], blurs: [Band], from: Int, to: Int) {
  require 0 <= from <= to

  claim if acts_in_turn(ball, stones, blurs, from) is none {
    identical(deflected(ball, stones, blurs, to), deflected(ball, stones, blurs, from))
      and every turn in from..=to { acts_in_turn(ball, stones, blurs, turn) is none }
  }

  if from < to { stays_clear(ball, stones, blurs, from, to - 1) }
}

// A stone that doesn't act on the ball has no say in which one it meets.
pub proof fn is_passed_over(
  ball: Ball,
  earlier: [Stone],
  stone: Stone,
  later: [Stone],
  blurs: [Band],
) {
  require not acts_on(stone, ball, blurs)

  claim identical(
    first_met(ball, earlier + [stone] + later, blurs),
    first_met(ball, earlier + later, blurs),
  )

  if later.size > 0 {
    is_passed_over(ball, earlier, stone, later[..later.size - 1], blurs)
  }
}

pub proof fn deflects_as_if_gone(
  ball: Ball,
  earlier: [Stone],
  stone: Stone,
  later: [Stone],
  blurs: [Band],
  turns: Int,
) {
  require every turn in 0..turns {
    not acts_on(stone, deflected(ball, earlier + later, blurs, turn), blurs)
  }

  claim identical(
    deflected(ball, earlier + [stone] + later, blurs, turns),
    deflected(ball, earlier + later, blurs, turns),
  )

  if turns > 0 {
    deflects_as_if_gone(ball, earlier, stone, later, blurs, turns - 1)
    is_passed_over(deflected(ball, earlier + later, blurs, turns - 1), earlier, stone, later, blurs)
  }
}

// Whether `real` has the same stones made real, and no blur could open any of `stones`.
pub spec fn are_as_solid_as(stones: [Stone], real: [Stone], blurs: [Band]) -> Bool {
  stones.size == real.size and every i, stone in stones {
    identical(real[i], Stone { ..stone, world: :courtyard })
      and (stone.world == :courtyard or blurs.is_empty())
  }
}

pub proof fn meets_as_if_real(ball: Ball, stones: [Stone], real: [Stone], blurs: [Band]) {
  require are_as_solid_as(stones, real, blurs)

  claim match (first_met(ball, stones, blurs), first_met(ball, real, [])) {
    (some(touch), some(other)) =>
      identical(touch.contact, other.contact) and touch.stone.kind == other.stone.kind
    (none, none) => true
    else => false
  }

  if stones.size > 0 {
    meets_as_if_real(ball, stones[..stones.size - 1], real[..real.size - 1], blurs)
  }
}

pub proof fn deflects_as_if_real(
  ball: Ball,
  stones: [Stone],
  real: [Stone],
  blurs: [Band],
  turns: Int,
) {
  require are_as_solid_as(stones, real, blurs)

  claim identical(deflected(ball, stones, blurs, turns), deflected(ball, real, [], turns))

  if turns > 0 {
    deflects_as_if_real(ball, stones, real, blurs, turns - 1)
    meets_as_if_real(deflected(ball, stones, blurs, turns - 1), stones, real, blurs)
  }
}
