// The inductions, over the stones and over a tick's turns, behind the lemmas in flight.stet.
import ./ball { Ball }
import ./stone { Stone, acts_on, deflected, first_met }
import ./water { Band }

// A stone that doesn't act on the ball has no say in which one it meets.
pub proof fn is_passed_over(
  ball: Ball,
  earlier: [Stone],
  stone: Stone,
  later: [Stone],
  blurs: [Band],
) {
  require not acts_on(stone, ball, blurs)

  claim identical(
    first_met(ball, earlier + [stone] + later, blurs),
    first_met(ball, earlier + later, blurs),
  )

  if later.size > 0 {
    is_passed_over(ball, earlier, stone, later[..later.size - 1], blurs)
  }
}

pub proof fn deflects_as_if_gone(
  ball: Ball,
  earlier: [Stone],
  stone: Stone,
  later: [Stone],
  blurs: [Band],
  turns: Int,
) {
  require every turn in 0..turns {
    not acts_on(stone, deflected(ball, earlier + later, blurs, turn), blurs)
  }

  claim identical(
    deflected(ball, earlier + [stone] + later, blurs, turns),
    deflected(ball, earlier + later, blurs, turns),
  )

  if turns > 0 {
    deflects_as_if_gone(ball, earlier, stone, later, blurs, turns - 1)
    is_passed_over(deflected(ball, earlier + later, blurs, turns - 1), earlier, stone, later, blurs)
  }
}

// Whether `real` has the same stones made real, and no blur could open any of `stones`.
pub spec fn are_as_solid_as(stones: [Stone], real: [Stone], blurs: [Band]) -> Bool {
  stones.size == real.size and every i, stone in stones {
    identical(real[i], Stone { ..stone, world: :courtyard })
      and (stone.world == :courtyard or blurs.is_empty())
  }
}

pub proof fn meets_as_if_real(ball: Ball, stones: [Stone], real: [Stone], blurs: [Band]) {
  require are_as_solid_as(stones, real, blurs)

  claim match (first_met(ball, stones, blurs), first_met(ball, real, [])) {
    (some(touch), some(other)) =>
      identical(touch.contact, other.contact) and touch.stone.kind == other.stone.kind
    (none, none) => true
    else => false
  }

  if stones.size > 0 {
    meets_as_if_real(ball, stones[..stones.size - 1], real[..real.size - 1], blurs)
  }
}

pub proof fn deflects_as_if_real(
  ball: Ball,
  stones: [Stone],
  real: [Stone],
  blurs: [Band],
  turns: Int,
) {
  require are_as_solid_as(stones, real, blurs)

  claim identical(deflected(ball, stones, blurs, turns), deflected(ball, real, [], turns))

  if turns > 0 {
    deflects_as_if_real(ball, stones, real, blurs, turns - 1)
    meets_as_if_real(deflected(ball, stones, blurs, turns - 1), stones, real, blurs)
  }
}
