// The suns of the courtyard and the moons of the reflection, and who may collect them.
import ./ball { Ball }
import ./vector { Vector, at }
import ./world { World }

// How near a ball's center has to come to a prize's.
pub const reach = 32.0

// A prize is high enough that the other world's ball can't reach it across the waterline.
pub data Prize { world: World, x: Int, height: Int } where 0 <= x <= 1200 and 24 <= height <= 380

pub fn sun(x: Int, height: Int) -> Prize { Prize { world: :courtyard, x, height } }
pub fn moon(x: Int, height: Int) -> Prize { Prize { world: :reflection, x, height } }

pub fn Prize.position(self) -> Vector { at(F64(@x), F64(@height)) }

// Whether, in the picture, the ball of world `whose` is on this prize.
pub fn Prize.is_touched_by(self, whose: World, ball: Ball) -> Bool {
  gap = whose.show(ball.position) - @world.show(@position())
  gap.y.abs() <= reach and gap.length() <= reach
}

pub proof fn is_out_of_the_other_balls_reach(prize: Prize, ball: Ball) {
  require ball.is_in_bounds()

  claim not prize.is_touched_by(prize.world.other(), ball)
}

// Its own ball takes a prize that's plainly under it, and none that's plainly clear of it.
pub proof fn is_within_its_own_balls_reach(prize: Prize, ball: Ball) {
  require ball.is_in_bounds()

  spec across = (ball.position.x - F64(prize.x)).abs()
  spec up = (ball.position.y - F64(prize.height)).abs()
  claim if across <= 22.0 and up <= 22.0 { prize.is_touched_by(prize.world, ball) }
  claim if across >= 33.0 or up >= 33.0 { not prize.is_touched_by(prize.world, ball) }
}

pub type Prizes {
  pub readonly all: List<Prize>,
  pub readonly waiting: List<Prize>,
  pub readonly collected: List<Prize>,
}
  // Each prize is either waiting or collected, and is never both, or either one twice.
  claim is_permutation(@waiting + @collected, @all)

pub fn Prizes.new(all: [Prize]) -> Prizes {
  claim result.all == all and result.collected.is_empty()

  Prizes { all, waiting: all, collected: [] }
}

// Collects every waiting prize that its own world's ball is touching, and returns those.
pub fn Prizes.collect(edit self, ball: Ball) -> List<Prize> {
  claim result == (old @waiting).filter(prize => prize.is_touched_by(prize.world, ball))
  claim @collected == old @collected + result
  claim @all == old @all

  touched = @waiting.filter(prize => prize.is_touched_by(prize.world, ball))
  @waiting.retain(prize => not prize.is_touched_by(prize.world, ball))
  @collected.extend(touched)
  touched
}
