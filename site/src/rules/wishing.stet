// Makes up a courtyard. It scatters some stones, looks for a good throw among them, and hangs the
// prizes along that throw's path, so that there's always a way to clear it in one.
import random { Rng }
import ./aim { Aim }
import ./courtyard { Courtyard, Solution }
import ./prize { Prize }
import ./rehearsal { rehearse }
import ./stone { Stone, gong, pillar, ramp }
import ./vector { Vector, at }
import ./world { World, height }

const throws_tried = 30

// The prizes hang along no more of a path than this, since its later bounces are hard to foresee.
const longest_path = 720

// The same number always gives the same courtyard.
pub fn wish(number: Int) -> Courtyard {
  var dice = random.new(number)
  loop {
    bare = Courtyard {
      name: "Wish {number}",
      lesson: "The well made this one up. One throw can clear it.",
      stones: scatter_stones(edit dice),
      prizes: [],
    }

    for _ in 0..throws_tried {
      aim = Aim {}.nudged(dice.between(-60, 35), dice.between(0, 50))
      if furnish(bare, aim) is some(courtyard) { return courtyard }
    }
  }
}

// Each stone has a strip of its own, so that no two overlap.
fn scatter_stones(edit dice: Rng) -> List<Stone> {
  var worlds: List<World> = [:courtyard, :courtyard, :reflection, :reflection]
  dice.shuffle(edit worlds)
  var stones = List<Stone>()
  for strip, world in worlds {
    (x, y) = (430.0 + 215.0 * F64(strip), F64(dice.between(90, 230)))
    tilt = F64(dice.between(-45, 45))
    stones.push(match dice.below(5) {
      0 => pillar(world, x + tilt, 0.0, y + 40.0)
      1 => pillar(world, x + tilt, y, height)
      2 => gong(world, at(x + tilt, y), 48.0)
      else => ramp(world, at(x - 90.0, y - tilt), at(x + 90.0, y + tilt))
    })
  }

  stones
}

// Hangs prizes along this throw, if that makes a good puzzle.
fn furnish(bare: Courtyard, aim: Aim) -> Courtyard? {
  path = rehearse(bare, Solution(aim)).path
  var prizes = List<Prize>()
  for i, percent in [22, 46, 68, 88] {
    place = path[min(path.size, longest_path) * percent / 100]
    if not can_hang_prize_at(place, bare.stones, prizes) { return none }
    world = if i % 2 == 0 { World.courtyard } else { World.reflection }
    prizes.push(Prize {
      world,
      x: place.x.to_int_clamped(0, 1200),
      height: place.y.to_int_clamped(24, 380),
    })
  }

  courtyard = Courtyard { ..bare, prizes, solution: Solution(aim) }
  if is_good_puzzle(courtyard) { courtyard } else { none }
}

fn can_hang_prize_at(place: Vector, stones: [Stone], prizes: [Prize]) -> Bool {
  280.0 <= place.x <= 1160.0
    and 36.0 <= place.y <= height - 36.0
    and stones.all(stone => stone.shape.contact(place, 26.0) is none)
    and prizes.all(prize => prize.position().distance_to(place) >= 110.0)
}

// The throw has to forgive an error of a degree, and has to depend on the reflected stones.
fn is_good_puzzle(courtyard: Courtyard) -> Bool {
  aim = courtyard.solution.throw.aim
  real_stones = courtyard.stones.filter(stone => stone.world == :courtyard)
  [0, -1, 1].all(error => rehearse(courtyard, Solution(aim.nudged(error, 0))).is_won)
    and not rehearse(Courtyard { ..courtyard, stones: real_stones }, Solution(aim)).is_won
}
