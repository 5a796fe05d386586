// How a ball goes where stones meet or overlap.
import random
import ./aim { Aim }
import ./ball { Ball, radius }
import ./bounce { deflect }
import ./courtyard { Courtyard, Solution, ledge }
import ./courtyards
import ./design { Design }
import ./piece { Form, Piece }
import ./rehearsal { Rehearsal, rehearse }
import ./samples { OneOfTwelve }
import ./stone { Stone, gong, pillar, ramp }
import ./vector { Vector, at }
import ./water { Water }
import ./world { World }

fn fly(stones: [Stone], aim: Aim) -> Rehearsal {
  rehearse(Courtyard { name: "Test", lesson: "", stones, prizes: [] }, Solution(aim))
}

fn sinking_place(stones: [Stone], angle: Int, power: Int) -> F64 {
  [.., :sank(x)] = fly(stones, Aim { angle, power }).events else panic("the ball should sink")
  x
}

fn level_ramp(left: F64, right: F64) -> Stone { ramp(:courtyard, at(left, 60.0), at(right, 60.0)) }

test "two level ramps that meet are as good as one, in either order" {
  (near, far) = (level_ramp(300.0, 600.0), level_ramp(600.0, 900.0))
  layouts: List<List<Stone>> = [[near, far], [far, near], [level_ramp(300.0, 900.0)]]
  for stones in layouts {
    expect sinking_place(stones, 4, 80).is_near(928.0, 1.0)
    expect sinking_place(stones, 8, 71).is_near(860.0, 1.0)
  }
}

test "a real pillar's top doesn't catch a ball on the face of a reflected one, in either order" {
  (short, tall) = (pillar(:courtyard, 620.0, 0.0, 130.0), pillar(:reflection, 620.0, 0.0, 380.0))
  for stones in [[short, tall], [tall, short]] {
    expect sinking_place(stones, 10, 90).is_near(438.0, 1.0)
  }
}

// A stone, cut in two with a flush joint, at a share of its length that's up to nine tenths.
type Cut = level_ramp | sloping_ramp | pillar
type Tenths = Int where 1 <= it <= 9

fn part(cut: Cut, world: World, from: Int, to: Int) -> Stone {
  (low, high) = (F64(from), F64(to))
  match cut {
    :level_ramp => ramp(world, at(300.0 + 60.0 * low, 60.0), at(300.0 + 60.0 * high, 60.0))
    :sloping_ramp => ramp(
      world,
      at(300.0 + 60.0 * low, 40.0 + 10.0 * low),
      at(300.0 + 60.0 * high, 40.0 + 10.0 * high),
    )
    :pillar => pillar(world, 620.0, 30.0 * low, 30.0 * high)
  }
}

// The third stone leans over the joint, and can push the ball back onto it in the same tick.
test "a ball that comes to a joint leaves as it would leave one whole stone" (
  cut: Cut,
  joint: Tenths,
  world: World,
  seed: u32,
) {
  var dice = random.new(seed)
  (first, second) = (part(cut, world, 0, joint), part(cut, :courtyard, joint, 10))
  :polygon(corners) = second.shape else panic("only a gong is round")
  for _ in 0..200 {
    offset = at(dice.float() - 0.5, dice.float() - 0.5) * 30.0
    position = corners[dice.below(4)] + offset
    lean = gong(:courtyard, position + offset.unit() * 40.0 + at(dice.float() * 20.0, 0.0), 30.0)
    arriving = Ball { position, velocity: at(dice.float() - 0.5, dice.float() - 0.5) * 1200.0 }
    whole = [part(cut, :courtyard, 0, 10), lean]
    if whole.any(stone => (stone.shape.contact(position, radius)?.depth else 0.0) > 5.0) {
      continue
    }

    expected = after_meeting(arriving, whole)
    for stones in [[first, second, lean], [second, lean, first], [lean, first, second]] {
      ball = after_meeting(arriving, stones)
      expect ball.position.distance_to(expected.position) < 1e-4
      expect ball.velocity.distance_to(expected.velocity) < 1e-2
    }
  }
}

fn after_meeting(arriving: Ball, stones: [Stone]) -> Ball {
  var ball = arriving
  _ = deflect(edit ball, stones, Water())
  ball
}

test "where a pillar's top is flush with a ramp, the order doesn't choose the bounce" {
  (post, floor) = (pillar(:courtyard, 620.0, 0.0, 60.0), level_ramp(300.0, 900.0))
  falling = Ball { position: at(620.0, 71.0), velocity: at(0.0, -100.0) }
  for stones in [[post, floor], [floor, post]] {
    expect after_meeting(falling, stones).velocity == at(0.0, 78.0)
  }
}

// How stones acted before they could be joined: each had one turn, in the order of the list.
fn after_each_in_order(arriving: Ball, stones: [Stone]) -> Ball {
  var ball = arriving
  for stone in stones {
    contact = stone.shape.contact(ball.position, radius) else continue
    ball.position += contact.normal * contact.depth
    _ = ball.rebound(contact.normal, stone.kind.springiness)
  }

  ball
}

test "a ball that touches one stone at a time goes exactly as it always did" (
  index: OneOfTwelve,
  aim: Aim,
) {
  stones = courtyards.all[index].stones + [ledge(:courtyard)]
  var ball = aim.launch()
  for _ in 0..1200 {
    ball.fall()
    expected = after_each_in_order(ball, stones)
    places = [ball.position, expected.position]
    touched = stones.count(stone => places.any(it => stone.shape.contact(it, radius) is not none))
    if touched < 2 { expect after_meeting(ball, stones) == expected }
    ball = copy expected
    _ = ball.keep_in_bounds()
  }
}

// Twelve stones that keep to the limits, crowded together so that many of them join.
fn heap(edit dice: random.Rng) -> List<Stone> {
  var design = Design {}
  while design.pieces.size < 12 {
    (x, height) = (100 * dice.between(3, 9), 40 * dice.between(0, 6))
    form: Form = match dice.below(5) {
      0 | 1 => :pillar(x + 20, height, height + 40 * dice.between(1, 3))
      2 => :gong(x, height, 40)
      else => :ramp(x, height, x + 100 * dice.between(1, 3), height + 40 * dice.between(-1, 1))
    }

    piece = Piece { world: World.all[dice.below(2)], form }
    design = design.changed(:add(piece)) catch _ { continue }
  }

  design.courtyard().stones
}

test "in a heap of stones, a throw goes the same way whichever was placed first" (seed: u32) {
  set_time_limit(120s)
  var dice = random.new(seed)
  stones = heap(edit dice)
  aim = Aim {}.nudged(dice.between(-40, 40), dice.between(0, 55))
  flown = fly(stones, aim)
  expect fly(stones.reversed(), aim).path == flown.path

  // It never bounces off a point that's buried in a real stone, and never gets far into one.
  for stone in stones.filter(it => it.world == :courtyard) {
    for event in flown.events {
      if event is :hit(hit) {
        expect (stone.shape.contact(hit.point, 0.0)?.depth else 0.0) < 1e-6
      }
    }

    expect flown.path.all(center => stone.shape.contact(center, radius - 1.0) is none)
  }
}
