// What has to hold wherever the game is played, in a listed courtyard or a wished one.
import math { tau }
import ./aim { Aim }
import ./ball { Ball, radius, ticks_a_second }
import ./bounce { deflect }
import ./courtyard { ledge }
import ./depths { depth_in_solid_stone }
import ./round { Round }
import ./samples { OneOfTwelve }
import ./stone { Stone }
import ./vector { Vector, at }
import ./water { Water }

type Number = Int where 1 <= it <= 9999
type AnyPlace = listed(OneOfTwelve) | wished(Number)

fn courtyard_at(place: AnyPlace) -> Courtyard {
  match place {
    :listed(index) => Place.listed(index).courtyard()
    :wished(number) => Place.wished(number).courtyard()
  }
}

// Finding a contact relies on this. A stone that went round the other way would be drawn, and would
// never stop a ball.
fn is_convex_and_counterclockwise(stone: Stone) -> Bool {
  :polygon(corners) = stone.shape else return true
  List.filled_by(corners.size, i => i).all(i => {
    (from, along) = (corners[i], corners[(i + 1) % corners.size] - corners[i])
    along.length() > 1.0
      and corners.all(other => along.x * (other.y - from.y) - along.y * (other.x - from.x) > -1e-6)
  })
}

test "each listed stone is convex, and its corners go round counterclockwise" {
  expect courtyards.all.all(courtyard => courtyard.stones.all(is_convex_and_counterclockwise))
  expect is_convex_and_counterclockwise(ledge(:courtyard))
}

test "each wished stone is convex, and its corners go round counterclockwise" (number: Number) {
  expect wishing.wish(number).stones.all(is_convex_and_counterclockwise)
}

// The fastest ball gets about this far into a stone in one tick.
const deepest_arrival = 4.0

fn depth_in(stone: Stone, center: Vector) -> F64 {
  stone.shape.contact(center, radius)?.depth else 0.0
}

// Whether a ball that arrives here bounces off a point that's hidden in a joint, where another
// stone's face is nearer to it.
fn meets_a_hidden_point(stones: [Stone], center: Vector) -> Bool {
  var ball = Ball { position: center }
  if not ball.is_in_bounds() or stones.any(stone => depth_in(stone, center) > deepest_arrival) {
    return false
  }

  hits = deflect(edit ball, stones, Water())
  hit = hits.first() else return false
  stones.any(other => {
    other.shape.contact(hit.point, 0.01) is not none
      and depth_in(other, center) > depth_in(hit.stone, center) + 0.01
  })
}

// The corners that would turn a ball though the picture shows none there, over calm water or a
// blur.
fn hidden_corners(courtyard: Courtyard) -> List<Vector> {
  all = courtyard.stones + [ledge(:courtyard)]
  real = all.filter(stone => stone.world == :courtyard)
  ring = List.filled_by(72, i => at((F64(i) * tau / 72.0).cos(), (F64(i) * tau / 72.0).sin()))
  var hidden = List<Vector>()
  for stone in all {
    :polygon(corners) = stone.shape else continue
    for corner in corners {
      centers = ring.map(outward => corner + outward * (radius - 1.0))
      if centers.any(it => meets_a_hidden_point(all, it) or meets_a_hidden_point(real, it)) {
        hidden.push(corner)
      }
    }
  }

  hidden
}

test "where listed stones join, a ball bounces only off their outline" {
  for courtyard in courtyards.all {
    expect (courtyard.name, hidden_corners(courtyard)) == (courtyard.name, [])
  }
}

test "where wished stones join, a ball bounces only off their outline" (number: Number) {
  expect hidden_corners(wishing.wish(number)) == []
}

// A pebble lands near the ball, so that the edge of its blur often crosses a stone that's in the
// way.
data Pebble { tick: u8, offset: i8 }

// A blur that closed over a ball would fling it out of the stone, and a stone that failed to act
// would let it sink in.
test "in the twelve or a wish, the ball never jumps, or is over one unit inside a solid stone" (
  place: AnyPlace,
  aim: Aim,
  delay: u8,
  pebbles: (Pebble, Pebble),
) {
  set_time_limit(120s)
  var round = Round(Courtyard { ..courtyard_at(place), pebbles_a_throw: 2 })
  for _ in 0..Int(delay) * 4 { _ = round.tick() }
  expect round.throw(aim)

  var tick = 0
  while round.is_flying() {
    before = round.ball()
    for pebble in [pebbles.0, pebbles.1] {
      if tick != Int(pebble.tick) * 2 { continue }
      expect round.drop_pebble(before.position.x + F64(pebble.offset) * 2.0)
    }

    _ = round.tick()
    tick += 1
    center = round.ball().position
    expect center.distance_to(before.position)
      < before.velocity.length() / F64(ticks_a_second) + 1.0
    expect depth_in_solid_stone(round) <= 1.0
  }
}
