// What has to hold wherever the game is played, in a listed courtyard or a wished one.
import ./aim { Aim }
import ./ball { radius, ticks_a_second }
import ./courtyard { ledge }
import ./round { Round }
import ./stone { Stone }

type Index = Int where 0 <= it < 12
type Number = Int where 1 <= it <= 9999
type AnyPlace = listed(Index) | wished(Number)

fn courtyard_at(place: AnyPlace) -> Courtyard {
  match place {
    :listed(index) => Place.listed(index).courtyard()
    :wished(number) => Place.wished(number).courtyard()
  }
}

// Finding a contact relies on this. A stone that went round the other way would be drawn, and would
// never stop a ball.
fn is_convex_and_counterclockwise(stone: Stone) -> Bool {
  :polygon(corners) = stone.shape else return true
  List.filled_by(corners.size, i => i).all(i => {
    (from, along) = (corners[i], corners[(i + 1) % corners.size] - corners[i])
    along.length() > 1.0
      and corners.all(other => along.x * (other.y - from.y) - along.y * (other.x - from.x) > -1e-6)
  })
}

test "each listed stone is convex, and its corners go round counterclockwise" {
  expect courtyards.all.all(courtyard => courtyard.stones.all(is_convex_and_counterclockwise))
  expect is_convex_and_counterclockwise(ledge(:courtyard))
}

test "each wished stone is convex, and its corners go round counterclockwise" (number: Number) {
  expect wishing.wish(number).stones.all(is_convex_and_counterclockwise)
}

// A pebble lands near the ball, so that the edge of its blur often crosses a stone that's in the
// way.
data Pebble { tick: u8, offset: i8 }

// A blur that closed over a ball would fling it out of the stone, and a stone that failed to act
// would let it sink in.
test "the ball never jumps, and never sinks into a stone that's shown solid" (
  place: AnyPlace,
  aim: Aim,
  delay: u8,
  pebbles: (Pebble, Pebble),
) {
  set_time_limit(120s)
  var round = Round(Courtyard { ..courtyard_at(place), pebbles_a_throw: 2 })
  stones = round.courtyard.stones + [ledge(:courtyard)]
  for _ in 0..Int(delay) * 4 { _ = round.tick() }
  expect round.throw(aim)

  var tick = 0
  while round.is_flying() {
    before = round.ball()
    for pebble in [pebbles.0, pebbles.1] {
      if tick != Int(pebble.tick) * 2 { continue }
      expect round.drop_pebble(before.position.x + F64(pebble.offset) * 2.0)
    }

    _ = round.tick()
    tick += 1
    center = round.ball().position
    expect center.distance_to(before.position)
      < before.velocity.length() / F64(ticks_a_second) + 1.0
    for stone in stones {
      contact = stone.shape.contact(center, radius) else continue
      if stone.world == :courtyard or round.water.is_calm(contact.point.x) {
        expect contact.depth < 2.0
      }
    }
  }
}
