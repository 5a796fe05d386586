import ./prize { moon, sun }
import ./vector { at }

// A level throw at a fifth of full power passes (286, 62), and sinks at 313.
const lob = Aim { angle: 0, power: 20 }

fn yard(prizes: [Prize]) -> Courtyard {
  Courtyard { name: "Test", lesson: "", stones: [], prizes, pebbles_a_throw: 1 }
}

fn wait_until_ready(edit round: Round) -> List<Event> {
  var events = List<Event>()
  while round.phase is not :ready { events.append(round.tick()) }
  events
}

test "a prize stays collected, and a second throw along the same path gets nothing" {
  var round = Round(yard([moon(286, 62), sun(900, 300)]))
  expect round.throw(lob)
  expect wait_until_ready(edit round).count(event => event == :collected(moon(286, 62))) == 1
  expect round.throw(lob)
  expect not wait_until_ready(edit round).any(event => event is :collected(_))
  expect round.prizes.collected == [moon(286, 62)] and round.throws == 2 and not round.is_won()
}

test "there's no throw while the ball is away, or after the last prize" {
  var round = Round(yard([sun(286, 62)]))
  expect round.throw(lob) and not round.throw(lob)
  _ = wait_until_ready(edit round)
  expect round.is_won() and not round.throw(lob) and round.throws == 1
}

test "pebbles are dropped during a throw, and each throw has its own" {
  var round = Round(yard([sun(900, 300)]))
  expect not round.drop_pebble(800.0)
  for _ in 0..2 {
    expect round.throw(lob) and round.drop_pebble(800.0) and not round.drop_pebble(1100.0)
    expect not round.water.is_calm(800.0) and round.water.is_calm(1100.0)
    _ = wait_until_ready(edit round)
  }
}

test "a ball that's called back collects nothing more" {
  var round = Round(yard([sun(286, 62)]))
  expect round.throw(lob)
  round.call_back()
  expect wait_until_ready(edit round).is_empty() and round.ball().position == paw
}

test "a spout drips every four seconds" {
  var round = Round(Courtyard { ..yard([sun(900, 300)]), spouts: [700.0] })
  var drips = List<Int>()
  for _ in 0..9 * ticks_a_second {
    if round.tick() == [:dripped(700.0)] { drips.push(round.ticks) }
  }

  expect drips == [960, 1920] and not round.water.is_calm(700.0)
}

test "a pebble opens a trapdoor under a ball that rests on a reflected slab" {
  slab = stone.block(:reflection, :slab, at(170.0, 70.0), at(500.0, 90.0))
  var round = Round(Courtyard { ..yard([moon(230, 30)]), stones: [slab] })
  expect round.throw(Aim { angle: 85, power: 15 })
  for _ in 0..400 { _ = round.tick() }
  expect round.ball().position.y.is_near(103.0, 0.1) and round.drop_pebble(300.0)
  _ = wait_until_ready(edit round)
  expect round.is_won()
}

test "the lion's ledge turns a ball that comes back to it, even under a blur" {
  var round = Round(Courtyard { ..yard([]), stones: [stone.pillar(:courtyard, 260.0, 0.0, 380.0)] })
  expect round.throw(Aim { angle: 0, power: 40 }) and round.drop_pebble(100.0)
  events = wait_until_ready(edit round)
  expect events.any(event => event is :hit(hit) and hit.stone == ledge(:courtyard))
}

type Move = hint | start_over | miss | hit | throw_and_leave_flying

test "a round counts its throws and one hint, which outlasts starting over until it's cleared" (
  moves: List<Move>,
) {
  var round = Round(yard([sun(286, 62)]))
  var thrown = 0, has_hint = false, is_cleared = false, is_away = false
  for move in moves {
    match move {
      :hint => {
        round.take_hint()
        has_hint = true
      }
      :start_over => {
        round = round.started_over()
        if is_cleared { has_hint = false }
        (thrown, is_cleared, is_away) = (0, false, false)
      }
      :miss | :hit | :throw_and_leave_flying => {
        _ = round.throw(if move == :hit { lob } else { Aim { angle: -60, power: 10 } })
        if not is_cleared and not is_away {
          thrown += 1
          is_cleared = move == :hit
        }

        is_away = move == :throw_and_leave_flying
        if not is_away { _ = wait_until_ready(edit round) }
      }
    }

    expect round.throws == thrown + (if has_hint { 1 } else { 0 })
    expect round.is_hinted == has_hint and round.is_won() == is_cleared
  }
}
