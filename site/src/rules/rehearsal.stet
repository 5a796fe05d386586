// Throws that are played out on a copy of the round, to see where they'd go.
import ./aim { Aim }
import ./ball { ticks_a_second }
import ./courtyard { Courtyard, Solution }
import ./flight { Event }
import ./round { Round }
import ./throw { Tap }
import ./vector { Vector }

// `path` has the ball's position at each tick, and `taps` has those that did drop a pebble.
pub data Rehearsal {
  path: List<Vector> = [],
  taps: List<Tap> = [],
  events: List<Event> = [],
  is_won: Bool = false,
}

// Plays a throw in a fresh round, until it's over or has collected everything.
pub fn rehearse(courtyard: Courtyard, solution: Solution) -> Rehearsal {
  var round = Round(courtyard), rehearsal = Rehearsal {}
  for _ in 0..solution.delay { _ = round.tick() }
  _ = round.throw(solution.throw.aim)
  while round.is_flying() and not round.is_won() {
    position = round.ball().position
    for tap in solution.throw.taps {
      if tap.tick == rehearsal.path.size and round.drop_pebble(tap.x else position.x) {
        rehearsal.taps.push(tap)
      }
    }

    rehearsal.path.push(position)
    rehearsal.events.append(round.tick())
  }

  rehearsal.is_won = round.is_won()
  rehearsal
}

const longest_glimpse = ticks_a_second * 6 / 5
const glimpse_past_a_bounce = ticks_a_second / 4

// The start of the path that this aim would take if it were thrown now. It goes only a little past
// the first bounce, and leaves the rest to the player.
pub fn glimpse(round: Round, aim: Aim) -> List<Vector> {
  var ahead = copy round, path = List<Vector>(), length = longest_glimpse
  if not ahead.throw(aim) { return path }
  while ahead.is_flying() and path.size < length {
    path.push(ahead.ball().position)
    if ahead.tick().any(event => event is :hit(_) | :hit_wall(_, _) | :skipped(_)) {
      length = min(length, path.size + glimpse_past_a_bounce)
    }
  }

  path
}
