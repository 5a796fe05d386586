// Throws that are played out on a copy of the round, to see where they'd go.
import ./courtyard { Courtyard, Solution }
import ./flight { Event }
import ./round { Round }
import ./vector { Vector }

// `path` has the ball's position at each tick.
pub data Rehearsal { path: List<Vector> = [], events: List<Event> = [], is_won: Bool = false }

// Plays a throw in a fresh round, until it's over or has collected everything.
pub fn rehearse(courtyard: Courtyard, throw: Solution) -> Rehearsal {
  var round = Round(courtyard), rehearsal = Rehearsal {}
  for _ in 0..throw.delay { _ = round.tick() }
  _ = round.throw(throw.aim)
  while round.is_flying() and not round.is_won() {
    position = round.ball().position
    if throw.pebbles.has(rehearsal.path.size) { _ = round.drop_pebble(position.x) }
    rehearsal.path.push(position)
    rehearsal.events.append(round.tick())
  }

  rehearsal.is_won = round.is_won()
  rehearsal
}
