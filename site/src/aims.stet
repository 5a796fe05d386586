// The aims that courtyards open with, which are kept from one visit to the next. They're saved
// apart from the player's own courtyards, so that a throw never counts as a change to one.
import storage
import ./game
import ./rules/aim { Aim }
import ./rules/last_aims { Home, LastAims }
import ./rules/place { Place }
import ./workshop

live saved = storage.slot("aims", LastAims {})

pub fn opening(place: Place) -> Aim {
  home = place.home(workshop.id) else return Aim {}
  @saved.value.find(home) else Aim {}
}

pub fn remember(aim: Aim) {
  // The next round wouldn't count the hint that this came from.
  proved require not (game.round.is_hinted and aim == game.round.courtyard.solution.aim)

  home = game.place.home(workshop.id) else return
  @saved.change(it => it.record(home, aim))
}

pub fn forget(draft_id: Text) { @saved.change(it => it.forget(draft_id)) }
