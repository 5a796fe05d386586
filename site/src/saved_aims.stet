// Keeps the book of aims that courtyards open with, from one visit to the next. It's saved apart
// from the player's own courtyards, so that a throw never counts as a change to one.
import storage
import ./game
import ./rules/aim { Aim }
import ./rules/aim_book { AimBook }

live saved = storage.slot("aims", AimBook {})

pub live book = @saved.value

pub fn remember(aim: Aim) {
  // It's the aim of a ball that has just been thrown.
  proved require game.round.is_flying() and identical(game.round.ball(), aim.launch())

  // It can't have come from a hint, which the next round wouldn't count.
  proved require not game.round.is_hinted

  home = game.place.home() else return
  @saved.change(it => it.record(home, aim))
}

pub fn forget(draft_id: Text) { @saved.change(it => it.forget(draft_id)) }
