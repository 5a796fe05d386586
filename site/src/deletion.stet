// All that happens when one of the player's courtyards is deleted, in this tab or in another.
import widgets/toasts
import ./drafts
import ./game
import ./saved_aims
import ./workshop

pub fn delete(id: Str) {
  drafts.delete(id)
  saved_aims.forget(id)
  if workshop.is_showing(id) { leave() }
}

// Otherwise the next change in this tab would undo the other's deletion.
pub fn follow_other_tab() {
  if not (workshop.is_showing(workshop.id) and drafts.is_gone(workshop.id)) { return }
  leave()
  @visit_with_news = game.visits
}

// The list stays open, whatever was behind it.
fn leave() {
  is_choosing = game.sheet == :courtyards
  game.go_to(game.usual_place())
  if is_choosing { game.open(:courtyards) }
}

// The player is in the other tab just now, so the news stays until they go to another courtyard.
var visit_with_news: Int? = none

task tell_of_deletion {
  run while @visit_with_news == game.visits
  restart on @visit_with_news

  news = "That courtyard was deleted in another tab."
  _ = await toasts.show_with_button(news, "OK", kind: :warning, duration: 0s)
}

// Another tab may save a courtyard, or throw in it, just before it hears that it's been deleted.
live late_drafts = drafts.stored_ids.filter(id => drafts.is_deleted(id))
live late_aims = saved_aims.book.own.keys().filter(id => drafts.is_deleted(id))

task sweep_up {
  restart on @late_drafts, @late_aims

  for id in copy @late_drafts { drafts.erase(id) }
  for id in copy @late_aims { saved_aims.forget(id) }
}
