// The player's own courtyards, which are kept from one visit to the next.
import json { Json }
import storage
import ./deletion
import ./rules/draft { Draft }
import ./workshop

data Deleted { ids: Set<Text> = Set() }
Deleted is Json

live saved = storage.records<Draft>("courtyards", on.outside_change: follow_other_tab())

// A tab may save a courtyard just before it hears that another has deleted it, and the later save
// wins. So the ids of deleted ones are kept, where no such save can undo them.
live deleted =
  storage.slot("deleted", Deleted {}, shows_notice: false, on.outside_change: follow_other_tab())

// Each draft with its id, oldest first.
pub live all = @saved.all
  .map((id, draft) => (copy id, copy draft))
  .filter(((id, _)) => not is_deleted(id))
  .sorted_by(((_, draft)) => draft.started)

// These include any that a tab has saved since it was deleted.
pub live stored_ids = @saved.all.keys()

pub fn is_deleted(id: Str) -> Bool { @deleted.value.ids.has(id) }

// This includes one that went with no record of its deletion, but not one that just can't be read.
pub fn is_gone(id: Str) -> Bool {
  is_deleted(id) or not (@saved.all.has(id) or @saved.unreadable.has(id) or @saved.is_unavailable)
}

pub fn find(id: Str) -> Draft? {
  if is_deleted(id) { none } else { @saved.all.get(id) }
}

pub fn save(id: Str, draft: Draft) { @saved.set(id, draft) }

// deletion.stet does the rest.
pub fn delete(id: Text) {
  @deleted.change(it => _ = it.ids.add(id))
  erase(id)
}

// Removes what's stored of a courtyard that has been deleted.
pub fn erase(id: Str) { @saved.remove(id) }

fn follow_other_tab() {
  workshop.follow_other_tab()
  deletion.follow_other_tab()
}
