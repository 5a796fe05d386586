// The player's own courtyards, which are kept from one visit to the next.
import json { Json }
import storage
import ./rules/draft { Draft }
import ./workshop

data Deleted { ids: Set<Text> = Set() }
Deleted is Json

live saved = storage.records<Draft>("courtyards", on.outside_change: workshop.follow_other_tab())

// A tab may save a courtyard just before it hears that another has deleted it, and the later save
// wins. So the ids of deleted ones are kept, where no such save can undo them.
live deleted = storage.slot(
  "deleted",
  Deleted {},
  shows_notice: false,
  on.outside_change: workshop.follow_other_tab(),
)

// Each draft with its id, oldest first.
pub live all = @saved.all
  .map((id, draft) => (copy id, copy draft))
  .filter(((id, _)) => not is_deleted(id))
  .sorted_by(((_, draft)) => draft.started)

pub fn is_deleted(id: Str) -> Bool { @deleted.value.ids.has(id) }

// This includes one that went with no record of its deletion, but not one that just can't be read.
pub fn is_gone(id: Str) -> Bool {
  is_deleted(id) or not (@saved.all.has(id) or @saved.unreadable.has(id) or @saved.is_unavailable)
}

pub fn find(id: Str) -> Draft? {
  if is_deleted(id) { none } else { @saved.all.get(id) }
}

pub fn save(id: Str, draft: Draft) { @saved.set(id, draft) }

pub fn delete(id: Text) {
  @deleted.change(it => _ = it.ids.add(id))
  @saved.remove(id)
}

live late_saves = @saved.all.keys().filter(id => is_deleted(id))

task remove_late_saves {
  restart on @late_saves

  for id in copy @late_saves { @saved.remove(id) }
}
