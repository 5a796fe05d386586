// The player's own courtyards, which are kept from one visit to the next.
import storage
import ./rules/draft { Draft }
import ./workshop

live saved = storage.records<Draft>("courtyards", on.outside_change: workshop.follow_other_tab())

// Each draft with its id, oldest first.
pub live all =
  @saved.all.map((id, draft) => (copy id, copy draft)).sorted_by(((_, draft)) => draft.started)

pub fn find(id: Str) -> Draft? { @saved.all.get(id) }
pub fn save(id: Str, draft: Draft) { @saved.set(id, draft) }
pub fn delete(id: Str) { @saved.remove(id) }
