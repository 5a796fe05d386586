// The page's address, which may hold a link to a built courtyard.
import router
import widgets/toasts
import ./drafts
import ./game
import ./rules/link
import ./saved_scores

task follow_address {
  restart on router.fragment()

  if not open(router.fragment()) {
    // This goes when the address changes, as it does on going to another courtyard.
    _ = await toasts.show_with_button(
      "This link doesn't hold a courtyard that can be cleared.",
      "OK",
      kind: :warning,
      duration: 0s,
    )
  }
}

// Returns false for a link that's refused.
fn open(fragment: Str) -> Bool {
  claim never uses drafts.save
  claim never uses drafts.delete
  claim never uses drafts.erase
  claim never uses saved_scores.record

  if link.courtyard_in(fragment) is some(courtyard) {
    game.enter(:linked(courtyard))
    return true
  }

  // The browser's Back can leave a link too.
  if link.is_link(fragment) or game.place is :linked(_) { game.enter(game.usual_place()) }
  not link.is_link(fragment)
}

pub fn forget_link() {
  if link.is_link(router.fragment()) { router.replace("/") }
}
