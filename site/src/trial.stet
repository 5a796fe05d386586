// Trying the courtyard that's being built. All that the game has to tell the workshop goes through
// here.
import ./drafts
import ./game
import ./rules/design { Design }
import ./rules/link { Challenge }
import ./rules/vector { Vector }
import ./workshop

// Where the ball was at each tick of the latest throw that was tried. It outlasts its round.
pub var path: List<Vector> = []

pub fn start() {
  claim game.place is :trial(draft_id, _) and draft_id == old workshop.id

  game.go_to(:trial(workshop.id, workshop.design))
}

pub fn end() { workshop.show() }

// The game calls this as it leaves any round, or starts it over.
pub fn keep_path() {
  if game.is_trial and game.round.throws > 0 { @path = game.trail }
}

pub fn forget_path() { @path = [] }

// Only a win in one throw earns a link.
pub fn win(design: Design) {
  proved require game.place is :trial(_, _)

  claim never uses drafts.save except [workshop.record_win]

  if game.round.throws == 1 {
    workshop.record_win(Challenge { design, throw: game.latest_throw })
  }
}
