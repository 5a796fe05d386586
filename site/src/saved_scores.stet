// The best scores in the twelve courtyards, which are kept from one visit to the next.
import storage
import ./game
import ./rules/courtyards
import ./rules/scores { Scores, Throws }

live saved = storage.slot("scores", Scores {})

pub live best = @saved.value
pub live total_stars = courtyards.all.sum(courtyard => @best.stars(courtyard.name))

pub live first_uncleared = courtyards.all.find_where(courtyard => @best.stars(courtyard.name) == 0)

pub fn record(name: Text, throws: Throws) {
  // A courtyard that's built or opened from a link may have the name of one of the twelve.
  proved require game.place is :listed(_)

  @saved.change(it => it.record(name, throws))
}
