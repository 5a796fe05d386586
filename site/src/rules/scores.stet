// The fewest throws in which each courtyard has been cleared.
import json { Json }

pub type Throws = Int where it >= 1

pub table stars_for(throws: Int) -> Int {
  1     => 3
  2..=3 => 2
  else  => 1
}

// Scores are kept by the courtyard's name, so that they survive a change in the order.
pub data Scores { fewest_throws: Map<Text, Throws> = Map() }
pub Scores is Json

pub fn Scores.record(edit self, name: Str, throws: Throws) {
  claim @fewest_throws.get(name) == min(throws, (old @fewest_throws).get(name) else throws)

  // Playing again never loses a score, or makes one worse.
  claim every other, before in old @fewest_throws {
    @fewest_throws.get(other) is some(now) and now <= before
  }

  @fewest_throws[name] = min(throws, @fewest_throws.get(name) else throws)
}

// A courtyard that hasn't been cleared has none.
pub fn Scores.stars(self, name: Str) -> Int { @fewest_throws.get(name).map(stars_for) else 0 }

expect [1, 2, 3, 4, 40].map(stars_for) == [3, 2, 2, 1, 1]

test "the best of several rounds is kept" {
  var scores = Scores {}
  for throws in [5, 2, 7] { scores.record("Trapdoor", throws) }
  expect scores.stars("Trapdoor") == 2 and scores.stars("Empty Air") == 0
}
