// A built courtyard and its maker's winning throw, as the part of an address that follows the `#`.
import codec
import json { Json }
import ./courtyard { Courtyard, Solution }
import ./design { Design }
import ./rehearsal { rehearse }
import ./throw { Throw }

const prefix = "courtyard="

// Links that people have sent can't be called back, so this is a saved type. Its throw is made at
// the start of a round, and each of its pebbles has a place.
pub data Challenge { design: Design, throw: Throw }
  where throw.taps.size <= design.pebbles and throw.taps.all(tap => tap.x is not none)

pub Challenge is Json { is_saved = true }

// A courtyard that's cleared by the throw that its hint shows.
pub type Clearable = Courtyard where rehearse(it, it.solution).is_won

// What its link opens, which is nothing unless its throw clears it.
pub fn Challenge.courtyard(self) -> Clearable? {
  Clearable.of(Courtyard {
    ..@design.courtyard(),
    lesson: "Someone built this one. One throw can clear it.",
    solution: Solution { throw: @throw },
  })
}

pub fn Challenge.fragment(self) -> Text { prefix + codec.base64_url(json.encode(self)) }

// Whether a fragment is meant to be a link, even if it's a broken one.
pub fn is_link(fragment: Str) -> Bool { fragment.starts_with(prefix) }

// This is none if the link can't be read, breaks a limit, or has a throw that doesn't clear it.
pub fn courtyard_in(fragment: Str) -> Clearable? {
  bytes = try codec.from_base64(try fragment.strip_prefix(prefix))
  json.try_decode<Challenge>(try bytes.utf8())?.courtyard()
}
