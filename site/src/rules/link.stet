// A built courtyard and its maker's winning throw, as the part of an address that follows the `#`.
import codec
import json { Json }
import ./aim { Aim }
import ./courtyard { Courtyard, Solution, Tap }
import ./design { Design }
import ./rehearsal { rehearse }

const prefix = "courtyard="

// A throw as a player made it, at the start of a round.
pub data Throw { aim: Aim = Aim {}, taps: List<Tap> = [] }
pub Throw is Json

// Links that people have sent can't be called back, so this is a saved type.
pub data Challenge { design: Design, throw: Throw } where throw.taps.size <= design.pebbles
pub Challenge is Json { is_saved = true }

// A courtyard that's cleared by the throw that its hint shows.
pub type Clearable = Courtyard where rehearse(it, it.solution).is_won

// What its link opens, which is nothing unless its throw clears it.
pub fn Challenge.courtyard(self) -> Clearable? {
  Clearable.of(Courtyard {
    ..@design.courtyard(),
    lesson: "Someone built this one. One throw can clear it.",
    solution: Solution { aim: @throw.aim, taps: @throw.taps },
  })
}

pub fn Challenge.fragment(self) -> Text { prefix + codec.base64_url(json.encode(self)) }

// Whether a fragment is meant to be a link, even if it's a broken one.
pub fn is_link(fragment: Str) -> Bool { fragment.starts_with(prefix) }

// This is none if the link can't be read, breaks a limit, or has a throw that doesn't clear it.
pub fn courtyard_in(fragment: Str) -> Clearable? {
  bytes = try codec.from_base64(try fragment.strip_prefix(prefix))
  json.try_decode<Challenge>(try bytes.utf8())?.courtyard()
}
