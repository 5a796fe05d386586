// A book with an entry for each courtyard: the aim of the last throw that the player aimed there.
import json { Json }
import ./aim { Aim }

// A courtyard that remembers an aim. One of the twelve goes by its name, as its score does. One of
// the player's own goes by its id, since its name can change, and can be another's.
pub type Home = listed(name: Text) | own(id: Text)

pub data AimBook { listed: Map<Text, Aim> = Map(), own: Map<Text, Aim> = Map() }
pub AimBook is Json

pub fn AimBook.find(self, home: Home) -> Aim? {
  match home {
    :listed(name) => @listed.get(name)
    :own(id) => @own.get(id)
  }
}

pub fn AimBook.record(edit self, home: Home, aim: Aim) {
  claim @find(home) == aim
  claim every other: Home { other == home or @find(other) == (old self).find(other) }

  match home {
    :listed(name) => @listed[name] = aim
    :own(id) => @own[id] = aim
  }
}

// For one of the player's own courtyards that's been deleted.
pub fn AimBook.forget(edit self, id: Text) {
  claim @find(:own(id)) is none
  claim every other: Home { other == :own(id) or @find(other) == (old self).find(other) }

  _ = @own.swap_remove(id)
}
