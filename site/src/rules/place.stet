// Which courtyard is being played.
import ./aim { Aim }
import ./aim_book { AimBook, Home }
import ./courtyard { Courtyard }
import ./courtyards
import ./design { Design }
import ./link { Clearable }
import ./rehearsal { rehearse }
import ./wishing

// Nothing is played in the workshop. Its courtyard is the bare scene that the pieces are drawn
// over, whose light and skyline go by the name.
pub type Place =
  | listed(index: Int)
  | wished(number: Int)
  | linked(Clearable)
  | workshop(name: Text)
  | trial(draft_id: Text, design: Design)

pub fn Place.courtyard(self) -> Courtyard {
  claim if self is :linked(_) { rehearse(result, result.solution).is_won }

  match self {
    :listed(index) => courtyards.all[index]
    :wished(number) => wishing.wish(number)
    :linked(courtyard) => courtyard
    :workshop(name) => Courtyard { name, lesson: "", stones: [], prizes: [] }
    :trial(_, design) => Courtyard { ..design.courtyard(), lesson: trial_lesson(design) }
  }
}

fn trial_lesson(design: Design) -> Text {
  if not design.pieces.any(piece => piece.is_prize()) {
    "With no prizes, this can't be cleared. Throw, and then go back and hang some along the path."
  } else if design.pebbles > 0 {
    "Clear it in one throw to earn a link. Tap while the ball flies to drop a pebble."
  } else {
    "Clear it in one throw to earn a link."
  }
}

// Where its aim is remembered, if it is.
pub fn Place.home(self) -> Home? {
  claim (result is not none) == (self is :listed(_) | :trial(_, _))

  match self {
    :listed(index) => :listed(courtyards.all[index].name)
    :trial(draft_id, _) => :own(draft_id)
    :wished(_) | :linked(_) | :workshop(_) => none
  }
}

pub fn Place.opening_aim(self, book: AimBook) -> Aim {
  spec remembered = if @home() is some(home) { book.find(home) } else { none }
  claim result == (remembered else Aim { angle: 30, power: 45 })

  book.find(@home() else return Aim {}) else Aim {}
}

// Whatever their names, no two courtyards have their aims in the same place.
pub proof fn no_home_is_shared(first: Place, second: Place) {
  require first.home() is some(home) and second.home() == home

  claim match first {
    :listed(index) => second is :listed(other) and other == index
    else => first is :trial(id, _) and second is :trial(other_id, _) and id == other_id
  }
}

// The next in the list. After that, there are only wishes.
pub fn Place.next(self) -> Place? {
  if self is :listed(index) and index + 1 < courtyards.all.size { :listed(index + 1) } else { none }
}

pub fn Place.title(self, name: Str) -> Text {
  match self {
    :listed(index) => "{index + 1}. {name}"
    :workshop(_) => "Workshop"
    else => name
  }
}

expect Place.listed(10).next() == :listed(11)
expect Place.listed(11).next() is none
expect Place.wished(3).next() is none
