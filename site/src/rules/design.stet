// A courtyard that a player has built.
import json { Json }
import unicode
import ./courtyard { Courtyard }
import ./limits { Flaw, flaw_in }
import ./piece { Piece }

// No Design breaks a limit, whether it's made here, or read from a link or the browser's storage.
pub data Design { name: Text = "", pieces: List<Piece> = [], pebbles: Size = 0 }
  where flaw_in(name, pieces, pebbles) is none

pub Design is Json

pub type Change =
  | add(Piece)
  | replace(index: Int, piece: Piece)
  | remove(index: Int)
  | rename(Text)
  | choose_pebbles(Size)

// Fails with the limit that the change would break.
pub fn Design.changed(self, change: Change) -> Design fails Flaw {
  var name = @name, pieces = @pieces, pebbles = @pebbles
  match change {
    :add(piece) => pieces.push(piece)
    :replace(index, piece) => pieces[index] = piece
    :remove(index) => _ = pieces.remove(index)
    :rename(text) => name = text
    :choose_pebbles(count) => pebbles = count
  }

  if flaw_in(name, pieces, pebbles) is some(flaw) { fail flaw }
  Design { name, pieces, pebbles }
}

pub fn Design.title(self) -> Text {
  if unicode.trim(@name).is_empty() { "My courtyard" } else { @name }
}

// It has no lesson, and no solution yet.
pub fn Design.courtyard(self) -> Courtyard {
  Courtyard {
    name: @title(),
    lesson: "",
    stones: @pieces.filter_map(piece => piece.stone()),
    prizes: @pieces.filter_map(piece => piece.prize()),
    pebbles_a_throw: @pebbles,
  }
}
