// What a built courtyard may have. The numbers here may come from a link, so they can be anything.
import ./piece { Form, Piece, grid, spot }
import ./stone { ramp_corners }

pub const most_pebbles = 2
const most_stones = 12
const most_prizes = 8
const longest_name = 30

// Stones keep clear of the lion, and inside the walls and the roof.
const left_edge = 260
const right_edge = 1200
const roof = 380

// A pillar is placed by its middle, and a ramp is measured across.
const half_a_pillar = 20
const shortest_pillar = 40
const shortest_ramp = 60
const least_gong_radius = 30
const most_gong_radius = 80

// Where a prize may be centered.
const least_prize_x = 280
const most_prize_x = 1170
const least_prize_height = 30
const most_prize_height = 350
const least_prize_gap = 50

pub table Flaw    | why: Str {
  too_many_stones | "A courtyard can have at most twelve stones."
  too_many_prizes | "A courtyard can have at most eight prizes."
  off_the_grid    | "Places and sizes go in tens."
  near_the_lion   | "No part of a stone can be left of 260."
  outside_world   | "A stone has to be wholly inside its own world."
  short_pillar    | "A pillar has to be at least 40 tall."
  short_ramp      | "A ramp's ends have to be at least 60 apart across."
  gong_size       | "A gong's radius has to be 30 to 80."
  prize_place     | "A prize has to be centered 280 to 1170 across, and 30 to 350 high."
  crowded_prize   | "A prize has to be at least 50 from any other in its world."
  pebble_count    | "A throw can have 0 to 2 pebbles."
  long_name       | "A name can have at most 30 characters."
}

// The limits as they were asked for, with none of the code's constants.
pub spec fn keeps_limits(name: Str, pieces: [Piece], pebbles: Int) -> Bool {
  name.char_count() <= 30
    and 0 <= pebbles <= 2
    and pieces.count(piece => not piece.is_prize()) <= 12
    and pieces.count(piece => piece.is_prize()) <= 8
    and every piece in pieces { keeps_its_own_limits(piece.form) }
    and every i, piece in pieces {
      every earlier in pieces[..i] { are_apart(earlier, piece) }
    }
}

spec fn keeps_its_own_limits(form: Form) -> Bool {
  every number in form.numbers() { number % 10 == 0 } and match form {
    :pillar(x, bottom, top) =>
      260 <= x - 20 and x + 20 <= 1200 and 0 <= bottom and top <= 380 and top - bottom >= 40
    :ramp(left_x, left_height, right_x, right_height) => 260 <= left_x
      and right_x - left_x >= 60
      and every corner in ramp_corners(spot(left_x, left_height), spot(right_x, right_height)) {
        260.0 <= corner.x <= 1200.0 and 0.0 <= corner.y <= 380.0
      }
    :gong(x, height, radius) => 30 <= radius <= 80
      and 260 <= x - radius
      and x + radius <= 1200
      and 0 <= height - radius
      and height + radius <= 380
    :prize(x, height) => 280 <= x <= 1170 and 30 <= height <= 350
  }
}

spec fn are_apart(first: Piece, second: Piece) -> Bool {
  (:prize(x, height), :prize(other_x, other_height)) = (first.form, second.form) else return true
  first.world != second.world
    or (x - other_x) * (x - other_x) + (height - other_height) * (height - other_height) >= 50 * 50
}

// The first limit that a courtyard with these parts would break.
pub fn flaw_in(name: Str, pieces: [Piece], pebbles: Int) -> Flaw? {
  claim (result is none) == keeps_limits(name, pieces, pebbles)
  claim never panics

  if name.char_count() > longest_name { return :long_name }
  if not (0 <= pebbles <= most_pebbles) { return :pebble_count }
  if pieces.count(piece => not piece.is_prize()) > most_stones { return :too_many_stones }
  if pieces.count(piece => piece.is_prize()) > most_prizes { return :too_many_prizes }
  for piece in pieces {
    if flaw_in_form(piece.form) is some(flaw) { return flaw }
  }

  prove every piece in pieces {
    if piece.form is :prize(x, height) {
      least_prize_x <= x <= most_prize_x and least_prize_height <= height <= most_prize_height
    }
  }

  for i, piece in pieces {
    if pieces[..i].any(other => are_crowded(other, piece)) { return :crowded_prize }
  }

  none
}

fn flaw_in_form(form: Form) -> Flaw? {
  claim (result is none) == keeps_its_own_limits(form)

  if form.numbers().any(number => number % grid != 0) { return :off_the_grid }
  match form {
    :pillar(x, bottom, top) => {
      if x < left_edge + half_a_pillar { return :near_the_lion }
      if x > right_edge - half_a_pillar or bottom < 0 or top > roof { return :outside_world }
      if top < shortest_pillar or bottom > top - shortest_pillar { return :short_pillar }
    }
    :ramp(left_x, left_height, right_x, right_height) => {
      if left_x < left_edge { return :near_the_lion }
      if right_x < left_edge or left_x > right_x - shortest_ramp { return :short_ramp }

      // Its underside counts too, and juts out past an end if it slopes.
      for corner in ramp_corners(spot(left_x, left_height), spot(right_x, right_height)) {
        if corner.x < F64(left_edge) { return :near_the_lion }
        if not (corner.x <= F64(right_edge) and 0.0 <= corner.y <= F64(roof)) {
          return :outside_world
        }
      }
    }
    :gong(x, height, radius) => {
      if not (least_gong_radius <= radius <= most_gong_radius) { return :gong_size }
      if x < left_edge + radius { return :near_the_lion }
      if x > right_edge - radius or not (radius <= height <= roof - radius) {
        return :outside_world
      }
    }
    :prize(x, height) => {
      if not (least_prize_x <= x <= most_prize_x) { return :prize_place }
      if not (least_prize_height <= height <= most_prize_height) { return :prize_place }
    }
  }

  none
}

// Whether these are prizes of one world that are too close. Each has to be within its own limits.
pub fn are_crowded(first: Piece, second: Piece) -> Bool {
  (:prize(x, height), :prize(other_x, other_height)) = (first.form, second.form) else return false
  (across, up) = (x - other_x, height - other_height)
  first.world == second.world and across * across + up * up < least_prize_gap * least_prize_gap
}
