// What a player builds with: a stone or a prize, in whole numbers.
import json { Json }
import ./prize { Prize }
import ./stone { Stone, gong, pillar, ramp }
import ./vector { Vector, at }
import ./world { World }

// Places and sizes go in steps of this.
pub const grid = 10

// Saved courtyards and links hold these names and this order.
pub type Form =
  | pillar(x: Int, bottom: Int, top: Int)
  | ramp(left_x: Int, left_height: Int, right_x: Int, right_height: Int)
  | gong(x: Int, height: Int, radius: Int)
  | prize(x: Int, height: Int)

pub Form is Json

pub data Piece { world: World, form: Form }
pub Piece is Json

pub fn spot(x: Int, height: Int) -> Vector { at(F64(x), F64(height)) }

pub fn Piece.is_prize(self) -> Bool { @form is :prize(_, _) }

// The same place in the other world, where a sun is a moon.
pub fn Piece.flipped(self) -> Piece { Piece { ..self, world: @world.other() } }

pub fn Piece.stone(self) -> Stone? {
  match @form {
    :pillar(x, bottom, top) => pillar(@world, F64(x), F64(bottom), F64(top))
    :ramp(left_x, left_height, right_x, right_height) =>
      ramp(@world, spot(left_x, left_height), spot(right_x, right_height))
    :gong(x, height, radius) => gong(@world, spot(x, height), F64(radius))
    :prize(_, _) => none
  }
}

// This is only for a piece that keeps to the limits.
pub fn Piece.prize(self) -> Prize? {
  :prize(x, height) = @form else return none
  Prize { world: @world, x, height }
}

pub fn Form.numbers(self) -> List<Int> {
  match self {
    :pillar(x, bottom, top) => [x, bottom, top]
    :ramp(left_x, left_height, right_x, right_height) => [
      left_x,
      left_height,
      right_x,
      right_height,
    ]
    :gong(x, height, radius) => [x, height, radius]
    :prize(x, height) => [x, height]
  }
}

// What the page calls each of the numbers.
pub fn Form.labels(self) -> List<Text> {
  match self {
    :pillar(_, _, _) => ["Across", "Bottom", "Top"]
    :ramp(_, _, _, _) => ["Left across", "Left height", "Right across", "Right height"]
    :gong(_, _, _) => ["Across", "Height", "Radius"]
    :prize(_, _) => ["Across", "Height"]
  }
}

pub fn Form.with_number(self, index: Int, number: Int) -> Form {
  var n = @numbers()
  n[index] = number
  match self {
    :pillar(_, _, _) => :pillar(n[0], n[1], n[2])
    :ramp(_, _, _, _) => ramp_between(n[0], n[1], n[2], n[3])
    :gong(_, _, _) => :gong(n[0], n[1], n[2])
    :prize(_, _) => :prize(n[0], n[1])
  }
}

// An end that's taken past the other becomes the other.
pub fn ramp_between(x: Int, height: Int, other_x: Int, other_height: Int) -> Form {
  if x <= other_x {
    :ramp(x, height, other_x, other_height)
  } else {
    :ramp(other_x, other_height, x, height)
  }
}

expect Form.gong(600, 100, 50).with_number(1, 200) == :gong(600, 200, 50)
expect Form.ramp(300, 60, 600, 90).with_number(0, 900) == :ramp(600, 90, 900, 60)
