// What a player builds with: a stone or a prize, in whole numbers.
import json { Json }
import ./prize { Prize }
import ./stone { Stone, gong, pillar, ramp }
import ./vector { Vector, at }
import ./world { World }

// Places and sizes go in steps of this.
pub const grid = 10

// Saved courtyards and links hold these names and this order.
pub type Form =
  | pillar(x: Int, bottom: Int, top: Int)
  | ramp(left_x: Int, left_height: Int, right_x: Int, right_height: Int)
  | gong(x: Int, height: Int, radius: Int)
  | prize(x: Int, height: Int)

pub Form is Json

pub data Piece { world: World, form: Form }
pub Piece is Json

pub fn spot(x: Int, height: Int) -> Vector { at(F64(x), F64(height)) }

pub fn Piece.is_prize(self) -> Bool { @form is :prize(_, _) }

pub fn Piece.stone(self) -> Stone? {
  match @form {
    :pillar(x, bottom, top) => pillar(@world, F64(x), F64(bottom), F64(top))
    :ramp(left_x, left_height, right_x, right_height) =>
      ramp(@world, spot(left_x, left_height), spot(right_x, right_height))
    :gong(x, height, radius) => gong(@world, spot(x, height), F64(radius))
    :prize(_, _) => none
  }
}

// This is only for a piece that keeps to the limits.
pub fn Piece.prize(self) -> Prize? {
  :prize(x, height) = @form else return none
  Prize { world: @world, x, height }
}

pub fn Form.numbers(self) -> List<Int> {
  match self {
    :pillar(x, bottom, top) => [x, bottom, top]
    :ramp(left_x, left_height, right_x, right_height) => [
      left_x,
      left_height,
      right_x,
      right_height,
    ]
    :gong(x, height, radius) => [x, height, radius]
    :prize(x, height) => [x, height]
  }
}
