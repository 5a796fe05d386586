import ./samples { real, reflected }
import ./vector { at }

const pieces: List<Piece> = [
  real(:prize(600, 200)), real(:pillar(600, 0, 300)), real(:gong(620, 100, 50)),
  reflected(:pillar(600, 100, 140)),
]

test "a press takes a prize before a stone, and then the selected stone or the latest" {
  expect grip_at(pieces, 1, at(605.0, 210.0), 12.0) == (0, :whole)
  expect grip_at(pieces, none, at(600.0, 100.0), 12.0) == (2, :whole)
  expect grip_at(pieces, 1, at(600.0, 100.0), 12.0) == (1, :whole)
}

test "a press takes only what's in its own world, and within its slack" {
  expect grip_at(pieces, none, at(630.0, -120.0), 12.0) == (3, :whole)
  expect grip_at(pieces, none, at(635.0, -120.0), 12.0) is none
  expect grip_at(pieces, none, at(600.0, -200.0), 12.0) is none
}

test "only the selected piece has handles" {
  expect grip_at(pieces, 1, at(600.0, 295.0), 12.0) == (1, :top)
  expect grip_at(pieces, 2, at(600.0, 295.0), 12.0) == (1, :whole)
  expect grip_at(pieces, 2, at(675.0, 100.0), 12.0) == (2, :rim)
}

test "a finger can both move and resize the smallest pillar" {
  expect grip_at(pieces, 3, at(600.0, -125.0), 70.0) == (3, :whole)
  expect grip_at(pieces, 3, at(600.0, -170.0), 70.0) == (3, :top)
  expect grip_at(pieces, 3, at(600.0, -80.0), 70.0) == (3, :bottom)
}

test "a handle changes only its own end" {
  expect pulled(:pillar(600, 50, 300), :bottom, 30, -20) == :pillar(600, 30, 300)
  expect pulled(:ramp(300, 60, 600, 90), :right_end, 30, -20) == :ramp(300, 60, 630, 70)
  expect pulled(:ramp(300, 60, 600, 90), :left_end, 400, 10) == :ramp(600, 90, 700, 70)
  expect pulled(:ramp(300, 60, 600, 90), :whole, 30, -20) == :ramp(330, 40, 630, 70)
  expect pulled(:gong(600, 100, 50), :rim, 30, -20) == :gong(600, 100, 80)
}

expect [4.9, 5.1, -14.0, -16.0].map(snapped) == [0, 10, -10, -20]
