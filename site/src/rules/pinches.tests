// How a ball goes where there's no room for it.
import ./aim { Aim }
import ./courtyard { Solution }
import ./design { Design }
import ./link { Challenge, Throw, courtyard_in }
import ./piece { Piece }
import ./rehearsal { Rehearsal, rehearse }
import ./samples { real, slit }
import ./world { World }

// Throws among these pieces, with all of their stones in this world.
fn fly(pieces: [Piece], world: World, aim: Aim) -> Rehearsal {
  placed = pieces.map(piece => if piece.is_prize() { piece } else { Piece { ..piece, world } })
  rehearse(Design { pieces: placed }.courtyard(), Solution { aim })
}

test "a ball doesn't get through a slit that's 10 wide, in either world" {
  flown = fly(slit.design.pieces, each(World.all), slit.throw.aim)
  expect flown.path.all(center => center.x < 960.0) and not flown.is_won
}

test "a link whose throw wins only by squeezing through is refused" {
  expect courtyard_in(slit.fragment()) is none
}

// The ball fits as far as 505.
test "a ball turns back where a ramp closes in on the roof" {
  flown = fly([real(:ramp(400, 350, 1190, 380))], each(World.all), Aim { angle: 55, power: 94 })
  furthest = flown.path.filter(center => center.y > 350.0).map(center => center.x).max()
  expect 505.0 <= (furthest else 0.0) <= 540.0
  expect flown.events.last() is some(:sank(x)) and x < 400.0
}

// The ball fits as far as 478.
test "a ball turns back where two ramps close in on each other" {
  ramps = [real(:ramp(300, 130, 1190, 130)), real(:ramp(300, 180, 1190, 160))]
  flown = fly(ramps, each(World.all), Aim { angle: 10, power: 100 })
  between = flown.path.filter(center => 130.0 < center.y < 160.0)
  expect 478.0 <= (between.map(center => center.x).max() else 0.0) <= 530.0
  expect flown.events.last() is some(:sank(x)) and x < 300.0
}

test "a gap of 30 is wide enough, and its link opens" {
  pieces: List<Piece> = [
    real(:ramp(400, 330, 900, 350)), real(:pillar(880, 0, 340)), real(:prize(1170, 250)),
  ]
  aim = Aim { angle: 54, power: 90 }
  expect fly(pieces, each(World.all), aim).is_won
  expect courtyard_in(Challenge { design: Design { pieces }, throw: Throw { aim } }.fragment())
    is not none
}
