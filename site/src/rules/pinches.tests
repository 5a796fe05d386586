// How a ball goes where there's no room for it.
import random
import ./aim { Aim }
import ./courtyard { Solution }
import ./design { Design }
import ./link { Challenge, Throw, courtyard_in }
import ./piece { Form, Piece }
import ./rehearsal { Rehearsal, rehearse }
import ./round { Round }
import ./samples { real, slit }
import ./shape { Shape }
import ./vector { Vector }
import ./world { World }

// Throws among these pieces, with all of their stones in this world.
fn fly(pieces: [Piece], world: World, aim: Aim) -> Rehearsal {
  placed = pieces.map(piece => if piece.is_prize() { piece } else { Piece { ..piece, world } })
  rehearse(Design { pieces: placed }.courtyard(), Solution { aim })
}

test "a ball doesn't get through a slit that's 10 wide, in either world" {
  flown = fly(slit.design.pieces, each(World.all), slit.throw.aim)
  expect flown.path.all(center => center.x < 960.0) and not flown.is_won
}

test "a link whose throw wins only by squeezing through is refused" {
  expect courtyard_in(slit.fragment()) is none
}

// The ball fits as far as 505.
test "a ball turns back where a ramp closes in on the roof" {
  flown = fly([real(:ramp(400, 350, 1190, 380))], each(World.all), Aim { angle: 55, power: 94 })
  furthest = flown.path.filter(center => center.y > 350.0).map(center => center.x).max()
  expect 505.0 <= (furthest else 0.0) <= 540.0
  expect flown.events.last() is some(:sank(x)) and x < 400.0
}

// The ball fits as far as 478.
test "a ball turns back where two ramps close in on each other" {
  ramps = [real(:ramp(300, 130, 1190, 130)), real(:ramp(300, 180, 1190, 160))]
  flown = fly(ramps, each(World.all), Aim { angle: 10, power: 100 })
  between = flown.path.filter(center => 130.0 < center.y < 160.0)
  expect 478.0 <= (between.map(center => center.x).max() else 0.0) <= 530.0
  expect flown.events.last() is some(:sank(x)) and x < 300.0
}

test "a gap of 30 is wide enough, and its link opens" {
  pieces: List<Piece> = [
    real(:ramp(400, 330, 900, 350)), real(:pillar(880, 0, 340)), real(:prize(1170, 250)),
  ]
  aim = Aim { angle: 54, power: 90 }
  expect fly(pieces, each(World.all), aim).is_won
  expect courtyard_in(Challenge { design: Design { pieces }, throw: Throw { aim } }.fragment())
    is not none
}

// The point of a shape that's nearest to `center`. This doesn't use the game's own contacts.
fn nearest_point(shape: Shape, center: Vector) -> Vector {
  match shape {
    :disc(middle, size) => middle + (center - middle).unit() * min(size, middle.distance_to(center))
    :polygon(corners) => {
      var nearest = corners[0], is_inside = true
      for i, from in corners {
        (along, out) = (corners[(i + 1) % corners.size] - from, center - from)
        if along.x * out.y < along.y * out.x { is_inside = false }
        point = from + along * (out.dot(along) / along.dot(along)).clamp(0.0, 1.0)
        if point.distance_to(center) < nearest.distance_to(center) { nearest = point }
      }

      if is_inside { center } else { nearest }
    }
  }
}

// How far the ball is inside the solid stone that it's furthest inside.
fn depth_in(round: Round) -> F64 {
  center = round.ball().position
  var deepest = 0.0
  for stone in round.courtyard.stones {
    point = nearest_point(stone.shape, center)
    depth = 13.0 - point.distance_to(center)
    if depth > deepest and (stone.world == :courtyard or round.water.is_calm(point.x)) {
      deepest = depth
    }
  }

  deepest
}

// Stones that keep to the limits, and close in on each other, the roof, the water or the far wall.
fn narrows(edit dice: random.Rng) -> Design {
  var design = Design { pebbles: 2 }
  (count, level) = (dice.between(1, 12), 10 * dice.between(2, 38))
  while design.pieces.size < count {
    x = 10 * dice.between(26, 118)
    height = [40, level, level, 350][dice.below(4)] + 10 * dice.between(-5, 5)
    form: Form = match dice.below(6) {
      0 => :pillar(x, height, height + 10 * dice.between(4, 20))
      1 => :gong(x, height, 10 * dice.between(3, 8))
      2 => :ramp(x, 10 * dice.between(2, 38), x + 10 * dice.between(6, 12), height)
      else => :ramp(x, height, x + 10 * dice.between(6, 90), height + 10 * dice.between(-4, 4))
    }

    piece = Piece { world: World.all[dice.below(2)], form }
    design = design.changed(:add(piece)) catch _ { continue }
  }

  design
}

test "in whatever is built, the ball is never more than one unit inside a solid stone" (seed: u32) {
  set_time_limit(120s)
  var dice = random.new(seed)
  courtyard = narrows(edit dice).courtyard()
  for _ in 0..10 {
    var round = Round(courtyard)
    expect round.throw(Aim {}.nudged(dice.between(-60, 55), dice.between(0, 55)))
    while round.is_flying() {
      expect depth_in(round) <= 1.0
      if dice.below(400) == 0 { _ = round.drop_pebble(F64(dice.between(0, 1200))) }
      _ = round.tick()
    }

    expect depth_in(round) <= 1.0
  }
}
