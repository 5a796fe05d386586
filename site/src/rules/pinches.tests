// How a ball goes where there's no room for it.
import random
import ./aim { Aim }
import ./courtyard { Solution }
import ./depths { depth_in_solid_stone }
import ./design { Design }
import ./link { Challenge, courtyard_in }
import ./piece { Form, Piece, ramp_between }
import ./rehearsal { Rehearsal, rehearse }
import ./round { Round }
import ./samples { real, slit, wedge }
import ./throw { Throw }
import ./vector { Vector, at }
import ./world { World }

// Throws among these pieces, with all of their stones in this world.
fn fly(pieces: [Piece], world: World, aim: Aim) -> Rehearsal {
  placed = pieces.map(piece => if piece.is_prize() { piece } else { Piece { ..piece, world } })
  rehearse(Design { pieces: placed }.courtyard(), Solution(aim))
}

test "a ball doesn't get through a slit that's 10 wide, in either world" {
  flown = fly(slit.design.pieces, each(World.all), slit.throw.aim)
  expect flown.path.all(center => center.x < 960.0) and not flown.is_won
}

test "a link whose throw wins only by squeezing through is refused" {
  expect courtyard_in(slit.fragment()) is none
}

fn comes_back_to(flown: Rehearsal, x: F64) -> Bool {
  flown.path.find_where(center => center.x > x) is some(entry)
    and flown.path[entry..].any(center => center.x < x)
}

// The ball fits as far as 505.
test "a ball turns back where a ramp closes in on the roof" {
  flown = fly([real(:ramp(400, 350, 1190, 380))], each(World.all), Aim { angle: 55, power: 94 })
  furthest = flown.path.filter(center => center.y > 350.0).map(center => center.x).max()
  expect 505.0 <= (furthest else 0.0) <= 540.0
  expect comes_back_to(flown, 400.0)
}

// The ball fits as far as 478.
test "a ball turns back where two ramps close in on each other" {
  ramps = [real(:ramp(300, 130, 1190, 130)), real(:ramp(300, 180, 1190, 160))]
  flown = fly(ramps, each(World.all), Aim { angle: 10, power: 100 })
  between = flown.path.filter(center => 130.0 < center.y < 160.0)
  expect 478.0 <= (between.map(center => center.x).max() else 0.0) <= 530.0
  expect comes_back_to(flown, 300.0)
}

test "a ball that jams between two steep ramps sits there until the fifteen seconds are up" {
  path = fly(wedge.pieces, :courtyard, Aim { angle: 68, power: 78 }).path
  expect path.size == 15 * 240
  expect path[5 * 240..].all(center => center.distance_to(at(414.0, 164.0)) <= 1.0)
}

test "a gap of 30 is wide enough, and its link opens" {
  pieces: List<Piece> = [
    real(:ramp(400, 330, 900, 350)), real(:pillar(880, 0, 340)), real(:prize(1170, 250)),
  ]
  aim = Aim { angle: 54, power: 90 }
  expect fly(pieces, each(World.all), aim).is_won
  expect courtyard_in(Challenge { design: Design { pieces }, throw: Throw { aim } }.fragment())
    is not none
}

// Throws with pebbles dropped at random, checks each tick, and gives the ball's path.
fn checked_path(design: Design, aim: Aim, edit dice: random.Rng) -> List<Vector> {
  var round = Round(design.courtyard()), path = List<Vector>()
  expect round.throw(aim) and depth_in_solid_stone(round) == 0.0
  while round.is_flying() {
    from = round.ball().position
    path.push(from)
    if dice.below(400) == 0 { _ = round.drop_pebble(from.x + F64(dice.between(-200, 200))) }
    _ = round.tick()
    expect depth_in_solid_stone(round) <= 1.0 and round.ball().position.distance_to(from) < 5.0
  }

  path
}

// Two sides that close in on this part of a path. Where one would break a limit, it's left out, and
// the roof or the water may stand in for it.
fn with_wedge(take design: Design, from: Vector, to: Vector, edit dice: random.Rng) -> Design {
  ((x, height), (end_x, end_height)) = (in_tens(from), in_tens(to))
  for side in [-1, 1] {
    // A ramp hangs below the face that's given.
    (mouth, end) = (10 * side * dice.between(2, 4), 10 * side * dice.between(0, 1))
    lift = if side > 0 { 20 } else { 0 }
    form: Form = match dice.below(8) {
      0 => :pillar(end_x, end_height + 20 * side - 20, end_height + 20 * side + 20)
      1 => :gong(end_x, end_height + 50 * side + end, 50)
      else => ramp_between(x, height + mouth + lift, end_x, end_height + end + lift)
    }

    piece = Piece { world: World.all[dice.below(2)], form }
    design = design.changed(:add(piece)) catch _ { continue }
  }

  design
}

fn in_tens(point: Vector) -> (Int, Int) {
  tens = point / 10.0 + at(0.5, 0.5)
  (10 * tens.x.to_int_clamped(0, 120), 10 * tens.y.to_int_clamped(0, 38))
}

// Each wedge is put in the way of the throw, as the stones before it have left that.
test "in whatever is built, the ball never jumps, or is more than one unit inside a solid stone" (
  seed: u32,
) {
  set_time_limit(120s)
  var dice = random.new(seed), design = Design { pebbles: 2 }
  aim = Aim {}.nudged(dice.between(-50, 35), dice.between(10, 55))
  for _ in 0..8 {
    path = checked_path(design, aim, edit dice)
    tick = dice.below(path.size)
    end = min(tick + dice.between(60, 240), path.size - 1)
    design = with_wedge(design, path[tick], path[end], edit dice)
  }
}
