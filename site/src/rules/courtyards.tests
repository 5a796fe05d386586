import ./ball { radius }
import ./depths { depth_in_solid_stone }
import ./flight { Event, longest_ticks }
import ./rehearsal { rehearse }
import ./round { Round }
import ./samples { OneOfTwelve }
import ./stone { Stone }

test "one throw clears each courtyard" {
  for courtyard in all {
    expect (courtyard.name, rehearse(courtyard, courtyard.solution).is_won)
      == (courtyard.name, true)
  }
}

test "a solution's pebbles may each be a twelfth of a second early or late" {
  for courtyard in all {
    for error in [-20, 20] {
      var sloppy = copy courtyard.solution
      for edit tap in sloppy.throw.taps { tap.tick += error }
      expect (courtyard.name, rehearse(courtyard, sloppy).is_won) == (courtyard.name, true)
    }
  }
}

test "a solution fails without its pebbles, or without waiting for the drip" {
  for courtyard in all.filter(it => it.pebbles_a_throw > 0 or not it.spouts.is_empty()) {
    expect not rehearse(courtyard, Solution(courtyard.solution.throw.aim)).is_won
  }
}

test "no prize is buried in a stone, and no two courtyards share a name" {
  expect Set.of(all.map(courtyard => courtyard.name)).size == all.size
  for courtyard in all {
    for prize in courtyard.prizes {
      expect courtyard.stones.all(stone => stone.shape.contact(prize.position(), radius) is none)
    }
  }
}

test "a ball that meets the side of the moon cage squarely comes back, even at its floor" {
  var round = Round(the_moon_cage)
  expect round.throw(Aim { angle: 10, power: 75 })
  while round.is_flying() and round.tick().is_empty() {}

  // It arrives at 665 a second across, and a slab gives back half.
  expect round.ball().position.y.is_near(105.0, 5.0) and round.ball().velocity.x < -330.0
}

test "the narrow blur lets a ball out through the moon cage's floor, which no splash reached" {
  var round = Round(the_moon_cage)
  expect round.throw(Aim { angle: 64, power: 64 })
  var events = List<Event>()
  for _ in 0..220 { events.append(round.tick()) }
  expect events is [:hit_wall(_, _)] and round.drop_pebble(round.ball().position.x)

  (near_wall, floor) = (the_moon_cage.stones[0], the_moon_cage.stones[3])
  var touched = List<Stone>()
  while round.is_flying() {
    events.append(round.tick())
    for stone in the_moon_cage.stones {
      contact = stone.shape.contact(round.ball().position, radius) else continue
      if not touched.has(stone) { touched.push(stone) }
      expect not round.water.is_calm(contact.point.x)
      if stone == floor {
        expect not round.water.splashes.any(splash => splash.band().covers(contact.point.x))
      }
    }
  }

  expect touched == [near_wall, floor]
  [:hit_wall(_, _), :sank(x)] = events else panic("only the roof should turn the ball")
  expect x.is_near(667.0, 1.0)
}

data Pebble { tick: u8, across: u8 }

// A harm that the rule for one stone can't rule out: that a fast or squeezed ball ends up in one.
test "a throw in any of the twelve ends, and is never more than one unit inside a solid stone" (
  index: OneOfTwelve,
  aim: Aim,
  pebble: Pebble,
) {
  var round = Round(all[index])
  expect round.throw(aim)
  for tick in 0..longest_ticks {
    if tick == Int(pebble.tick) * 2 { _ = round.drop_pebble(F64(pebble.across) * 4.7) }
    _ = round.tick()
    if not round.is_flying() { return }
    expect depth_in_solid_stone(round) <= 1.0

    // The water over its center counts too, even if it's blurred where the ball touches.
    center = round.ball().position
    for stone in round.courtyard.stones {
      if stone.world == :reflection and not round.water.is_calm(center.x) { continue }
      expect stone.shape.contact(center, 1.0) is none
    }
  }

  panic("the throw didn't end")
}
