import test_tabs { BrowserTab, TestColor, wait }
import ../helpers { choose, color_at, make_a_wish, open_game, shows_marble }
import ../rules/courtyards
import ../rules/place { Place }
import ../rules/shape { Shape }
import ../rules/vector { Vector, at }

with test_tabs

// A point just inside each side of the shape, and one just outside it.
fn probes(shape: Shape) -> List<Vector> {
  sides = match shape {
    :disc(center, radius) => [at(1.0, 0.0), at(0.0, 1.0), at(-1.0, 0.0), at(0.0, -1.0)].map(
      outward => (center + outward * radius, outward)
    )
    :polygon(corners) => List.filled_by(corners.size, i => {
      (from, to) = (corners[i], corners[(i + 1) % corners.size])
      (from + (to - from) * 0.5, at(to.y - from.y, from.x - to.x).unit())
    })
  }

  sides.flat_map(((middle, outward)) => [middle - outward * 3.0, middle + outward * 3.0])
}

// A real stone is darker than anything that's behind it.
fn is_sandstone(seen: TestColor) -> Bool { seen.g < 135 and seen.r + seen.g + seen.b < 380 }

fn shows_stone(tab: BrowserTab, world: World, point: Vector) -> Bool {
  match world {
    :courtyard => is_sandstone(color_at(tab, point.x, point.y))
    :reflection => shows_marble(tab, point.x, -point.y)
  }
}

// The waterline, the lion and the prizes' glow are drawn over the stones.
fn is_in_view(courtyard: Courtyard, point: Vector) -> Bool {
  0.0 < point.x < width
    and 5.0 < point.y < height
    and not (point.x < 160.0 and point.y > 70.0)
    and courtyard.prizes.all(prize => prize.position().distance_to(point) > 44.0)
}

// Where the canvas shows a stone that a ball wouldn't touch, or none where it would.
fn misplaced(tab: BrowserTab, courtyard: Courtyard) -> List<(World, Vector)> {
  // This takes the aiming dots out of the way.
  tab.type("Angle", "85")
  tab.type("Power", "10")
  wait(200ms)

  all = courtyard.stones + World.all.map(ledge)
  var faults = List<(World, Vector)>()
  for point in all.flat_map(stone => probes(stone.shape)) {
    if not is_in_view(courtyard, point) { continue }
    for world in World.all {
      contacts = all
        .filter(stone => stone.world == world)
        .filter_map(stone => stone.shape.contact(point, 2.0))

      // One stone's probe may fall on the outline of another, which is neither in nor out.
      if contacts.any(contact => contact.depth < 4.0) { continue }
      if shows_stone(tab, world, point) == contacts.is_empty() { faults.push((world, point)) }
    }
  }

  faults
}

test "each courtyard's stones are drawn where a ball touches them, and only in their own world" {
  set_time_limit(120s)
  tab = open_game()
  for index, courtyard in courtyards.all {
    choose(tab, Place.listed(index).title(courtyard.name))
    expect (courtyard.name, misplaced(tab, courtyard)) == (courtyard.name, [])
  }
}

test "each wish has its own stones drawn, on a screen of any size" {
  set_time_limit(120s)
  tab = open_game()
  for (across, down) in [(1280, 800), (1920, 1080), (1024, 700)] {
    make_a_wish(tab)
    number = helpers.place(tab).strip_prefix("Wish ")?.to_int() else panic("this should be a wish")
    expect misplaced(tab, Place.wished(number).courtyard()) == []
    tab.resize(across + 100, down + 100)
    expect misplaced(tab, Place.wished(number).courtyard()) == []
  }
}
