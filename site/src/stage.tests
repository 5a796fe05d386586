import test_tabs { BrowserTab, open_tab, wait }
import ./helpers {
  choose, color_at, open_game, point_at, shows_ball, shows_marble, shows_marble_face, shows_moon,
  shows_sun, tally, tap_at, throw,
}

with test_tabs

test "it's day in the courtyard, and night in the pool" {
  tab = open_tab("/")
  wait(100ms)
  expect color_at(tab, 600.0, 76.0).r > 150 and color_at(tab, 600.0, -76.0).r < 100
}

test "the ball is drawn in both worlds, and each prize only in its own" {
  tab = open_tab("/")
  wait(100ms)
  expect shows_ball(tab, 196.0, 132.0) and shows_ball(tab, 196.0, -132.0)
  expect shows_sun(tab, 400.0, 262.0) and not shows_sun(tab, 400.0, -262.0)
  expect shows_moon(tab, 600.0, -272.0) and not shows_moon(tab, 600.0, 272.0)
}

// The nearest and the furthest from the waterline that the ball's red shows, on a line that goes up
// or down from `x`. Its seams may show between those.
fn ball_span(tab: BrowserTab, x: F64, direction: F64) -> (F64, F64) {
  red = List.filled_by(40, i => 240.0 + F64(i) * 2.0).filter(y => shows_ball(tab, x, y * direction))
  [nearest, .., furthest] = red else panic("there's no ball there")
  (nearest, furthest)
}

test "in flight the two balls are mirror images, and a collected prize has gone" {
  tab = open_tab("/")
  throw(tab, 42, 68)

  // After 0.8 seconds the ball is at (560, 279), give or take a frame.
  wait(800ms)
  for direction in [1.0, -1.0] {
    (nearest, furthest) = ball_span(tab, 556.0, direction)
    expect nearest.is_near(269.0, 2.0) and furthest.is_near(289.0, 2.0)
  }

  expect not shows_sun(tab, 400.0, 262.0) and shows_sun(tab, 800.0, 164.0)
}

// The leftmost and the rightmost that a fading ball's red shows, at this height and near `x`.
fn fading_span(tab: BrowserTab, x: F64, y: F64) -> (F64, F64) {
  red = List.filled_by(60, i => x - 30.0 + F64(i)).filter(across => {
    seen = color_at(tab, across, y)

    // This leaves out the ball's dark rim, whether the day or the night shows through it.
    seen.r - seen.g > 110
  })

  [left, .., right] = red else panic("there's no ball there")
  (left, right)
}

test "the two balls are still mirror images as they sink" {
  tab = open_tab("/")

  // This throw sinks at 313, and its button changes back as it does.
  throw(tab, 0, 20)
  wait(600ms)
  for _ in 0..10 {
    if tab.is_visible("Call back") { wait(16ms) }
  }

  wait(32ms)
  (above, below) = (fading_span(tab, 313.0, 9.0), fading_span(tab, 313.0, -9.0))
  expect above.0.is_near(below.0, 1.5) and above.1.is_near(below.1, 1.5)
  expect (above.0 + above.1).is_near(2.0 * 313.0, 4.0)
}

test "the two balls are still mirror images as they fade after a call back" {
  tab = open_tab("/")

  // After 0.4 seconds the ball is at (336, 168), give or take a frame.
  throw(tab, 30, 45)
  wait(400ms)
  tab.click("Call back")
  wait(32ms)

  // Wherever either ball is plainly red, so is the other, though the night darkens it a little.
  row = List
    .filled_by(60, i => 306.0 + F64(i))
    .map(x => (color_at(tab, x, 168.0), color_at(tab, x, -168.0)))
  red = row.filter(((above, below)) => max(above.r - above.g, below.r - below.g) > 140)
  expect red.size >= 8
  expect red.all(((above, below)) => (above.r - below.r).abs() + (above.g - below.g).abs() < 60)
}

test "a pebble blurs the pillar under it for a moment, and leaves the one that's out of reach" {
  tab = open_game()
  choose(tab, "12. The Bottom of the Well")
  throw(tab, 85, 60)
  expect shows_marble_face(tab, 440.0, -300.0) and shows_marble_face(tab, 1120.0, -300.0)

  tap_at(tab, 600.0, -100.0)
  wait(500ms)
  expect not shows_marble(tab, 440.0, -300.0) and shows_marble_face(tab, 1120.0, -300.0)
  expect tally(tab)[3] == "1 pebble"

  wait(5s)
  expect shows_marble_face(tab, 440.0, -300.0) and tally(tab)[3] == "2 pebbles"
}

test "Space drops a pebble under the ball, wherever the pointer is" {
  tab = open_game()
  choose(tab, "12. The Bottom of the Well")
  throw(tab, 42, 76)
  point_at(tab, 1120.0, -100.0)

  // By now the ball is at about 330, so a splash there reaches the pillar that one at the paw
  // can't.
  wait(400ms)
  tab.press("space")
  wait(400ms)
  expect not shows_marble(tab, 440.0, -300.0) and shows_marble_face(tab, 1120.0, -300.0)
}

test "a blur is drawn up to the edge of the splash, and no further" {
  tab = open_game()
  choose(tab, "9. Trapdoor")
  throw(tab, 85, 60)
  tap_at(tab, 900.0, 100.0)
  wait(500ms)

  // These are on the pale upper face of the bridge, which drops by one unit in twenty.
  for x in [705.0, 1095.0] { expect shows_marble_face(tab, x, 2.5 - 230.0 + x / 20.0) }
  for x in [715.0, 1085.0] { expect not shows_marble(tab, x, 2.5 - 230.0 + x / 20.0) }
}

test "a drip blurs both of the walls beside it" {
  tab = open_game()
  choose(tab, "10. The Leaking Roof")
  wait(3500ms)
  expect shows_marble_face(tab, 600.0, -200.0) and shows_marble_face(tab, 800.0, -200.0)
  wait(1s)
  expect not shows_marble(tab, 600.0, -200.0) and not shows_marble(tab, 800.0, -200.0)
}

test "a reflected pillar that's hit shows for a moment in the empty air" {
  tab = open_game()
  choose(tab, "2. Empty Air")
  wait(200ms)
  air = color_at(tab, 730.0, 165.0)

  // The ball reaches the pillar after 0.99 seconds.
  throw(tab, 42, 74)
  wait(1100ms)
  expect color_at(tab, 730.0, 165.0).r < air.r - 15
  wait(1s)
  expect color_at(tab, 730.0, 165.0) == air
}

// Whether a dot of the glimpse is on the line between these two points, which are in the courtyard.
fn shows_dot(tab: BrowserTab, from: (F64, F64), to: (F64, F64)) -> Bool {
  List.filled_by(20, i => F64(i) / 20.0).any(part => {
    color_at(tab, from.0 + (to.0 - from.0) * part, from.1 + (to.1 - from.1) * part).g < 80
  })
}

test "the dots show the path of the aim that's set" {
  tab = open_game()
  expect not shows_dot(tab, (469.0, 276.0), (514.0, 281.0))
  tab.type("Angle", "42")
  tab.type("Power", "68")
  wait(200ms)
  expect shows_dot(tab, (469.0, 276.0), (514.0, 281.0))
}

test "a hint's ribbon follows the winning throw in both worlds, until the hint is dropped" {
  tab = open_game()
  (above, below) = (color_at(tab, 742.0, 219.0), color_at(tab, 742.0, -219.0))
  for key in ["h", "r"] {
    tab.press(key)
    wait(200ms)
    expect color_at(tab, 742.0, 219.0).r < above.r - 40
      and color_at(tab, 742.0, -219.0).r > below.r + 40
  }

  choose(tab, "1. The Other Ball")
  wait(200ms)
  expect color_at(tab, 742.0, 219.0) == above
}
