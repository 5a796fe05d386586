import test_tabs { BrowserTab, open_tab, wait }
import ./helpers { color_at, shows_ball, shows_moon, shows_sun, throw }

with test_tabs

test "it's day in the courtyard, and night in the pool" {
  tab = open_tab("/")
  wait(100ms)
  expect color_at(tab, 600.0, 76.0).r > 150 and color_at(tab, 600.0, -76.0).r < 100
}

test "the ball is drawn in both worlds, and each prize only in its own" {
  tab = open_tab("/")
  wait(100ms)
  expect shows_ball(tab, 196.0, 132.0) and shows_ball(tab, 196.0, -132.0)
  expect shows_sun(tab, 400.0, 262.0) and not shows_sun(tab, 400.0, -262.0)
  expect shows_moon(tab, 600.0, -272.0) and not shows_moon(tab, 600.0, 272.0)
}

// The nearest and the furthest from the waterline that the ball's red shows, on a line that goes up
// or down from `x`. Its seams may show between those.
fn ball_span(tab: BrowserTab, x: F64, direction: F64) -> (F64, F64) {
  red = List.filled_by(40, i => 240.0 + F64(i) * 2.0).filter(y => shows_ball(tab, x, y * direction))
  [nearest, .., furthest] = red else panic("there's no ball there")
  (nearest, furthest)
}

test "in flight the two balls are mirror images, and a collected prize has gone" {
  tab = open_tab("/")
  throw(tab, 42, 68)

  // After 0.8 seconds the ball is at (560, 279), give or take a frame.
  wait(800ms)
  for direction in [1.0, -1.0] {
    (nearest, furthest) = ball_span(tab, 556.0, direction)
    expect nearest.is_near(269.0, 2.0) and furthest.is_near(289.0, 2.0)
  }

  expect not shows_sun(tab, 400.0, 262.0) and shows_sun(tab, 800.0, 164.0)
}
