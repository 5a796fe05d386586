import test_tabs { open_tab, wait }
import ./helpers { color_at, shows_ball, shows_moon, shows_sun }

with test_tabs

test "it's day in the courtyard, and night in the pool" {
  tab = open_tab("/")
  wait(100ms)
  expect color_at(tab, 600.0, 76.0).r > 150 and color_at(tab, 600.0, -76.0).r < 100
}

test "the ball is drawn in both worlds, and each prize only in its own" {
  tab = open_tab("/")
  wait(100ms)
  expect shows_ball(tab, 196.0, 132.0) and shows_ball(tab, 196.0, -132.0)
  expect shows_sun(tab, 400.0, 262.0) and not shows_sun(tab, 400.0, -262.0)
  expect shows_moon(tab, 600.0, -272.0) and not shows_moon(tab, 600.0, 272.0)
}
