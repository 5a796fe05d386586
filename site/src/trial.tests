import json
import test_tabs { BrowserTab, css, wait }
import ./helpers {
  add_piece, build_arch, choose, color_at, leave_verdict_to_build, open_game, open_workshop, place,
  readings, shows_ball, shows_moon, shows_sun, stars_given, start_building, tally, throw,
}
import ./rules/draft { Draft }
import ./rules/samples { wedge }

with test_tabs

// Whether the workshop draws a path through this point, in the courtyard and in the reflection.
fn shows_path(tab: BrowserTab, x: F64, height: F64) -> (Bool, Bool) {
  wait(200ms)
  (above, below) = (color_at(tab, x, height), color_at(tab, x, -height))
  (above.r < 150 and above.g < 70, below.r > 220 and below.g > 180)
}

test "a trial has no hint, earns no link for two throws, and leaves its last path drawn" {
  set_time_limit(120s)
  tab = open_workshop()
  build_arch(tab)
  tab.click("Try it")
  tab.press("h")
  expect tally(tab) == ["0/2 suns", "0/1 moons", "0 throws"] and readings(tab) == ["30°", "45%"]
  expect not tab.has_text(css(".lesson"), "ribbon") and tab.count(css("[aria-label^='Hint']")) == 0

  throw(tab, 30, 45)
  wait(5s)
  expect tally(tab) == ["0/2 suns", "0/1 moons", "1 throw"]
  throw(tab, 42, 68)
  wait(3s)
  expect stars_given(tab) == "2 stars"
  expect tab.is_visible("You cleared My courtyard in 2 throws. Clear it in one throw to share it.")
  expect tab.texts(css("dialog button")) == ["Play again", "Back to building"]

  // The second throw's top is at (528, 281), and the first's is at (323, 168).
  leave_verdict_to_build(tab)
  expect shows_path(tab, 528.0, 281.0) == (true, true)
  expect shows_path(tab, 323.0, 168.0) == (false, false)
  expect shows_sun(tab, 400.0, 260.0) and shows_sun(tab, 800.0, 160.0)
  expect shows_moon(tab, 600.0, -270.0) and tab.stored(:local, "scores") is none
}

test "a trial's path outlasts starting over and a trial with no throw, but not another courtyard" {
  tab = open_workshop()
  tab.click("1 pebble")
  tab.press("t")
  throw(tab, 42, 68)
  wait(1500ms)
  for key in ["r", "b", "t"] { tab.press(key) }
  expect tally(tab)[2] == "0 throws" and readings(tab) == ["42°", "68%"]
  tab.click("Back to building")
  expect shows_path(tab, 528.0, 281.0) == (true, true) and tab.is_enabled("Undo")

  start_building(tab)
  expect shows_path(tab, 528.0, 281.0) == (false, false)
}

test "a courtyard that's opened straight from another's trial shows none of that one's path" {
  tab = open_workshop()
  tab.click("Try it")
  throw(tab, 42, 68)
  wait(1500ms)
  choose(tab, "2. Empty Air")
  throw(tab, 30, 45)
  wait(1s)
  choose(tab, "My courtyard")
  expect shows_path(tab, 528.0, 281.0) == (true, true)
  expect shows_path(tab, 323.0, 168.0) == (false, false)

  tab.click("Try it")
  throw(tab, 42, 68)
  wait(1500ms)
  start_building(tab)
  expect shows_path(tab, 528.0, 281.0) == (false, false)
}

test "a trial's advice says what it lacks, or how to earn a link" {
  set_time_limit(120s)
  tab = open_workshop()
  tab.click("Try it")
  expect tab.texts(css(".lesson")) == [
    "With no prizes, this can't be cleared. Throw, and then go back and hang some along the path.",
  ]

  tab.click("Back to building")
  build_arch(tab)
  tab.click("Try it")
  expect tab.texts(css(".lesson")) == ["Clear it in one throw to earn a link."]

  for button in ["Back to building", "1 pebble", "Try it"] { tab.click(button) }
  expect tab.texts(css(".lesson"))
    == ["Clear it in one throw to earn a link. Tap while the ball flies to drop a pebble."]
}

test "a ball that's jammed in a wedge stays in play until the fifteen seconds are up" {
  set_time_limit(120s)
  tab = open_game()
  tab.store_file("courtyards/wedge", json.encode(Draft { started: Clock.now(), design: wedge }))
  wait(200ms)
  choose(tab, "My courtyard")
  tab.click("Try it")
  throw(tab, 68, 78)
  wait(14s)
  expect tab.is_visible("Call back") and shows_ball(tab, 414.0, 164.0)
  wait(2s)
  expect tab.is_visible("Throw")
}

test "a trial with no prizes is never cleared" {
  tab = open_workshop()
  tab.double_click("Try it")
  expect tally(tab) == ["0/0 suns", "0/0 moons", "0 throws"]
  throw(tab, -60, 10)
  wait(3s)
  expect tab.count(css("dialog")) == 0 and tab.is_visible("Throw")
}

test "going on from a trial returns to the workshop, where no verdict follows" {
  tab = open_workshop()
  add_piece(tab, "sun", [400, 260])
  tab.click("Try it")
  throw(tab, 42, 68)
  wait(800ms)
  tab.click("Go on")
  wait(2s)
  expect place(tab) == "Workshop" and tab.count(css("dialog")) == 0
}
