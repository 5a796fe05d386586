import test_tabs { BoundingBox, BrowserTab, css, role, wait }
import ./helpers { add_piece, choose, open_game, open_workshop, start_building, tally, throw }

with test_tabs

type Screen = verdict | cleared | courtyards | help

// Brings up a screen that a press can leave, and returns the things to press on it.
fn show(tab: BrowserTab, screen: Screen) -> List<BoundingBox> {
  if screen is :verdict | :cleared {
    tab.set_frame_rate(10)
    choose(tab, "1. The Other Ball")
    throw(tab, 42, 68)
    wait(3s)
  } else {
    // This throw is paused, with a pebble to lose.
    choose(tab, "8. The Pebble")
    throw(tab, 85, 60)
    tab.press(if screen == :help { "?" } else { "c" })
  }

  // Frames are slow to draw, and from here on only the time matters.
  tab.set_frame_rate(1)
  wait(600ms)
  if screen == :cleared {
    tab.press("escape")
    return [tab.bounding_box(css(".main-button"))]
  }

  beside_dialog = BoundingBox { ..tab.bounding_box(css("canvas")), width: 40.0 }
  tab.bounding_boxes(css("dialog button")) + [beside_dialog]
}

fn press(tab: BrowserTab, box: BoundingBox, is_finger: Bool) {
  front = css(if tab.count(css("dialog")) > 0 { "dialog" } else { "main" })
  corner = tab.bounding_box(front)
  (x, y) = (box.x + box.width / 2.0 - corner.x, box.y + box.height / 2.0 - corner.y)
  if is_finger {
    tab.finger_down(front, x, y)
    tab.finger_up()
  } else {
    tab.point_at(front, x, y)
    tab.pointer_down()
    tab.pointer_up()
  }
}

test "wherever a press leaves a screen, a quick second one spends no throw and no pebble" {
  set_time_limit(120s)
  (screen, is_finger) = (each(Screen.all), each(false, true))
  tab = open_game()
  places = show(tab, screen)
  for i, place in places {
    if i > 0 { _ = show(tab, screen) }
    press(tab, place, is_finger)
    expect tab.count(css("dialog")) == 0
    before = tally(tab)
    wait(150ms)
    press(tab, place, is_finger)
    expect (i, tally(tab)) == (i, before)
  }
}

test "after a press leaves a cleared courtyard, one that's later or somewhere else throws" {
  screen = each(Screen.verdict, Screen.cleared)
  is_later = each(false, true)
  tab = open_game()
  place = show(tab, screen)[0]
  press(tab, place, false)
  if is_later {
    wait(600ms)
    press(tab, place, false)
  } else {
    press(tab, BoundingBox { ..tab.bounding_box(css("canvas")), height: 100.0 }, false)
  }

  expect tally(tab)[2] == "1 throw"
}

// Presses a key twice, an eighth of a second apart.
fn press_twice(tab: BrowserTab, key: Str) {
  tab.press(key)
  wait(125ms)
  tab.press(key)
}

test "a doubled key on Next courtyard spends no throw, and the same key throws a second later" {
  key = each("space", "enter")
  tab = open_game()
  tab.type("Angle", "42")
  tab.type("Power", "68")
  tab.press_in("Throw", key)
  wait(3s)
  expect tab.is_focused("Next courtyard")
  press_twice(tab, key)
  expect helpers.place(tab) == "2. Empty Air" and tally(tab)[2] == "0 throws"
  wait(1s)
  tab.press(key)
  expect tally(tab)[2] == "1 throw"
}

test "Enter twice on Throw leaves the ball flying, and a later Enter calls it back" {
  tab = open_game()
  choose(tab, "2. Empty Air")
  tab.focus("Throw")
  press_twice(tab, "enter")
  expect tally(tab)[2] == "1 throw" and tab.is_visible("Call back")
  wait(400ms)
  tab.press("enter")
  expect tab.is_visible("Throw")
}

test "Space twice on Close spends no pebble" {
  tab = open_game()
  choose(tab, "8. The Pebble")
  throw(tab, 85, 60)
  tab.press("?")
  tab.focus("Close")
  press_twice(tab, "space")
  expect tab.count(css("dialog")) == 0 and tally(tab)[3] == "1 pebble"
}

test "Space or Enter twice on Throw drops a pebble, where there's one to drop" {
  tab = open_game()
  choose(tab, "8. The Pebble")
  tab.focus("Throw")
  press_twice(tab, each("space", "enter"))
  expect tally(tab)[2..] == ["1 throw", "0 pebbles"]
}

test "Space on Go on is no first half, and still drops a pebble under a ball that has won" {
  tab = open_workshop()
  add_piece(tab, "sun", [400, 260])
  for button in ["1 pebble", "Try it"] { tab.click(button) }
  throw(tab, 42, 68)
  wait(1s)
  expect tally(tab)[3] == "1 pebble"
  tab.press_in("Go on", "space")
  expect tally(tab)[3] == "0 pebbles"
}

// Closes a dialog or goes on by this key, and checks that a quick second press costs nothing.
fn expect_second_is_free(tab: BrowserTab, target: Str, key: Str) {
  tab.press_in(target, key)
  expect tab.count(css("dialog")) == 0
  (before, was_flying) = (tally(tab), tab.is_visible("Call back"))
  wait(125ms)
  tab.press(key)
  expect (target, tally(tab), tab.is_visible("Call back")) == (target, before, was_flying)
}

test "wherever a key leaves a screen, that key again at once spends no throw and no pebble" {
  set_time_limit(120s)
  key = each("space", "enter")
  (screen, target) = each(
    (Screen.verdict, "Play again"),
    (Screen.verdict, "Next courtyard"),
    (Screen.courtyards, "Close"),
    (Screen.courtyards, css(".courtyards button", text: "2. Empty Air")),
    (Screen.courtyards, "Make a wish"),
    (Screen.help, "Close"),
  )

  tab = open_game()
  _ = show(tab, screen)
  expect_second_is_free(tab, target, key)
}

// Outside a dialog, Space presses a button only in the workshop.
test "a doubled key on Go on or Try it spends no throw and no pebble" {
  tab = open_game()
  _ = show(tab, :cleared)
  expect_second_is_free(tab, "Go on", "enter")
  for key in ["space", "enter"] {
    choose(tab, "1. The Other Ball")
    start_building(tab)
    expect_second_is_free(tab, "Try it", key)
  }
}

type Play = ready | flying | flying_with_a_pebble

test "a doubled key on Close spends nothing, whichever control gets the focus back" {
  set_time_limit(120s)
  (key, play) = (each("space", "enter"), each(Play.all))
  tab = open_game()
  tab.set_frame_rate(1)
  choose(tab, if play == :flying_with_a_pebble { "8. The Pebble" } else { "2. Empty Air" })
  tab.type("Angle", "85")
  for stop in 0..tab.count(css("header button, footer button, footer input")) {
    wait(600ms)
    tab.press("r")
    if play != :ready { tab.press("space") }
    tab.focus(css(".place"))
    for _ in 0..stop { tab.press("tab") }

    // This takes back throws, and so it can't spend one.
    if tab.is_focused(role(:button, "Start over")) { continue }
    tab.press("?")
    expect_second_is_free(tab, "Close", key)
    if tab.count(css("dialog")) > 0 { tab.press("escape") }
  }
}

test "a doubled Space is timed from when the first is let go, and another key isn't held back" {
  tab = open_game()
  tab.press("?")
  tab.focus("Close")
  tab.key_down("space")
  wait(1s)
  tab.key_up("space")
  wait(450ms)
  tab.press("space")
  expect tab.count(css("dialog")) == 0 and tally(tab)[2] == "0 throws"
  tab.press_in("Throw", "enter")
  expect tally(tab)[2] == "1 throw"

  for key in ["r", "?", "escape", "space"] { tab.press(key) }
  expect tally(tab)[2] == "1 throw"
}
