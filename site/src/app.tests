import test_tabs { BrowserTab, css, open_blank_tab, wait }
import ./helpers {
  choose, copied_address, courtyard_at, numbers, open_game, open_workshop, pixels_to, shows_ball,
  start_building, tally, throw,
}
import ./rules/samples { arch }

with test_tabs

const screens = [(360, 640), (800, 360), (820, 600), (768, 1024), (1024, 700), (1920, 1080)]

fn open_touch_screen() -> BrowserTab {
  tab = open_blank_tab()
  tab.add_touch_screen()
  tab.visit("/")
  tab.set_frame_rate(12)
  tab
}

test "the picture and the controls fit each kind of screen, and don't overlap" {
  tab = open_touch_screen()
  choose(tab, "12. The Bottom of the Well")
  expect_play_to_fit(tab)
}

test "a trial's picture and controls fit each kind of screen, with a name as wide as can be" {
  tab = open_touch_screen()
  start_building(tab)
  tab.paste("Name", "W".repeat(30))
  tab.click("2 pebbles")
  tab.click("Try it")
  expect_play_to_fit(tab)
}

fn expect_play_to_fit(tab: BrowserTab) {
  for (across, down) in screens {
    tab.resize(across, down)
    wait(200ms)
    expect not tab.overflows_horizontally(css("html, .tally, .tools"))
      and shows_ball(tab, 196.0, -132.0)

    boxes =
      tab.bounding_boxes(css("canvas, .place, .tally, .tools, .lesson, .sliders, .main-button"))
    for i, box in boxes {
      expect box.y >= 0.0 and box.y + box.height <= F64(down)
      expect not boxes[..i].any(other => other.overlaps(box))
    }
  }
}

test "no run of clicks and keys breaks the page" {
  set_time_limit(120s)
  open_game().run_random_steps(60)
}

test "no run of clicks and keys that starts in the workshop breaks the page" {
  set_time_limit(120s)
  tab = open_workshop()
  for button in ["Add a ramp", "Add a sun"] { tab.click(button) }
  tab.run_random_steps(60)
}

fn expect_nothing_runs_off(tab: BrowserTab) {
  expect not tab.overflows_horizontally(css("html, dialog, .bench, .bench button, .bench input"))
}

test "the workshop fits each kind of screen" {
  tab = open_touch_screen()
  start_building(tab)
  tab.click("Add a ramp")
  for (across, down) in screens {
    tab.resize(across, down)
    wait(200ms)
    expect_nothing_runs_off(tab)
    boxes = tab.bounding_boxes(css("canvas, .place, .tools, .bench"))
    for i, box in boxes {
      expect box.y >= 0.0 and box.y + box.height <= F64(down)
      expect not boxes[..i].any(other => other.overlaps(box))
    }
  }
}

fn expect_link_to_arch(tab: BrowserTab) {
  expect courtyard_at(copied_address(tab))?.prizes == arch.design.courtyard().prizes
}

// Presses Tab until this control has the focus.
fn tab_to(tab: BrowserTab, target: Str, key: Str = "tab") {
  for _ in 0..30 {
    if tab.is_focused(target) { return }
    tab.press(key)
  }

  panic("the keyboard can't reach {target}")
}

fn press_times(tab: BrowserTab, key: Str, times: Int) {
  for _ in 0..times { tab.press(key) }
}

test "the arch can be built, cleared and its link copied by the keyboard alone" {
  set_time_limit(120s)
  tab = open_game()
  tab.press("c")
  tab_to(tab, "Build a courtyard")
  tab.press("enter")
  for (kind, moves) in [
    ("sun", [("left", 30), ("up", 4)]),
    ("sun", [("right", 10), ("down", 6)]),
    ("moon", [("left", 10), ("down", 5)]),
  ] {
    tab_to(tab, "Add a {kind}")
    tab.press("enter")
    for (key, times) in moves { press_times(tab, key, times) }
  }

  tab_to(tab, "Name")
  for letter in "chrome harbor".chars {
    tab.press(if letter == ' ' { "space" } else { "{letter}" })
  }

  expect tab.value("Name") == "chrome harbor" and tab.count(css("dialog")) == 0
  expect tab.is_visible("Turn sound off") and numbers(tab) == ["600", "270"]

  tab_to(tab, "Try it")
  tab.press("enter")
  press_times(tab, "up", 12)
  press_times(tab, "right", 23)
  tab.press("space")
  wait(3s)
  tab_to(tab, "Copy link", key: "shift+tab")
  tab.press("enter")
  expect_link_to_arch(tab)
}

fn slide(tab: BrowserTab, from: (F64, F64), to: (F64, F64)) {
  (start, end) = (pixels_to(tab, from.0, from.1), pixels_to(tab, to.0, to.1))
  tab.finger_down(css("canvas"), start.0, start.1)
  tab.finger_move(css("canvas"), end.0, end.1)
  tab.finger_up()
}

test "the arch can be built, cleared and its link copied by touch alone, on a phone" {
  set_time_limit(120s)
  tab = open_touch_screen()
  tab.resize(390, 800)
  tab.tap(css(".place"))
  expect_nothing_runs_off(tab)
  tab.tap("Build a courtyard")
  wait(600ms)
  for (kind, from, to) in [
    ("sun", 220.0, (400.0, 260.0)), ("sun", 220.0, (800.0, 160.0)),
    ("moon", -220.0, (600.0, -260.0)),
  ] {
    tab.tap("Add a {kind}")
    slide(tab, (700.0, from), to)
  }

  tab.tap("Height plus 10")
  tab.tap("Try it")
  wait(600ms)
  expect_nothing_runs_off(tab)

  // This is the place to point at for 42° and 68%.
  slide(tab, (196.0, 132.0), (398.1, 314.0))
  wait(3s)
  expect_nothing_runs_off(tab)
  tab.tap("Copy link")
  expect_link_to_arch(tab)
  tab.tap(css("dialog button", text: "Back to building"))
  expect tab.is_visible("Copy link")
  expect_nothing_runs_off(tab)
}

// A test can read only the canvas's colors, so the button's are left to these pictures.
test "a change that can't be saved brings up a notice to dismiss, and play goes on" {
  tab = open_workshop()
  tab.click("Add a pillar")
  tab.type("Across", "")
  tab.press("enter")
  expect not tab.is_visible("Dismiss")

  tab.click("Try it")
  tab.set_storage_full(true)
  throw(tab, 20, 30)
  expect tab.has_text(css("#notices"), "couldn't be saved") and tally(tab)[2] == "1 throw"
  tab.screenshot("notice")
  tab.press("c")
  tab.screenshot("notice-over-a-dialog")
  tab.click("Dismiss")
  expect not tab.is_visible("Dismiss")
}
