import test_tabs { css, wait }
import ./helpers {
  drag, notice, numbers, open_workshop, pieces_listed, pixels_to, point_at, shows_moon, tap_at,
}

with test_tabs

test "a drag shows its piece and its numbers as it goes, in tens, and is one step" {
  tab = open_workshop()
  tab.click("Add a moon")
  point_at(tab, 705.0, -215.0)
  tab.pointer_down()
  point_at(tab, 652.0, -243.0)
  wait(200ms)
  expect numbers(tab) == ["650", "250"] and shows_moon(tab, 650.0, -250.0)
  point_at(tab, 603.0, -267.0)
  tab.pointer_up()
  expect numbers(tab) == ["600", "270"]
  tab.click("Undo")
  expect numbers(tab) == ["700", "220"]
}

test "a click selects a piece or nothing, and is no step" {
  tab = open_workshop()
  tab.click("Add a gong")
  tap_at(tab, 700.0, -120.0)
  expect numbers(tab) == []
  tap_at(tab, 700.0, 120.0)
  expect numbers(tab) == ["700", "120", "50"]
  tab.click("Undo")
  expect numbers(tab) == [] and tab.is_disabled("Undo")
}

test "handles resize a piece, in the reflection too" {
  tab = open_workshop()
  tab.click("Add a pillar")
  tab.click("Flip")
  drag(tab, (700.0, -160.0), (720.0, -380.0))
  expect numbers(tab) == ["700", "0", "380"]
  tab.click("Add a ramp")
  drag(tab, (800.0, 100.0), (900.0, 150.0))
  expect numbers(tab) == ["600", "100", "900", "150"]
}

test "a drag that ends where a limit is broken says why, and changes nothing" {
  tab = open_workshop()
  tab.click("Add a pillar")
  drag(tab, (700.0, 80.0), (270.0, 80.0))
  expect numbers(tab) == ["700", "0", "160"]
  expect notice(tab) == "No part of a stone can be left of 260."

  // This one strays below the water, and slides along it.
  drag(tab, (700.0, 80.0), (280.0, 60.0))
  expect numbers(tab) == ["280", "0", "160"]
  expect notice(tab) == "Add pieces, and drag them into place."
  for _ in 0..2 { tab.click("Undo") }
  expect tab.is_disabled("Undo")
}

test "a second finger drags nothing, and neither does a slip or an interrupted touch" {
  tab = open_workshop()
  tab.resize(390, 800)
  tab.click("Add a sun")
  (x, y) = pixels_to(tab, 700.0, 220.0)
  tab.finger_down(css("canvas"), x, y)
  tab.finger_move(css("canvas"), x + 3.0, y)
  tab.finger_up()
  expect numbers(tab) == ["700", "220"]

  tab.finger_down(css("canvas"), x, y)
  tab.finger_move(css("canvas"), pixels_to(tab, 400.0, 220.0).0, y)
  tab.finger_down(css("canvas"), x + 100.0, y, finger: 2)
  tab.finger_move(css("canvas"), x + 100.0, y + 30.0, finger: 2)
  tab.finger_up(finger: 2)
  expect numbers(tab) == ["400", "220"]
  tab.cancel_touch()
  expect numbers(tab) == ["700", "220"]
}

test "going to another tab calls off the drag of a piece, which is then no step" {
  tab = open_workshop()
  tab.click("Add a sun")
  point_at(tab, 700.0, 220.0)
  tab.pointer_down()
  point_at(tab, 500.0, 220.0)
  expect numbers(tab) == ["500", "220"]
  tab.hide()
  tab.show()
  tab.pointer_up()
  expect numbers(tab) == ["700", "220"]
  tab.click("Undo")
  expect pieces_listed(tab) == [] and tab.is_disabled("Undo")
}

test "removing a piece in the middle of its drag ends the drag" {
  tab = open_workshop()
  for button in ["Add a moon", "Add a sun"] { tab.click(button) }
  point_at(tab, 700.0, -220.0)
  tab.pointer_down()
  point_at(tab, 600.0, -220.0)
  tab.press_in("Remove", "enter")
  point_at(tab, 500.0, -220.0)
  tab.pointer_up()
  tab.type("Selected piece", "1. Sun")
  expect numbers(tab) == ["700", "220"]
}

test "a click on a piece keeps a number that was typed, and takes the keys back from its field" {
  tab = open_workshop()
  for button in ["Add a moon", "Add a sun"] { tab.click(button) }
  tab.type("Across", "500")
  tap_at(tab, 700.0, -220.0)
  tab.press("left")
  expect numbers(tab) == ["690", "220"]
  tab.press("n")
  expect numbers(tab) == ["500", "220"]
}
