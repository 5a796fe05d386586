import test_tabs { BrowserTab, wait }
import ./helpers {
  add_piece, notice, numbers, open_workshop, pieces_listed, set_number, shows_moon, shows_sun,
}

with test_tabs

test "a number that would break a limit is put back with the reason, and adds no step" {
  tab = open_workshop()
  tab.click("Add a pillar")
  set_number(tab, "Across", 280)
  tab.click("Across minus 10")
  expect numbers(tab)[0] == "280" and notice(tab) == "No part of a stone can be left of 260."
  set_number(tab, "Across", 1180)
  expect notice(tab) == "Add pieces, and drag them into place."
  set_number(tab, "Across", 1190)
  expect numbers(tab)[0] == "1180"
  expect notice(tab) == "A stone has to be wholly inside its own world."
  set_number(tab, "Top", 165)
  expect numbers(tab)[2] == "160" and notice(tab) == "Places and sizes go in tens."
  tab.click("Undo")
  expect numbers(tab) == ["280", "0", "160"]

  tab.click("Add a gong")
  set_number(tab, "Height", 50)
  tab.press_in("Height", "down")
  expect numbers(tab) == ["700", "50", "50"]
  expect notice(tab) == "A stone has to be wholly inside its own world."
  tab.click("Undo")
  expect numbers(tab) == ["700", "120", "50"]
}

test "prizes of one world keep 50 apart, which can stop a flip" {
  tab = open_workshop()
  crowded = "A prize has to be at least 50 from any other in its world."
  add_piece(tab, "sun", [500, 200])
  add_piece(tab, "sun", [530, 240])
  set_number(tab, "Height", 230)
  expect numbers(tab) == ["530", "240"] and notice(tab) == crowded
  add_piece(tab, "moon", [500, 200])
  tab.click("Flip")
  expect pieces_listed(tab) == ["1. Sun", "2. Sun", "3. Moon"] and notice(tab) == crowded
  tab.click("Undo")
  expect numbers(tab) == ["700", "200"]
}

test "a flip makes a sun a moon, and Undo brings back a piece that was removed" {
  tab = open_workshop()
  tab.click("Add a sun")
  add_piece(tab, "ramp", [300, 60, 900, 90])
  tab.click("Flip")
  expect numbers(tab) == ["300", "60", "900", "90"]
  tab.type("Selected piece", "1. Sun")
  tab.click("Flip")
  wait(200ms)
  expect pieces_listed(tab) == ["1. Moon", "2. Reflected ramp"]
  expect shows_moon(tab, 700.0, -220.0) and not shows_sun(tab, 700.0, 220.0)

  tab.click("Remove")
  expect pieces_listed(tab) == ["1. Reflected ramp"]
    and numbers(tab) == []
    and tab.is_disabled("Flip")
  tab.click("Undo")
  expect pieces_listed(tab) == ["1. Moon", "2. Reflected ramp"] and numbers(tab) == ["700", "220"]
}

test "a prize shows in front of a stone that was placed after it" {
  tab = open_workshop()
  tab.click("Add a sun")
  add_piece(tab, "pillar", [700, 0, 380])
  wait(200ms)
  expect shows_sun(tab, 700.0, 220.0)
}
