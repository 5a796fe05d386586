import test_tabs { BrowserTab, css, wait }
import ./helpers {
  choose, color_at, notice, open_game, open_list, open_workshop, own_courtyards, place, shows_moon,
  shows_sun, start_building,
}

with test_tabs

fn pebbles(tab: BrowserTab) -> Text { tab.texts(css(".pebbles [aria-pressed='true']")).join("") }

test "what's built shows in the picture, and is there to reopen after a reload" {
  tab = open_workshop()
  for button in ["Add a sun", "Add a moon", "Add a gong", "2 pebbles"] { tab.click(button) }
  tab.type("Name", "Rhë & <b>Co</b> #1?")
  tab.reload()
  expect place(tab) == "1. The Other Ball"
  choose(tab, "Rhë & <b>Co</b> #1?")
  wait(200ms)
  expect place(tab) == "Workshop" and pebbles(tab) == "2" and tab.is_disabled("Undo")
  expect shows_sun(tab, 700.0, 220.0) and shows_moon(tab, 700.0, -220.0)
  expect color_at(tab, 700.0, 120.0).r == 248
}

test "Undo takes back one change at a time, and a spell of typing is one" {
  tab = open_workshop()
  tab.click("1 pebble")
  tab.click("1 pebble")
  tab.type("Name", "First")
  tab.focus("Undo")
  tab.type("Name", "Second")
  tab.click("2 pebbles")
  for expected in [("Second", "1"), ("First", "1"), ("", "1"), ("", "0")] {
    tab.click("Undo")
    expect (tab.value("Name"), pebbles(tab)) == expected
  }

  expect tab.is_disabled("Undo")
}

test "a thirteenth stone, a ninth prize and a 31st character are refused, and add no step" {
  tab = open_workshop()
  for (button, most, why) in [
    ("Add a ramp", 12, "twelve stones"), ("Add a sun", 8, "eight prizes"),
  ] {
    for _ in 0..=most { tab.click(button) }
    expect notice(tab) == "A courtyard can have at most {why}."
  }

  tab.paste("Name", "a".repeat(31))
  expect notice(tab) == "A name can have at most 30 characters." and tab.value("Name") == ""
  for _ in 0..20 { tab.click("Undo") }
  expect tab.is_disabled("Undo")
}

test "a courtyard is deleted only after asking, and leaves the others" {
  tab = open_workshop()
  tab.type("Name", "Older")
  start_building(tab)
  expect tab.value("Name") == "" and tab.is_disabled("Undo")
  open_list(tab)
  tab.click("Delete My courtyard")
  tab.click("Cancel")
  expect own_courtyards(tab) == ["Older", "My courtyard"]

  tab.click("Delete My courtyard")
  tab.click("Delete")
  expect own_courtyards(tab) == ["Older"] and place(tab) == "1. The Other Ball"
  tab.reload()
  open_list(tab)
  expect own_courtyards(tab) == ["Older"]
}

test "two tabs that build at once keep each other's work" {
  first = open_workshop()
  first.click("1 pebble")
  second = open_game()
  choose(second, "My courtyard")
  second.type("Name", "Shared")
  wait(200ms)
  expect first.value("Name") == "Shared" and first.is_disabled("Undo")

  first.click("2 pebbles")
  start_building(second)
  second.click("Add a sun")
  first.click("Undo")
  wait(200ms)
  expect second.is_enabled("Undo")
  open_list(second)
  expect own_courtyards(second) == ["Shared", "My courtyard"] and pebbles(first) == "1"
}
