// The aim that a courtyard opens with.
import json
import test_tabs { BrowserTab, css, wait }
import ./helpers {
  aim_shown, build_arch, choose, copy_link, drag, leave_verdict_to_build, make_a_wish, open_game,
  open_list, open_workshop, place, point_at, stars_given, start_building, tally, throw, total_stars,
}

with test_tabs

fn aim_on_choosing(tab: BrowserTab, title: Str) -> Text {
  choose(tab, title)
  aim_shown(tab)
}

fn aim_on_trying(tab: BrowserTab) -> Text {
  tab.click("Try it")
  aim_shown(tab)
}

test "a trial opens with the last throw's aim, which clears the prizes hung along its path" {
  set_time_limit(120s)
  tab = open_workshop()
  expect aim_on_trying(tab) == "30° 45%"
  throw(tab, 42, 68)
  tab.click("Back to building")
  expect tab.is_disabled("Undo")
  build_arch(tab)
  expect aim_on_trying(tab) == "42° 68%" and tally(tab)[2] == "0 throws"
  tab.press("space")
  wait(3s)
  expect stars_given(tab) == "3 stars" and tab.is_visible("Copy link")
}

test "a near miss's aim comes back without its prizes, and outlasts a reload" {
  tab = open_game()
  choose(tab, "7. Three Gongs")
  throw(tab, 25, 60)
  wait(5s)
  expect tally(tab) == ["1/2 suns", "1/2 moons", "1 throw"]
  expect aim_on_choosing(tab, "2. Empty Air") == "30° 45%"
  expect aim_on_choosing(tab, "7. Three Gongs") == "25° 60%"
  expect tally(tab) == ["0/2 suns", "0/2 moons", "0 throws"]
  tab.reload()
  expect place(tab) == "1. The Other Ball" and aim_shown(tab) == "30° 45%"
  expect aim_on_choosing(tab, "7. Three Gongs") == "25° 60%"
}

test "a throw that's called back is remembered, and moving the sliders isn't" {
  tab = open_game()
  throw(tab, 60, 40)
  wait(4s)
  expect tally(tab) == ["0/2 suns", "0/1 moons", "1 throw"]
  throw(tab, 20, 30)
  tab.click("Call back")
  tab.type("Angle", "70")
  tab.type("Power", "90")
  tab.click("Start over")
  expect aim_shown(tab) == "70° 90%"
  tab.reload()
  expect aim_shown(tab) == "20° 30%"
}

test "a drag's aim is remembered if it throws, and not if the ball is away or it's called off" {
  tab = open_game()
  drag(tab, (196.0, 132.0), (356.0, 252.0))
  drag(tab, (196.0, 132.0), (500.0, 132.0))
  tab.press("up")
  tab.press("space")
  wait(5s)
  point_at(tab, 400.0, 300.0)
  tab.pointer_down()
  point_at(tab, 200.0, 130.0)
  tab.pointer_up()
  expect tally(tab)[2] == "1 throw"
  expect aim_on_choosing(tab, "1. The Other Ball") == "37° 50%"
}

test "going on opens with the next courtyard's aim, and a winning aim is remembered too" {
  tab = open_game()
  choose(tab, "2. Empty Air")
  throw(tab, 55, 60)
  choose(tab, "1. The Other Ball")
  throw(tab, 42, 68)
  wait(3s)
  expect stars_given(tab) == "3 stars"
  tab.click("Next courtyard")
  expect place(tab) == "2. Empty Air" and aim_shown(tab) == "55° 60%"
  expect aim_on_choosing(tab, "1. The Other Ball") == "42° 68%" and tally(tab)[2] == "0 throws"
  expect total_stars(tab) == "3 of 36 stars"
  tab.reload()
  expect place(tab) == "2. Empty Air" and aim_shown(tab) == "55° 60%"
}

test "my courtyard keeps its aim through changes, and shares it with none of the same name" {
  tab = open_game()
  throw(tab, 60, 40)
  start_building(tab)
  tab.type("Name", "The Other Ball")
  expect aim_on_trying(tab) == "30° 45%"
  throw(tab, 20, 30)
  tab.click("Back to building")
  tab.click("Undo")
  expect tab.value("Name") == ""
  tab.click("Add a gong")
  tab.reload()
  choose(tab, "My courtyard")
  expect aim_on_trying(tab) == "20° 30%"
  expect aim_on_choosing(tab, "1. The Other Ball") == "60° 40%"

  start_building(tab)
  expect aim_on_trying(tab) == "30° 45%"
  throw(tab, 70, 90)
  open_list(tab)
  tab.click(css(".own li:first-child .plain"))
  expect aim_on_trying(tab) == "20° 30%"
}

test "a later throw leaves the link, and neither a link nor a wish has an aim of its own" {
  set_time_limit(120s)
  tab = open_workshop()
  build_arch(tab)
  tab.click("Try it")
  throw(tab, 42, 68)
  wait(3s)
  link = copy_link(tab)
  leave_verdict_to_build(tab)
  tab.click("Try it")
  throw(tab, 20, 30)
  tab.click("Back to building")
  expect copy_link(tab) == link
  before = tab.stored(:local, "aims") else panic("the trial's aim should be saved")

  tab.visit(link)
  expect place(tab) == "My courtyard" and aim_shown(tab) == "30° 45%"
  throw(tab, 60, 40)
  tab.reload()
  expect place(tab) == "My courtyard" and aim_shown(tab) == "30° 45%"
  for _ in 0..2 {
    make_a_wish(tab)
    expect aim_shown(tab) == "30° 45%"
    throw(tab, 60, 40)
  }

  expect tab.stored(:local, "aims") == before
  choose(tab, "My courtyard")
  expect aim_on_trying(tab) == "20° 30%"
}

test "a throw that the hint aimed isn't remembered, so the next round doesn't get it for free" {
  tab = open_game()
  throw(tab, 60, 40)
  for key in ["r", "h"] + each("", "r", "up down").words().list() + ["space"] { tab.press(key) }
  wait(3s)
  expect stars_given(tab) == "2 stars"
  tab.click("Play again")
  expect aim_shown(tab) == "30° 45%"
  expect aim_on_choosing(tab, "1. The Other Ball") == "60° 40%" and tally(tab)[2] == "0 throws"
}

test "a throw of my own is remembered, even with a hint during it" {
  tab = open_game()
  throw(tab, 60, 40)
  tab.press("h")
  expect aim_on_choosing(tab, "1. The Other Ball") == "60° 40%"
}

test "a throw that's one step from the hint's aim isn't remembered" {
  tab = open_game()
  has_thrown = each(true, false)
  if has_thrown {
    throw(tab, 60, 40)
    wait(4s)
  }

  for key in ["h", "up", "space"] { tab.press(key) }
  wait(3s)
  expect tally(tab)[2] == (if has_thrown { "3 throws" } else { "2 throws" })
  expect stars_given(tab) == "2 stars"
  tab.reload()
  expect aim_on_choosing(tab, "1. The Other Ball") == if has_thrown { "60° 40%" } else { "30° 45%" }
}

test "no throw is remembered while a hint outlasts starting over, and one in the next round is" {
  tab = open_game()
  for key in ["h", "r"] { tab.press(key) }
  throw(tab, 20, 30)
  expect aim_on_choosing(tab, "1. The Other Ball") == "30° 45%"
  throw(tab, 20, 30)
  expect aim_on_choosing(tab, "1. The Other Ball") == "20° 30%"
}

test "aims that can't be read are treated as none, and leave the scores alone" {
  tab = open_game()
  tab.store(:local, "scores", `{"fewest_throws": {"The Other Ball": 1}}`)
  tab.store(:local, "aims", `{"listed": {"Empty Air": {"angle": 86, "power": 50}}}`)
  tab.reload()
  expect place(tab) == "2. Empty Air" and aim_shown(tab) == "30° 45%"
  throw(tab, 85, 100)
  tab.reload()
  expect place(tab) == "2. Empty Air" and aim_shown(tab) == "85° 100%"
}

test "deleting a courtyard forgets its aim, and no other's" {
  tab = open_workshop()
  tab.type("Name", "Kept")
  tab.click("Try it")
  throw(tab, 20, 30)
  start_building(tab)
  tab.click("Try it")
  throw(tab, 70, 90)
  open_list(tab)
  tab.click("Delete My courtyard")
  tab.click("Delete")
  left = json.decode<AimBook>(tab.stored(:local, "aims") else panic("an aim should be saved"))
  expect left.own.values() == [Aim { angle: 20, power: 30 }]
  tab.click(css(".own .plain"))
  expect aim_on_trying(tab) == "20° 30%"
}

test "two tabs keep each other's aims, and a throw in one leaves the other's aim and Undo alone" {
  set_time_limit(120s)
  first = open_workshop()
  first.click("Add a gong")
  second = open_game()
  choose(second, "My courtyard")
  second.click("Try it")
  throw(second, 20, 30)
  wait(200ms)
  expect first.is_enabled("Undo") and aim_on_trying(first) == "20° 30%"

  throw(first, 70, 90)
  wait(200ms)
  expect aim_shown(second) == "20° 30%"
  choose(first, "2. Empty Air")
  choose(second, "3. Two Gates")
  throw(first, 55, 60)
  throw(second, 25, 60)
  wait(200ms)
  expect aim_on_choosing(first, "3. Two Gates") == "25° 60%"
  expect aim_on_choosing(second, "2. Empty Air") == "55° 60%"
  choose(second, "My courtyard")
  expect aim_on_trying(second) == "70° 90%"
}
