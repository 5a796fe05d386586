import json
import test_tabs { BrowserTab, css, wait }
import ./helpers {
  add_piece, address_in, build_arch, choose, copy_link, courtyard_at, drag, leave_verdict_to_build,
  numbers, open_game, open_list, open_workshop, own_courtyards, pieces_listed, place, readings,
  set_number, shows_moon, shows_sun, stars_given, tally, tap_at, throw, total_stars,
}
import ./rules/draft { Draft }
import ./rules/samples

with test_tabs

fn win_in_one(tab: BrowserTab) {
  tab.click("Try it")
  throw(tab, 42, 68)
  wait(3s)
}

test "a one-throw win earns a link for another browser, and no stars are saved in either" {
  set_time_limit(120s)
  maker = open_workshop()
  build_arch(maker)
  maker.type("Name", "The Other Ball")
  expect not maker.is_visible("Copy link")
  win_in_one(maker)
  expect stars_given(maker) == "3 stars"
  link = copy_link(maker)
  leave_verdict_to_build(maker)
  expect total_stars(maker) == "0 of 36 stars" and own_courtyards(maker) == ["The Other Ball"]
  maker.close()

  friend = open_game(address: link, browser: "friend")
  expect tally(friend) == ["0/2 suns", "0/1 moons", "0 throws"]
  expect readings(friend) == ["30°", "45%"] and shows_moon(friend, 600.0, -270.0)
  expect shows_sun(friend, 400.0, 260.0) and shows_sun(friend, 800.0, 160.0)
  for key in ["h", "r", "space"] { friend.press(key) }
  wait(3s)
  expect stars_given(friend) == "2 stars" and not friend.is_visible("Copy link")
  expect friend.is_visible(
    "You cleared The Other Ball in 2 throws, counting the hint. It can be done in one."
  )
  friend.press("escape")
  expect total_stars(friend) == "0 of 36 stars" and own_courtyards(friend) == []
}

test "the link is offered just while the courtyard is as it was won, and outlasts it" {
  set_time_limit(120s)
  tab = open_workshop()
  build_arch(tab)
  win_in_one(tab)
  first_link = copy_link(tab)
  leave_verdict_to_build(tab)

  drag(tab, (600.0, -270.0), (640.0, -270.0))
  expect numbers(tab) == ["640", "270"] and not tab.is_visible("Copy link")
  tab.click("Undo")
  expect numbers(tab) == ["600", "270"] and tab.is_visible("Copy link")
  tab.click("1 pebble")
  expect not tab.is_visible("Copy link")
  tab.click("0 pebbles")
  expect tab.is_visible("Copy link")

  name = "Rhë & <b>Co</b> #1?"
  tab.type("Name", name)
  tab.reload()
  choose(tab, name)
  tab.visit(copy_link(tab))
  expect place(tab) == name

  open_list(tab)
  tab.click("Delete {name}")
  tab.click("Delete")
  tab.visit(first_link)
  expect place(tab) == "My courtyard"
  tab.reload()
  expect place(tab) == "My courtyard"
  choose(tab, "3. Two Gates")
  tab.reload()
  expect place(tab) == "1. The Other Ball"
}

test "a later win in two throws, or of someone's link, leaves my courtyard and its link alone" {
  set_time_limit(120s)
  tab = open_workshop()
  add_piece(tab, "sun", [400, 260])
  win_in_one(tab)
  link = copy_link(tab)
  tab.click("Play again")
  throw(tab, -60, 10)
  wait(2s)
  throw(tab, 44, 68)
  wait(2s)
  expect tab.has_text(css(".verdict"), "Clear it in one") and not tab.is_visible("Copy link")

  tab.visit("/#{samples.arch.fragment()}")
  throw(tab, 42, 68)
  wait(3s)
  expect tab.is_visible("You cleared My courtyard in 1 throw.") and not tab.is_visible("Copy link")
  tab.reload()
  expect total_stars(tab) == "0 of 36 stars" and own_courtyards(tab) == ["My courtyard"]
  tab.click(css(".own .plain"))
  expect copy_link(tab) == link
}

fn throw_and_tap(tab: BrowserTab) {
  tab.click("Try it")
  throw(tab, 40, 76)
  wait(600ms)
  tap_at(tab, 700.0, -100.0)
  wait(3s)
}

test "a link holds when and where the pebble was dropped, and a flipped pillar loses it" {
  set_time_limit(120s)
  tab = open_workshop()
  add_piece(tab, "sun", [430, 270])
  add_piece(tab, "sun", [930, 200])
  add_piece(tab, "moon", [740, 290])
  add_piece(tab, "pillar", [620, 0, 380])
  tab.click("Flip")
  tab.click("1 pebble")
  throw_and_tap(tab)

  // Seven frames of 13 ticks, give or take one, have passed at the slow tempo.
  courtyard = courtyard_at(copy_link(tab)) else panic("the link should open")
  [tap] = courtyard.solution.throw.taps else panic("there was one pebble")
  expect (courtyard.solution.throw.aim.angle, courtyard.solution.throw.aim.power) == (40, 76)
  expect tap.x?.is_near(700.0, 1.0) == true and 78 <= tap.tick <= 104

  leave_verdict_to_build(tab)
  tab.click("Flip")
  expect not tab.is_visible("Copy link")
  throw_and_tap(tab)
  expect tally(tab)[..3] == ["1/2 suns", "0/1 moons", "1 throw"]
}

test "a link holds two pebbles from a throw's first tick in order, and its hint gives places" {
  set_time_limit(120s)
  tab = open_workshop()
  build_arch(tab)
  tab.click("2 pebbles")
  tab.click("Try it")
  throw(tab, 42, 68)
  tab.press("space")
  tap_at(tab, 1000.0, -100.0)
  wait(3s)

  link = copy_link(tab)
  courtyard = courtyard_at(link) else panic("the link should open")
  [first, second] = courtyard.solution.throw.taps else panic("there were two pebbles")
  expect first.tick == 0 and first.x?.is_near(196.0, 1.0) == true
  expect second.tick == 0 and second.x?.is_near(1000.0, 1.0) == true

  tab.visit(link)
  tab.press("h")
  expect tab.texts(css(".lesson")) == [
    "The ribbon shows the way. A gray mark on it is the moment to drop a pebble, and its ring on the water is the place to tap.",
  ]
}

test "a saved win that squeezed through a slit keeps its pieces, and has no link until it's won" {
  set_time_limit(120s)
  tab = open_game()
  saved = Draft { started: Clock.now(), design: samples.slit.design, win: samples.slit }
  tab.store_file("courtyards/slit", json.encode(saved))
  tab.reload()
  choose(tab, "My courtyard")
  expect pieces_listed(tab) == ["1. Real ramp", "2. Real pillar", "3. Sun"]
  expect not tab.is_visible("Copy link")

  tab.click("Try it")
  throw(tab, 55, 94)
  wait(4s)
  expect tally(tab) == ["0/1 suns", "0/0 moons", "1 throw"]
  tab.click("Back to building")
  expect not tab.is_visible("Copy link")

  tab.type("Selected piece", "3. Sun")
  set_number(tab, "Across", 400)
  win_in_one(tab)
  expect courtyard_at(copy_link(tab)) is not none
}

data StubbornCopier {}

StubbornCopier is Copier {
  fn write(self, text: Str) -> Copier.write { :refused }
}

test "a link that the browser won't copy is shown" with Copier = StubbornCopier {} {
  tab = open_workshop()
  add_piece(tab, "sun", [400, 260])
  win_in_one(tab)
  for is_in_dialog in [true, false] {
    if not is_in_dialog { leave_verdict_to_build(tab) }
    expect tab.count(css(".shown-link")) == 0
    tab.click("Copy link")
    expect courtyard_at(address_in(tab.value(css(".shown-link input")))) is not none
    expect tab.is_focused(css(".shown-link input")) and not tab.is_visible("Link copied.")
  }
}
