import test_tabs { BrowserTab, css, wait }
import ./helpers {
  choose, color_at, open_game, place, readings, shows_moon, shows_sun, stars_given, tally, tap_at,
  throw, total_stars,
}
import ./rules/link { Challenge }
import ./rules/samples { arch, broken_links, wall }

with test_tabs

const refusal = "This link doesn't hold a courtyard that can be cleared."

fn open_link(challenge: Challenge) -> BrowserTab { open_game(address: "/#{challenge.fragment()}") }

test "a link opens afresh, has its maker's throw for a hint, saves nothing and leads to a wish" {
  tab = open_link(Challenge { ..arch, design: arch.design.changed(:rename("The Other Ball")) })
  expect place(tab) == "The Other Ball" and not tab.is_visible(refusal)
  expect tally(tab) == ["0/2 suns", "0/1 moons", "0 throws"] and readings(tab) == ["30°", "45%"]
  expect shows_sun(tab, 400.0, 260.0) and shows_sun(tab, 800.0, 160.0)
  expect shows_moon(tab, 600.0, -270.0)

  for key in ["h", "r", "space"] { tab.press(key) }
  wait(3s)
  expect stars_given(tab) == "2 stars"
  expect tab.is_visible(
    "You cleared The Other Ball in 2 throws, counting the hint. It can be done in one."
  )

  tab.click("Make a wish")
  expect place(tab).starts_with("Wish ") and tab.address() == "/"
  expect total_stars(tab) == "0 of 36 stars" and tab.stored_keys(:local) == []
}

test "a reload stays at a link, until another courtyard is chosen" {
  tab = open_link(arch)
  tab.press("h")
  tab.reload()
  expect place(tab) == "My courtyard" and tally(tab)[2] == "0 throws"
  choose(tab, "3. Two Gates")
  expect place(tab) == "3. Two Gates"
  tab.reload()
  expect place(tab) == "1. The Other Ball"
}

test "a link that's pasted over the open game opens, and Back leaves it" {
  tab = open_game()
  throw(tab, 42, 68)
  tab.visit("/#{wall.fragment()}")
  expect place(tab) == "The Wall" and tally(tab)[2] == "0 throws"
  expect readings(tab) == ["30°", "45%"]
  tab.back()
  expect place(tab) == "1. The Other Ball"
}

test "a bad link opens the game as usual, and says so until another courtyard is chosen" {
  tab = open_game(address: "/#{broken_links()[each(0..5)]}")
  expect place(tab) == "1. The Other Ball" and tab.is_visible(refusal)
  choose(tab, "3. Two Gates")
  expect not tab.is_visible(refusal) and tab.address() == "/"
}

test "a bad link that follows a good one opens the first courtyard that isn't cleared" {
  tab = open_link(arch)
  tab.store(:local, "scores", `{"fewest_throws": {"The Other Ball": 1}}`)
  tab.visit("/#{broken_links()[1]}")
  expect place(tab) == "2. Empty Air" and tab.is_visible(refusal)
}

fn is_pebble_gray(tab: BrowserTab, x: F64, y: F64) -> Bool {
  seen = color_at(tab, x, y)
  (seen.r, seen.g, seen.b) == (107, 114, 128)
}

test "a link's hint marks a pebble's moment and its place, and following it clears the courtyard" {
  tab = open_link(wall)
  expect not is_pebble_gray(tab, 700.0, 13.0)
  tab.press("h")
  wait(200ms)
  expect readings(tab) == ["40°", "76%"]
  expect tab.has_text(css(".lesson"), "the moment") and tab.has_text(css(".lesson"), "the place")

  // After 100 ticks, the ball is at (414, 266). This looks beside the dots that show the aim.
  expect is_pebble_gray(tab, 417.0, -261.0) and is_pebble_gray(tab, 700.0, 13.0)
  expect not is_pebble_gray(tab, 414.0, 13.0)

  tab.press("space")
  wait(600ms)
  tap_at(tab, 700.0, 0.0)
  wait(3s)
  expect stars_given(tab) == "2 stars"
}

test "a hint whose throw needs no pebble doesn't ask for one" {
  tab = open_link(Challenge { ..arch, design: arch.design.changed(:choose_pebbles(2)) })
  tab.press("h")
  expect tab.has_text(css(".lesson"), "The ribbon") and not tab.has_text(css(".lesson"), "pebble")
}
