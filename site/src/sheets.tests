import test_tabs { BrowserTab, css, wait }
import ./helpers {
  choose, make_a_wish, open_game, open_list, place, readings, stars_given, tally, throw,
  total_stars,
}

with test_tabs

fn clear_first_courtyard(tab: BrowserTab, misses: Int) {
  for _ in 0..misses {
    throw(tab, -60, 10)
    wait(2s)
  }

  throw(tab, 42, 68)
  wait(3s)
}

test "clearing a courtyard in one throw earns three stars, and leads to the next" {
  tab = open_game()
  clear_first_courtyard(tab, 0)
  expect tab.is_visible("You cleared The Other Ball in 1 throw.")
  expect stars_given(tab) == "3 stars" and tab.count(css(".earned")) == 3
  tab.click("Next courtyard")
  expect place(tab) == "2. Empty Air" and tally(tab) == ["0/2 suns", "0/2 moons", "0 throws"]
}

test "the verdict's praise and its stars go by the number of throws" {
  (misses, words, stars) = each(
    (0, "The lion is astonished", "3 stars"),
    (2, "The lion purrs", "2 stars"),
    (3, "The lion is content", "1 star"),
  )

  tab = open_game()
  for _ in 0..misses {
    throw(tab, 60, 40)
    wait(4s)
  }

  throw(tab, 42, 68)
  wait(3s)
  expect tab.texts(css(".verdict h2")) == [words] and stars_given(tab) == stars
}

test "with all twelve cleared in one throw, the game opens at the first, and lists 36 stars" {
  tab = open_game()
  entries = courtyards.all.map(courtyard => `"` + courtyard.name + `": 1`)
  tab.store(:local, "scores", `{"fewest_throws": {` + entries.join(", ") + `}}`)
  tab.reload()
  expect place(tab) == "1. The Other Ball" and total_stars(tab) == "36 of 36 stars"
}

test "the best score outlasts a worse one and a reload, which opens the first courtyard not cleared" {
  tab = open_game()
  clear_first_courtyard(tab, 1)
  expect tab.is_visible("You cleared The Other Ball in 2 throws. It can be done in one.")
  tab.click("Play again")
  clear_first_courtyard(tab, 3)
  expect stars_given(tab) == "1 star"

  tab.reload()
  expect place(tab) == "2. Empty Air"
  expect total_stars(tab) == "2 of 36 stars"
  expect tab.count(css(".courtyards button:first-child .earned")) == 2
}

test "starting over in the moment after a win keeps the score, and shows no verdict" {
  tab = open_game()
  throw(tab, 42, 68)
  wait(1500ms)
  tab.click("Start over")
  wait(3s)
  expect tab.count(css("dialog")) == 0 and tally(tab) == ["0/2 suns", "0/1 moons", "0 throws"]
  expect total_stars(tab) == "3 of 36 stars"
}

test "there's still a way on after the verdict is dismissed" {
  tab = open_game()
  clear_first_courtyard(tab, 0)
  tab.press("escape")
  tab.click("Go on")
  expect place(tab) == "2. Empty Air"
}

test "a double click on the way to the next courtyard doesn't throw there" {
  tab = open_game()
  clear_first_courtyard(tab, 0)
  button = each("Next courtyard", "Go on")
  if button == "Go on" { tab.press("escape") }
  tab.double_click(button)
  expect place(tab) == "2. Empty Air" and tally(tab)[2] == "0 throws"
}

test "choosing a courtyard in the middle of a throw ends that throw" {
  tab = open_game()
  throw(tab, 42, 68)
  choose(tab, "3. Two Gates")
  wait(3s)
  expect place(tab) == "3. Two Gates" and tally(tab) == ["0/2 suns", "0/2 moons", "0 throws"]
}

test "scores that can't be read are treated as none" {
  tab = open_game()
  tab.store(:local, "scores", `{"fewest_throws": {"The Other Ball": 0}}`)
  tab.reload()
  expect place(tab) == "1. The Other Ball"
}

test "a wish can be cleared and played again, and leaves no score" {
  tab = open_game()
  make_a_wish(tab)
  title = place(tab)
  tab.press("h")
  tab.click("Throw")
  wait(5s)
  expect tab.is_visible(
    "You cleared {title} in 2 throws, counting the hint. It can be done in one."
  )
  tab.click("Play again")
  expect place(tab) == title and tally(tab) == ["0/2 suns", "0/2 moons", "0 throws"]
  expect readings(tab) == ["30°", "45%"]
  expect tab.stored(:local, "scores") is none
}

test "a courtyard's plan puts what's in the reflection below the waterline" {
  tab = open_game()
  open_list(tab)
  plan = ".courtyards button:nth-child(2)"
  expect tab.attribute(css("{plan} polygon"), "points") == "700,0 740,0 740,-340 700,-340"
  expect tab.attribute(css("{plan} circle[cx='420'][fill='#e2670f']"), "cy") == "275"
  expect tab.attribute(css("{plan} circle[cx='640']"), "cy") == "-304"
}
