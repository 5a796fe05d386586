import test_tabs { css, wait }
import ./helpers {
  choose, open_game, pixels_to, point_at, readings, stars_given, tally, tap_at, total_stars,
}

with test_tabs

const untouched: List<Text> = ["0/2 suns", "0/1 moons", "0 throws"]

test "a drag shows its aim, and letting go throws" {
  tab = open_game()
  point_at(tab, 196.0, 132.0)
  tab.pointer_down()
  point_at(tab, 356.0, 252.0)
  expect readings(tab) == ["37°", "50%"] and tally(tab) == untouched
  tab.pointer_up()
  expect tally(tab)[2] == "1 throw" and tab.is_visible("Call back")
  wait(5s)
  expect readings(tab) == ["37°", "50%"] and tab.is_visible("Throw")
}

test "a drag that goes back to the ball is called off, and leaves the aim as it was" {
  tab = open_game()
  point_at(tab, 356.0, 252.0)
  tab.pointer_down()
  point_at(tab, 200.0, 130.0)
  tab.pointer_up()
  expect tally(tab) == untouched and readings(tab) == ["30°", "45%"]
}

test "a right click on the picture throws nothing" {
  tab = open_game()
  tab.right_click(css("canvas"))
  expect tally(tab) == untouched and readings(tab) == ["30°", "45%"]
}

test "going to another tab calls off the drag of an aim" {
  tab = open_game()
  point_at(tab, 356.0, 252.0)
  tab.pointer_down()
  expect readings(tab) == ["37°", "50%"]
  tab.hide()
  tab.show()
  tab.pointer_up()
  expect tally(tab) == untouched and readings(tab) == ["30°", "45%"]
}

test "a second finger neither aims nor throws, and an interrupted touch throws nothing" {
  tab = open_game()
  (x, y) = pixels_to(tab, 356.0, 252.0)
  tab.finger_down(css("canvas"), x, y)
  tab.finger_down(css("canvas"), x + 300.0, y, finger: 2)
  tab.finger_move(css("canvas"), x + 300.0, y + 50.0, finger: 2)
  tab.finger_up(finger: 2)
  expect readings(tab) == ["37°", "50%"] and tally(tab) == untouched
  tab.cancel_touch()
  expect readings(tab) == ["30°", "45%"] and tally(tab) == untouched
}

test "a click while the ball is away doesn't throw or change the aim" {
  tab = open_game()
  tab.click("Throw")
  tab.click(css("canvas"))
  wait(5s)
  expect tally(tab)[2] == "1 throw" and readings(tab) == ["30°", "45%"]
}

test "a prize is counted for its own world, and only once" {
  tab = open_game()
  for throws in ["1 throw", "2 throws"] {
    helpers.throw(tab, 55, 55)
    wait(4s)
    expect tally(tab) == ["1/2 suns", "0/1 moons", throws]
  }
}

test "a ball that's called back collects nothing, and is soon ready again" {
  tab = open_game()
  helpers.throw(tab, 42, 68)
  tab.click("Call back")
  wait(1s)
  tab.click("Throw")
  expect tally(tab) == ["0/2 suns", "0/1 moons", "2 throws"]
}

test "a reflected wall turns the ball back, unless a pebble has blurred it" {
  tab = open_game()
  choose(tab, "8. The Pebble")
  helpers.throw(tab, 40, 76)
  wait(6s)
  expect tally(tab) == ["1/2 suns", "0/2 moons", "1 throw", "1 pebble"]

  tab.click("Throw")
  tap_at(tab, 620.0, -200.0)
  expect tally(tab)[3] == "0 pebbles"
  wait(2s)
  expect tally(tab) == ["2/2 suns", "2/2 moons", "2 throws", "0 pebbles"]
}

test "a hint costs one throw however often it's asked for, and aims a throw that wins" {
  tab = open_game()
  choose(tab, "2. Empty Air")
  tab.press("h")
  tab.press("up")
  tab.click("Hint, which costs a throw")
  expect tally(tab)[2] == "1 throw" and readings(tab) == ["42°", "74%"]
  tab.click("Throw")
  wait(4s)
  expect stars_given(tab) == "2 stars"
  tab.press("escape")
  tab.press("h")
  expect tally(tab)[2] == "2 throws"
}

test "the last courtyard can be cleared by following its hint, and leads to a wish" {
  tab = open_game()
  choose(tab, "12. The Bottom of the Well")
  tab.press("h")
  tab.click("Throw")

  // The pebbles are due at ticks 55 and 510, and until then there are 156 ticks in a second.
  wait(350ms)
  tab.click("Drop pebble")
  wait(2900ms)
  tab.click("Drop pebble")
  wait(3s)
  tab.click("Make a wish")
  expect helpers.place(tab).starts_with("Wish ")
  expect total_stars(tab) == "2 of 36 stars"
}

test "a double click on Throw doesn't call the ball straight back" {
  tab = open_game()
  tab.double_click("Throw")
  expect tally(tab)[2] == "1 throw" and tab.is_visible("Call back")
}

test "a double click on Throw drops a pebble, where there's one to drop" {
  tab = open_game()
  choose(tab, "8. The Pebble")
  wait(600ms)
  tab.double_click("Throw")
  expect tally(tab)[2..] == ["1 throw", "0 pebbles"] and tab.is_visible("Call back")
}

test "a throw waits while the help is open" {
  tab = open_game()
  helpers.throw(tab, 42, 68)
  tab.press("?")
  wait(5s)
  tab.press("escape")
  expect tally(tab) == ["0/2 suns", "0/1 moons", "1 throw"]
  wait(2s)
  expect tally(tab) == ["2/2 suns", "1/1 moons", "1 throw"]
}
