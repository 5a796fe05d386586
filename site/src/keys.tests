import test_tabs { css }
import ./helpers {
  choose, numbers, open_game, open_workshop, pieces_listed, point_at, readings, tally,
}

with test_tabs

test "the arrows aim, Space throws, Escape calls back, and R starts over with the same aim" {
  tab = open_game()
  for key in ["up", "up", "up", "down", "left", "left", "left", "right"] { tab.press(key) }
  expect readings(tab) == ["32°", "43%"]
  tab.press("space")
  expect tally(tab)[2] == "1 throw" and tab.is_visible("Call back")
  tab.press("escape")
  expect tab.is_visible("Throw")
  tab.press("r")
  expect tally(tab)[2] == "0 throws" and readings(tab) == ["32°", "43%"]
}

test "Space throws, and doesn't also press the button that was last clicked" {
  tab = open_game()
  tab.click("Start over")
  tab.press("space")
  expect tally(tab)[2] == "1 throw"
}

test "holding Space throws once, and only another press drops the pebble" {
  tab = open_game()
  choose(tab, "8. The Pebble")
  tab.key_down("space")
  tab.key_repeat("space")
  tab.key_up("space")
  expect tally(tab)[2..] == ["1 throw", "1 pebble"]
  tab.press("space")
  expect tally(tab)[2..] == ["1 throw", "0 pebbles"]
}

test "a slider with the focus moves by one step for an arrow" {
  tab = open_game()
  tab.press_in("Angle", "right")
  expect readings(tab) == ["31°", "45%"]
}

test "Escape during a drag calls it off" {
  tab = open_game()
  point_at(tab, 500.0, 300.0)
  tab.pointer_down()
  tab.press("escape")
  tab.pointer_up()
  expect tally(tab)[2] == "0 throws" and readings(tab) == ["30°", "45%"]
}

test "a hint that's asked for during a drag aims the winning throw" {
  tab = open_game()
  point_at(tab, 500.0, 300.0)
  tab.pointer_down()
  tab.press("h")
  tab.pointer_up()
  expect readings(tab) == ["42°", "68%"] and tally(tab)[2] == "1 throw"
}

test "an arrow during a drag moves the aim that's shown" {
  tab = open_game()
  point_at(tab, 356.0, 252.0)
  tab.pointer_down()
  tab.press("up")
  expect readings(tab) == ["38°", "50%"]
}

test "the game's keys do nothing while the help is open" {
  tab = open_game()
  tab.press("?")
  expect tab.has_text(css("dialog"), "Aim higher")
  tab.press("up")
  tab.press("escape")
  expect tab.count(css("dialog")) == 0 and readings(tab) == ["30°", "45%"]
}

test "in the workshop, keys select, move, flip and remove a piece, and undo that" {
  tab = open_workshop()
  for button in ["Add a sun", "Add a gong"] { tab.press_in(button, "space") }
  for key in ["n", "up", "up", "left"] { tab.press(key) }
  expect numbers(tab) == ["690", "240"]

  // A moon that goes up the screen comes nearer to the waterline.
  for key in ["f", "up", "up", "down", "right"] { tab.press(key) }
  expect numbers(tab) == ["700", "230"]
  for key in ["delete", "n"] { tab.press(key) }
  expect numbers(tab) == ["700", "120", "50"]
  for key in ["ctrl+z", "ctrl+z", "?"] { tab.press(key) }
  expect numbers(tab) == ["690", "230"]
  expect tab.has_text(css("dialog"), "Flip it") and not tab.has_text(css("dialog"), "Aim higher")
}

test "typing a name is only typing" {
  tab = open_workshop()
  tab.click("Add a sun")
  tab.type("Name", "chrome harbor? fnt")
  for key in ["left", "delete"] { tab.press(key) }
  expect tab.value("Name") == "chrome harbor? fn" and tab.count(css("dialog")) == 0
  expect tab.is_visible("Turn sound off") and pieces_listed(tab) == ["1. Sun"]
  expect numbers(tab) == ["700", "220"]
}

test "Escape calls off the drag of a piece" {
  tab = open_workshop()
  tab.click("Add a sun")
  point_at(tab, 700.0, 220.0)
  tab.pointer_down()
  point_at(tab, 500.0, 220.0)
  tab.press("escape")
  tab.pointer_up()
  expect numbers(tab) == ["700", "220"]
}
