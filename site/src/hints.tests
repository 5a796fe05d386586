// What becomes of a hint, and of its cost, when the player begins again.
import test_tabs { BrowserTab, css, wait }
import ./helpers {
  aim_shown, choose, color_at, make_a_wish, open_game, open_list, place, shows_ball, stars_given,
  tally, throw,
}
import ./rules/rehearsal { rehearse }
import ./rules/wishing

with test_tabs

// What the page shows of a round.
data Shown { count: Text, aim: Text, has_advice: Bool }

const afresh = Shown { count: "0 throws", aim: "30° 45%", has_advice: false }
const hinted = Shown { count: "1 throw", aim: "42° 68%", has_advice: true }

fn shown(tab: BrowserTab) -> Shown {
  Shown {
    count: tally(tab)[2],
    aim: aim_shown(tab),
    has_advice: tab.has_text(css(".lesson"), "The ribbon shows the way."),
  }
}

// In The Other Ball, the ribbon lowers the sky's red from 240 to 167 here.
fn shows_ribbon(tab: BrowserTab) -> Bool {
  wait(200ms)
  color_at(tab, 742.0, 219.0).r < 200
}

fn press_each(tab: BrowserTab, keys: Str) {
  for key in keys.words() { tab.press(key) }
}

fn stars_listed(tab: BrowserTab) -> Text {
  open_list(tab)
  tab.name_of(css(".courtyards button:first-child .stars"))
}

test "a hint and then starting over earns two stars" {
  tab = open_game()
  press_each(tab, "h r")
  expect shown(tab) == hinted and shows_ribbon(tab)
  tab.press("space")
  wait(3s)
  expect stars_given(tab) == "2 stars"
  expect tab.is_visible(
    "You cleared The Other Ball in 2 throws, counting the hint. It can be done in one."
  )
  tab.reload()
  expect stars_listed(tab) == "2 stars"
}

test "a hint and then starting over earns two stars in Three Gongs" {
  tab = open_game()
  choose(tab, "7. Three Gongs")
  press_each(tab, "h r space")
  wait(5s)
  expect stars_given(tab) == "2 stars"
  expect tab.is_visible(
    "You cleared Three Gongs in 2 throws, counting the hint. It can be done in one."
  )
}

test "a hint's advice says when to drop a pebble, or to wait for a drip" {
  (title, advice) = each(
    ("8. The Pebble", "Drop a pebble under the ball as it passes each gray mark."),
    ("10. The Leaking Roof", "Throw just as a drip lands."),
  )

  tab = open_game()
  choose(tab, title)
  tab.press("h")
  expect tab.texts(css(".lesson")) == ["The ribbon shows the way. {advice}"]
}

test "a hint is counted once, however often it's asked for or the round starts over" {
  tab = open_game()
  for key in ["h", "r", "r", "h", "r"] {
    tab.press(key)
    expect shown(tab) == hinted
  }
}

test "starting over during a throw forgets the throw, and keeps the hint" {
  tab = open_game()
  throw(tab, 30, 45)
  wait(400ms)
  tab.press("h")
  expect tally(tab) == ["0/2 suns", "0/1 moons", "2 throws"] and tab.is_visible("Call back")
  tab.click("Start over")
  expect shown(tab) == hinted and shows_ribbon(tab) and shows_ball(tab, 196.0, 132.0)
}

test "starting over with a hint puts the prizes back, and keeps an aim that has changed since" {
  tab = open_game()
  tab.press("h")
  throw(tab, 55, 55)
  wait(2s)
  expect tally(tab) == ["1/2 suns", "0/1 moons", "2 throws"]
  tab.press("r")
  expect tally(tab)[0] == "0/2 suns" and shown(tab) == Shown { ..hinted, aim: "55° 55%" }
}

type Replay = play_again | before_the_verdict | after_the_verdict

test "beginning again after clearing a courtyard drops the hint and its aim" {
  tab = open_game()
  press_each(tab, "h space")
  wait(1500ms)
  expect tally(tab) == ["2/2 suns", "1/1 moons", "2 throws"] and tab.count(css("dialog")) == 0
  replay = each(Replay.all)
  if replay != :before_the_verdict { wait(1500ms) }
  match replay {
    :play_again => tab.click("Play again")
    :before_the_verdict => tab.press("r")
    :after_the_verdict => press_each(tab, "escape r")
  }

  expect shown(tab) == afresh and not shows_ribbon(tab)

  // The game can't know that these numbers came from the hint.
  throw(tab, 42, 68)
  wait(3s)
  expect stars_given(tab) == "3 stars" and tab.is_visible("You cleared The Other Ball in 1 throw.")
}

test "playing again with no hint keeps the aim, and a later hint counts in spite of the score" {
  tab = open_game()
  throw(tab, 42, 68)
  wait(3s)
  tab.click("Play again")
  expect shown(tab) == Shown { ..afresh, aim: "42° 68%" }
  press_each(tab, "h r space")
  wait(3s)
  expect stars_given(tab) == "2 stars"
  tab.press("escape")
  expect stars_listed(tab) == "3 stars"
}

type Departure = choosing | reloading | going_on

test "choosing the same courtyard, reloading and going on each leave the hint behind" {
  tab = open_game()
  tab.press("h")
  match each(Departure.all) {
    :choosing => choose(tab, "1. The Other Ball")
    :reloading => tab.reload()
    :going_on => {
      tab.press("space")
      wait(3s)
      tab.click("Next courtyard")
    }
  }

  expect shown(tab) == afresh and not shows_ribbon(tab)
  tab.press("r")
  expect shown(tab) == afresh
}

test "a wish keeps its hint on starting over, and the next wish has none" {
  tab = open_game()
  make_a_wish(tab)
  wait(200ms)
  title = place(tab)
  wish = wishing.wish(title[5..].to_int() else panic("a wish has a number"))

  // This is on the ribbon, between the first two prizes.
  path = rehearse(wish, wish.solution).path
  point = path[path.size / 3]
  bare = color_at(tab, point.x, point.y)

  press_each(tab, "h r")
  wait(200ms)
  aim = "{wish.solution.throw.aim.angle}° {wish.solution.throw.aim.power}%"
  expect place(tab) == title and shown(tab) == Shown { ..hinted, aim }
  ribbon = color_at(tab, point.x, point.y)
  expect ribbon.r < bare.r - 30

  make_a_wish(tab)
  wait(200ms)
  expect place(tab) != title and shown(tab) == afresh
  expect color_at(tab, point.x, point.y).r > ribbon.r + 30
}
