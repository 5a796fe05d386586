// What becomes of a courtyard that's deleted in one tab while another has it open.
import json
import test_tabs { BrowserTab, css, wait }
import ./helpers {
  build_arch, choose, open_game, open_list, open_workshop, own_courtyards, place, start_building,
  tally, throw,
}
import ./rules/draft { Draft }
import ./rules/samples { arch }

with test_tabs

const news = "That courtyard was deleted in another tab."
const arch_file = "courtyards/arch"

fn save_arch(tab: BrowserTab) {
  tab.store_file(arch_file, json.encode(Draft { started: Clock.now(), design: arch.design }))
  wait(200ms)
}

// The first tab is building the arch, and the second is asking whether to delete it.
fn open_two_tabs() -> (BrowserTab, BrowserTab) {
  first = open_game()
  save_arch(first)
  choose(first, "My courtyard")
  second = open_game()
  second.set_frame_rate(1)
  open_list(second)
  second.click("Delete My courtyard")
  (first, second)
}

// It's neither saved nor listed, even after a reload, and nor is its aim.
fn expect_gone(tabs: [BrowserTab]) {
  for tab in tabs {
    tab.reload()
    tab.set_frame_rate(1)
    open_list(tab)
    expect own_courtyards(tab) == [] and tab.stored_file(arch_file) is none
    expect not (tab.stored(:local, "aims") else "").contains("arch")
  }
}

test "a tab that's building or trying a deleted courtyard leaves it, and says why" {
  set_time_limit(120s)
  (first, second) = open_two_tabs()
  if each(false, true) {
    first.click("Try it")
    throw(first, 42, 68)
    wait(400ms)
  }

  second.click("Delete")
  wait(3s)
  expect place(first) == "1. The Other Ball" and tally(first)[2] == "0 throws"
  expect first.is_visible(news) and not second.is_visible(news)
  expect first.count(css("dialog")) == 0 and own_courtyards(second) == []
  expect_gone([first, second])
}

test "a list that's open stays open when another tab deletes what's behind it, and after OK" {
  set_time_limit(120s)
  first = open_workshop()
  first.type("Name", "Kept")
  start_building(first)
  build_arch(first)
  open_list(first)

  second = open_game()
  second.set_frame_rate(1)
  open_list(second)
  for button in ["Delete My courtyard", "Delete"] { second.click(button) }
  wait(200ms)
  expect place(first) == "1. The Other Ball" and first.is_visible(news)
  expect first.is_visible("Your courtyards") and own_courtyards(first) == ["Kept"]
  first.click("OK")
  expect not first.is_visible(news) and own_courtyards(first) == ["Kept"]
}

test "a tab that has gone on from a deleted courtyard carries on, and says nothing" {
  set_time_limit(120s)
  (first, second) = open_two_tabs()
  choose(first, "2. Empty Air")
  throw(first, 85, 60)
  second.click("Delete")
  wait(400ms)
  expect place(first) == "2. Empty Air" and tally(first)[2] == "1 throw"
  expect first.is_visible("Call back") and not first.is_visible(news)
  expect_gone([first, second])
}

// The sun at (800, 160) wins this trial after 1.33 seconds, and a frame lasts a twelfth of one.
test "a courtyard stays deleted, however near to that moment another tab wins it" {
  set_time_limit(120s)
  (first, second) = open_two_tabs()
  first.click("Try it")
  throw(first, 42, 68)
  wait(each(1250ms, 1330ms, 1420ms, 3s))
  second.click("Delete")
  wait(2s)
  expect first.is_visible(news) and first.count(css("dialog")) == 0
  expect_gone([first, second])
}

// Whatever a tab does to a courtyard, this is all that can come of it. It hasn't heard of the
// deletion yet, or it's running an older game.
test "a save that arrives after the deletion doesn't bring a courtyard or its aim back" {
  set_time_limit(120s)
  (first, second) = open_two_tabs()
  second.click("Delete")
  if each(false, true) { second.reload() }
  save_arch(first)
  first.store(:local, "aims", `{"listed": {}, "own": {"arch": {"angle": 42, "power": 68}}}`)
  wait(200ms)
  open_list(first)
  expect own_courtyards(first) == []
  expect_gone([first, second])
}

test "the news of a deletion waits in a hidden tab, and goes when another courtyard is chosen" {
  set_time_limit(120s)
  (first, second) = open_two_tabs()
  first.store(:local, "scores", `{"fewest_throws": {"The Other Ball": 1}}`)
  first.hide()
  second.click("Delete")
  second.close()
  wait(1m)
  first.show()
  wait(200ms)
  first.screenshot("deleted")
  expect place(first) == "2. Empty Air" and first.is_visible(news)
  choose(first, "3. Two Gates")
  expect not first.is_visible(news)
}

test "the news of a deletion outlasts starting over, and not choosing the same courtyard afresh" {
  set_time_limit(120s)
  (first, second) = open_two_tabs()
  second.click("Delete")
  wait(200ms)
  first.click("Start over")
  expect place(first) == "1. The Other Ball" and first.is_visible(news)
  choose(first, "1. The Other Ball")
  expect not first.is_visible(news)
}

test "a courtyard whose record has gone is left, but not one that can't be read or saved" {
  tab = open_game()
  save_arch(tab)
  choose(tab, "My courtyard")
  tab.store_file(arch_file, "from a newer game")
  wait(200ms)
  expect place(tab) == "Workshop"
  tab.store_file(arch_file, none)
  wait(200ms)
  expect place(tab) == "1. The Other Ball" and tab.is_visible(news)

  tab.set_storage_full(true)
  start_building(tab)
  tab.store(:local, "deleted", `{"ids": ["another"]}`)
  wait(200ms)
  expect place(tab) == "Workshop" and not tab.is_visible(news)
}
