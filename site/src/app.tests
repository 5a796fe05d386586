import test_tabs { BrowserTab, css, open_blank_tab, wait }
import ./helpers { choose, open_game, shows_ball }

with test_tabs

test "the picture and the controls fit each kind of screen, and don't overlap" {
  tab = open_blank_tab()
  tab.add_touch_screen()
  tab.visit("/")
  tab.set_frame_rate(12)
  choose(tab, "12. The Bottom of the Well")
  expect_play_to_fit(tab)
}

test "so do a trial's, whose name is as wide as can be" {
  tab = open_blank_tab()
  tab.add_touch_screen()
  tab.visit("/")
  tab.set_frame_rate(12)
  tab.click(css(".place"))
  tab.click("Build a courtyard")
  tab.paste("Name", "W".repeat(30))
  tab.click("2 pebbles")
  tab.click("Try it")
  expect_play_to_fit(tab)
}

fn expect_play_to_fit(tab: BrowserTab) {
  for (across, down) in [
    (360, 640), (800, 360), (820, 600), (768, 1024), (1024, 700), (1920, 1080),
  ] {
    tab.resize(across, down)
    wait(200ms)
    expect not tab.overflows_horizontally(css("html, .tally, .tools"))
      and shows_ball(tab, 196.0, -132.0)

    boxes =
      tab.bounding_boxes(css("canvas, .place, .tally, .tools, .lesson, .sliders, .main-button"))
    for i, box in boxes {
      expect box.y >= 0.0 and box.y + box.height <= F64(down)
      expect not boxes[..i].any(other => other.overlaps(box))
    }
  }
}

test "no run of clicks and keys breaks the page" {
  set_time_limit(120s)
  open_game().run_random_steps(60)
}
