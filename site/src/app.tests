import test_tabs { css, open_tab, wait }

with test_tabs

test "it's day in the courtyard, and night in the pool" {
  tab = open_tab("/")
  wait(100ms)
  size = tab.bounding_box(css("canvas"))
  expect tab.color_at(css("canvas"), size.width / 2.0, size.height * 0.4).r > 150
  expect tab.color_at(css("canvas"), size.width / 2.0, size.height * 0.6).r < 100
}
