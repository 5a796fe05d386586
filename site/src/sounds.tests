import test_tabs
import ./helpers { open_game }

with test_tabs

test "turning the sound off lasts until it's turned on again" {
  tab = open_game()
  tab.click("Turn sound off")
  tab.reload()
  expect tab.is_visible("Turn sound on")
  tab.press("m")
  expect tab.is_visible("Turn sound off")
}
