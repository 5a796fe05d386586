// Helpers for page tests, which speak of the picture in its own units.
import test_tabs { BrowserTab, TestColor, css, open_tab, wait }
import ./rules/link { Clearable, courtyard_in }

// The screen's pixels from the canvas's corner to a place in the picture, whose y is the height
// above the waterline.
pub fn pixels_to(tab: BrowserTab, x: F64, y: F64) -> (F64, F64) {
  scale = tab.bounding_box(css("canvas")).width / 1200.0
  (x * scale, (380.0 - y) * scale)
}

pub fn color_at(tab: BrowserTab, x: F64, y: F64) -> TestColor {
  (across, down) = pixels_to(tab, x, y)
  tab.color_at(css("canvas"), across, down)
}

fn is_near(seen: TestColor, color: (Int, Int, Int)) -> Bool {
  (seen.r - color.0).abs() + (seen.g - color.1).abs() + (seen.b - color.2).abs() < 24
}

pub fn is_ball_red(seen: TestColor) -> Bool { is_near(seen, (227, 52, 47)) }
pub fn is_sun_gold(seen: TestColor) -> Bool { is_near(seen, (255, 194, 31)) }
pub fn is_moon_white(seen: TestColor) -> Bool { is_near(seen, (244, 248, 255)) }

// The plain body of a reflected stone, or its lit face.
fn is_marble_face(seen: TestColor) -> Bool {
  is_near(seen, (159, 227, 220)) or is_near(seen, (226, 255, 248))
}

// Any part of a reflected stone is this pale where it's solid, and none is where it's blurred.
pub fn is_marble(seen: TestColor) -> Bool { seen.r + seen.g + seen.b > 470 }

// The ball's red, the cream of its seams, or a blend of the two.
pub fn is_ball_or_seam(seen: TestColor) -> Bool {
  cream = (seen.g - 52).clamp(0, 191)
  is_near(seen, (227 + 28 * cream / 191, 52 + cream, 47 + 167 * cream / 191))
}

pub fn shows_ball(tab: BrowserTab, x: F64, y: F64) -> Bool { is_ball_red(color_at(tab, x, y)) }
pub fn shows_sun(tab: BrowserTab, x: F64, y: F64) -> Bool { is_sun_gold(color_at(tab, x, y)) }
pub fn shows_marble(tab: BrowserTab, x: F64, y: F64) -> Bool { is_marble(color_at(tab, x, y)) }

pub fn shows_marble_face(tab: BrowserTab, x: F64, y: F64) -> Bool {
  is_marble_face(color_at(tab, x, y))
}

// This looks at the thick of the crescent.
pub fn shows_moon(tab: BrowserTab, x: F64, y: F64) -> Bool {
  is_moon_white(color_at(tab, x - 13.0, y + 5.0))
}

pub fn point_at(tab: BrowserTab, x: F64, y: F64) {
  (across, down) = pixels_to(tab, x, y)
  tab.point_at(css("canvas"), across, down)
}

pub fn tally(tab: BrowserTab) -> List<Text> { tab.texts(css(".tally li")) }
pub fn readings(tab: BrowserTab) -> List<Text> { tab.texts(css(".reading")) }
pub fn aim_shown(tab: BrowserTab) -> Text { readings(tab).join(" ") }

pub fn throw(tab: BrowserTab, angle: Int, power: Int) {
  tab.type("Angle", "{angle}")
  tab.type("Power", "{power}")
  tab.click("Throw")
}

// Opens the page with few frames a second, which makes a long throw quick to test.
pub fn open_game(address: Str = "/", browser: Str = "tab") -> BrowserTab {
  tab = open_tab(address, browser: browser)
  tab.set_frame_rate(12)
  wait(200ms)
  tab
}

pub fn place(tab: BrowserTab) -> Text { tab.texts(css(".place")).join("") }

pub fn open_list(tab: BrowserTab) { tab.click(css(".place")) }

pub fn choose(tab: BrowserTab, title: Str) {
  open_list(tab)
  tab.click(css(".courtyards button", text: title))
}

pub fn make_a_wish(tab: BrowserTab) {
  open_list(tab)
  tab.click("Make a wish")
}

// Opens a new courtyard in the workshop.
pub fn start_building(tab: BrowserTab) {
  open_list(tab)
  tab.click("Build a courtyard")
}

pub fn tap_at(tab: BrowserTab, x: F64, y: F64) {
  point_at(tab, x, y)
  tab.pointer_down()
  tab.pointer_up()
}

// The stars in the verdict that's open, as in "2 stars".
pub fn stars_given(tab: BrowserTab) -> Text { tab.name_of(css(".verdict .stars")) }

pub fn leave_verdict_to_build(tab: BrowserTab) {
  tab.click(css("dialog button", text: "Back to building"))
}

// Opens the list, and gives its count of stars.
pub fn total_stars(tab: BrowserTab) -> Text {
  open_list(tab)
  tab.texts(css(".total")).join("")
}

pub fn open_workshop() -> BrowserTab {
  tab = open_game()
  start_building(tab)
  tab
}

// The names of the player's own courtyards, in the list that's open.
pub fn own_courtyards(tab: BrowserTab) -> List<Text> { tab.texts(css(".own li")) }

pub fn notice(tab: BrowserTab) -> Text { tab.texts(css(".notice")).join("") }

pub fn pieces_listed(tab: BrowserTab) -> List<Text> { tab.texts(css("option"))[1..] }

// The selected piece's numbers.
pub fn numbers(tab: BrowserTab) -> List<Text> {
  labels = tab.texts(css(".measure > span"))
  labels.map(label => tab.value(label))
}

pub fn set_number(tab: BrowserTab, label: Str, number: Int) {
  tab.type(label, "{number}")
  tab.press("enter")
}

// Adds a piece of this kind, and types in its numbers from the last to the first.
pub fn add_piece(tab: BrowserTab, kind: Str, wanted: [Int]) {
  tab.click("Add a {kind}")
  for i, label in reverse tab.texts(css(".measure > span")) { set_number(tab, label, wanted[i]) }
  expect numbers(tab) == wanted.map(number => "{number}")
}

// Drags the mouse from one place in the picture to another, by way of the place between them.
pub fn drag(tab: BrowserTab, from: (F64, F64), to: (F64, F64)) {
  point_at(tab, from.0, from.1)
  tab.pointer_down()
  point_at(tab, (from.0 + to.0) / 2.0, (from.1 + to.1) / 2.0)
  point_at(tab, to.0, to.1)
  tab.pointer_up()
}

// Suns at (400, 260) and (800, 160), and a moon at (600, 270), which is left selected.
pub fn build_arch(tab: BrowserTab) {
  add_piece(tab, "sun", [400, 260])
  add_piece(tab, "sun", [800, 160])
  add_piece(tab, "moon", [600, 270])
}

// A link from its path on, which is what a tab is given to visit.
pub fn address_in(link: Str) -> Text {
  (site, some(fragment)) = link.cut('#') else panic("a link has a fragment")
  expect site.starts_with("http") and site.ends_with("/")
  "/#{fragment}"
}

pub fn copied_address(tab: BrowserTab) -> Text {
  address_in(tab.copied() else panic("nothing was copied"))
}

pub fn copy_link(tab: BrowserTab) -> Text {
  tab.click("Copy link")
  copied_address(tab)
}

pub fn courtyard_at(address: Str) -> Clearable? { courtyard_in(try address.strip_prefix("/#")) }
