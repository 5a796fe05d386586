// Plays a round on the page and its twin in the test, a frame at a time, so that a test knows what
// each frame should show.
import test_tabs { BrowserTab, TestColor, css, open_tab, wait }
import ./helpers
import ./rules/aim { Aim }
import ./rules/courtyards
import ./rules/flight { Event }
import ./rules/place { Place }
import ./rules/round { Round }
import ./rules/vector { Vector }
import ./rules/world { World }

const frames_a_second = 10
const frame_time = 100ms
const ticks_a_frame = 24.0
const pebble_tempo = 0.65

pub type Twin {
  pub readonly tab: BrowserTab,
  pub readonly round: Round,
  // What has happened so far, and at which tick.
  pub readonly history: List<(Int, Event)> = [],
  // Where the ball has been at each tick of the latest throw.
  pub readonly trail: List<Vector> = [],
  ticks_due: F64 = 0.0,
  // The screen's pixels in a unit of the picture.
  scale: F64,
}

// Opens the courtyard that has this number in the list, which starts at 1.
pub fn Twin.new(number: Int) -> Twin {
  tab = open_tab("/")
  tab.set_frame_rate(frames_a_second)
  wait(2 * frame_time)
  round = Round(courtyards.all[number - 1])
  helpers.choose(tab, Place.listed(number - 1).title(round.courtyard.name))

  var twin = Twin { tab, round, scale: tab.bounding_box(css("canvas")).width / 1200.0 }

  // It takes a frame for the canvas to show the new courtyard.
  twin.next_frame()
  twin
}

pub fn Twin.throw(edit self, aim: Aim) {
  helpers.throw(@tab, aim.angle, aim.power)
  expect @round.throw(aim)
  @trail = []
}

pub fn Twin.drop_pebble_under_ball(edit self) {
  @tab.click("Drop pebble")
  expect @round.drop_pebble(@round.ball().position.x)
}

pub fn Twin.drop_pebble(edit self, x: F64) {
  helpers.tap_at(@tab, x, 100.0)
  expect @round.drop_pebble(x)
}

pub fn Twin.next_frame(edit self) {
  wait(frame_time)
  is_slowed = @round.is_flying() and @round.pebbles_left > 0
  @ticks_due += ticks_a_frame * (if is_slowed { pebble_tempo } else { 1.0 })
  while @ticks_due >= 1.0 {
    for event in @round.tick() { @history.push((@round.ticks, event)) }
    if @round.is_flying() { @trail.push(@round.ball().position) }
    @ticks_due -= 1.0
  }
}

// `point` is the right way up, as the rules have it. This doesn't use the game's own mirror.
pub fn Twin.color_at(self, world: World, point: Vector) -> TestColor {
  down = if world == :courtyard { 380.0 - point.y } else { 380.0 + point.y }
  @tab.color_at(css("canvas"), point.x * @scale, down * @scale)
}
