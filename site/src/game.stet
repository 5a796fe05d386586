// The state of play, and all that the player can do to it.
import ./rules/aim { Aim }
import ./rules/ball { ticks_a_second }
import ./rules/courtyards
import ./rules/round { Round }
import ./rules/vector { Vector }

// Time runs at this rate while there's a pebble to drop, so that a person can pick the moment.
const pebble_tempo = 0.65

// A drag that's under way. Its aim is none while the pointer is on the ball.
data Grip { pointer: Int, aim: Aim? }

pub var round = Round(courtyards.all[0])

// Where the ball has been at each tick of the latest throw.
pub var trail: List<Vector> = []

var aim = Aim {}
var grip: Grip? = none

// A drag shows its own aim, which is kept only if it ends in a throw.
pub live shown_aim = @grip?.aim else @aim
pub live is_calling_off = @grip is some(grip) and grip.aim is none
pub live can_drop_pebble = @round.is_flying() and @round.pebbles > 0

pub fn set_aim(aim: Aim) { @aim = aim }

pub fn throw() {
  chosen = @shown_aim
  @grip = none
  if not @round.throw(chosen) { return }
  @aim = chosen
  @trail = []
}

pub fn drop_pebble(x: F64) { _ = @round.drop_pebble(x) }

pub fn call_back() { @round.call_back() }

pub fn press(pointer: Int, point: Vector) {
  if @can_drop_pebble {
    drop_pebble(point.x)
  } else if @grip is none {
    @grip = Grip { pointer, aim: Aim.toward(point) }
  }
}

pub fn drag(pointer: Int, point: Vector) {
  if @grip?.pointer == pointer { @grip = Grip { pointer, aim: Aim.toward(point) } }
}

pub fn release(pointer: Int) {
  if @grip?.pointer != pointer { return }
  if @is_calling_off { let_go() } else { throw() }
}

// Ends a drag without a throw.
pub fn let_go() { @grip = none }

// A button that's let go in another window is never reported.
task let_go_on_leaving {
  loop {
    await Window.wait_for(["blur"])
    let_go()
  }
}

task keep_time {
  var last_frame = await Window.next_frame(), ticks_due = 0.0
  loop {
    now = await Window.next_frame()

    // A hidden tab gets no frames, so a long gap counts as a short one.
    seconds = min(now - last_frame, 100.0) / 1000.0
    last_frame = now
    ticks_due += seconds * F64(ticks_a_second) * (if @can_drop_pebble { pebble_tempo } else { 1.0 })
    while ticks_due >= 1.0 {
      tick()
      ticks_due -= 1.0
    }
  }
}

fn tick() {
  _ = @round.tick()
  if @round.is_flying() { @trail.push(@round.ball().position) }
}
