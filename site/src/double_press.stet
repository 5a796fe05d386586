// Keeps the second half of a double click, tap or key from costing the player anything. If the
// first half closes a dialog or leaves a courtyard, the second falls on whatever was uncovered or
// has the focus.
//
// A button that has a Stake has to be a GuardedButton, and a dialog that covers the game has to be
// a GuardedDialog. The canvas and Space aren't buttons, so they ask `is_second_press` and
// `is_second_key` for themselves.
import widgets/dialog { Dialog }
import ./rules/vector { Vector, at }

// What pressing a button does.
pub type Stake =
  // Nothing that a doubled press could make worse.
  | nothing
  // It leaves a courtyard or the workshop, so it may be a first half.
  | leaves
  // It spends a hint or a pebble.
  | spends
  // It spends a throw, and then turns into a button that calls back.
  | throws
  | calls_back

// `ignores_space` is for a button that keeps the focus during play, where Space is the game's key.
pub view GuardedButton(
  stake: Stake,
  on.press,
  children: view(),
  ignores_space: Bool = false,
  ...button,
) {
  <button
    on.click={if admit_click(stake, event) { on.press() }}
    on.keydown={if event.key == "Enter" or not ignores_space { guard_key(stake, event) }}
    on.keyup={if stake == :leaves and not ignores_space { note_key(event) }}
    ...
  >
    children()
  </button>
}

// Any press in a dialog may close it, so the buttons inside need no guard of their own.
pub view GuardedDialog(on.close, children: view(), ...dialog) {
  <Dialog
    on.close={on.close()}
    on.pointerdown={note_press(event)}
    on.keydown={note_key(event)}
    on.keyup={note_key(event)}
    ...
  >
    children()
  </Dialog>
}

// Stet drops a second click that falls on a different control. So a click needs guarding only on
// the main button, which stays the same control from Go on to Throw, and from Throw to Call back.
fn admit_click(stake: Stake, event: PointerEvent) -> Bool {
  match stake {
    :nothing | :spends => true
    :leaves => {
      note_press(event)
      true
    }
    :throws => not is_second_press(event)
    :calls_back => event.click_count < 2
  }
}

// A key whose default is prevented doesn't press the button.
fn guard_key(stake: Stake, event: KeyEvent) {
  match stake {
    :nothing => {}
    :leaves => note_key(event)
    :spends => if is_second_key(event) { event.prevent_default() }
    :throws => if is_second_key(event) {
      event.prevent_default()
    } else {
      @throwing_key = Stroke(event)
    }
    :calls_back => if is_second_key(event) or doubles(@throwing_key, event) {
      event.prevent_default()
    }
  }
}

const longest_gap_ms = 500.0

// A finger doesn't land twice on the same pixel.
const widest_gap = 30.0

data Press { point: Vector, time_stamp: F64 }
data Stroke { key: Text, time_stamp: F64 }

fn Stroke.new(event: KeyEvent) -> Stroke { Stroke { key: event.key, time_stamp: event.time_stamp } }

// The latest press and key that may have left a screen, and the latest key that pressed Throw.
var leaving_press: Press? = none
var leaving_key: Stroke? = none
var throwing_key: Stroke? = none

fn note_press(event: PointerEvent) {
  @leaving_press = Press { point: point_of(event), time_stamp: event.time_stamp }
}

// Enter presses a button as it goes down and Space as it comes up, so this has to hear both.
fn note_key(event: KeyEvent) { @leaving_key = Stroke(event) }

pub fn is_second_press(event: PointerEvent) -> Bool {
  @leaving_press is some(first)
    and event.time_stamp - first.time_stamp <= longest_gap_ms
    and first.point.distance_to(point_of(event)) <= widest_gap
}

pub fn is_second_key(event: KeyEvent) -> Bool {
  event.key is " " | "Enter" and doubles(@leaving_key, event)
}

fn doubles(earlier: Stroke?, event: KeyEvent) -> Bool {
  earlier is some(first)
    and event.key == first.key
    and event.time_stamp - first.time_stamp <= longest_gap_ms
}

fn point_of(event: PointerEvent) -> Vector { at(event.client_x, event.client_y) }
