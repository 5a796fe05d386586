// Knows the rest of a double click, tap or key whose first half closed a dialog or left a
// courtyard. It falls on whatever was uncovered or has the focus, where it mustn't spend a throw or
// a pebble.
//
// Stet drops such a click if it's on a different control. But the canvas goes by presses and not by
// clicks, and the main button stays the same control.
import ./rules/vector { Vector, at }

const longest_gap_ms = 500.0

// A finger doesn't land twice on the same pixel.
const widest_gap = 30.0

data Press { point: Vector, time_stamp: F64 }

var first_half: Press? = none

pub fn note_first_half(event: PointerEvent) {
  @first_half = Press { point: point_of(event), time_stamp: event.time_stamp }
}

pub fn is_second_half(event: PointerEvent) -> Bool {
  @first_half is some(first)
    and event.time_stamp - first.time_stamp <= longest_gap_ms
    and first.point.distance_to(point_of(event)) <= widest_gap
}

pub data Stroke { key: Text, time_stamp: F64 }

pub fn Stroke.new(event: KeyEvent) -> Stroke {
  Stroke { key: event.key, time_stamp: event.time_stamp }
}

pub fn Stroke.is_doubled_by(self, event: KeyEvent) -> Bool {
  event.key == @key and event.time_stamp - @time_stamp <= longest_gap_ms
}

var first_key: Stroke? = none

// Enter presses a button as it goes down and Space as it comes up, so this has to hear both.
pub fn note_first_key(event: KeyEvent) { @first_key = Stroke(event) }

pub fn is_second_key(event: KeyEvent) -> Bool {
  event.key is " " | "Enter" and @first_key is some(first) and first.is_doubled_by(event)
}

fn point_of(event: PointerEvent) -> Vector { at(event.client_x, event.client_y) }
