// Knows the rest of a double click or tap whose first half closed a dialog or left a courtyard. It
// falls on whatever was uncovered, where it mustn't spend a throw or a pebble.
//
// Stet drops such a click if it's on a different control. But the canvas goes by presses and not by
// clicks, and the main button stays the same control.
import ./rules/vector { Vector, at }

const longest_gap_ms = 500.0

// A finger doesn't land twice on the same pixel.
const widest_gap = 30.0

data Press { point: Vector, time_stamp: F64 }

var first_half: Press? = none

pub fn note_first_half(event: PointerEvent) {
  @first_half = Press { point: point_of(event), time_stamp: event.time_stamp }
}

pub fn is_second_half(event: PointerEvent) -> Bool {
  @first_half is some(first)
    and event.time_stamp - first.time_stamp <= longest_gap_ms
    and first.point.distance_to(point_of(event)) <= widest_gap
}

fn point_of(event: PointerEvent) -> Vector { at(event.client_x, event.client_y) }
