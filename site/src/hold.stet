// What the pointer, or the keyboard's cursor, has done since it took hold of the magnet.
import ./physics/plane { Vector, distance }

// In millimeters. A hold that gets this far from where it began is a drag.
const least_drag = 40.0

// Rounding mustn't leave five of the keyboard's 8 mm steps short of a drag.
const rounding = 1e-9

pub type Hold { start: Vector, pub readonly has_dragged: Bool = false }

pub fn Hold.new(start: Vector) -> Hold { Hold { start } }

pub fn Hold.move_to(edit self, place: Vector) {
  if distance(@start, place) >= least_drag - rounding { @has_dragged = true }
}

test "five steps of 8 mm are a drag, wherever they begin, and four aren't" (tenths: u16) {
  var place = Vector { x: F64(tenths % 5200) / 10.0, y: 0.0 }
  var hold = Hold(place)
  for step in 1..=5 {
    place.x += 8.0
    hold.move_to(place)
    expect hold.has_dragged == (step == 5)
  }
}
