// What the pointer, or the keyboard's cursor, has done since it took hold of the magnet.
import math { tau }
import ./physics/plane { Vector, distance, nearest_approach }
import ./pieces { wheel_center }

// In millimeters. A hold that gets this far from where it began is a drag.
const least_drag = 40.0

// A move that comes this near the wheel's center goes over its hub, and not round it. Otherwise a
// pointer could circle the hub just by trembling there.
const hub_radius = 10.0

// Rounding mustn't leave the keyboard's steps just short of a drag or a circle.
const rounding = 1e-9

pub type Hold {
  start: Vector,
  place: Vector,
  // The radians that it has gone round the hub each way, since it was furthest the other way.
  clockwise: F64 = 0.0,
  anticlockwise: F64 = 0.0,
  pub readonly has_dragged: Bool = false,
  pub readonly has_circled: Bool = false,
}

pub fn Hold.new(start: Vector) -> Hold { Hold { start, place: start } }

// A circle has to begin again after a move over the hub, or one while the wheel lacks any metal.
pub fn Hold.move_to(edit self, place: Vector, has_all_metal: Bool) {
  if has_all_metal and nearest_approach(@place, place, wheel_center) > hub_radius {
    (from, to) = (@place - wheel_center, place - wheel_center)
    angle = from.cross(to).atan2(from.dot(to))
    @clockwise = max(@clockwise + angle, 0.0)
    @anticlockwise = max(@anticlockwise - angle, 0.0)
  } else {
    @clockwise = 0.0
    @anticlockwise = 0.0
  }

  @place = place
  if distance(@start, place) >= least_drag - rounding { @has_dragged = true }
  if max(@clockwise, @anticlockwise) >= tau - rounding { @has_circled = true }
}

test "five steps of 8 mm are a drag, wherever they begin, and four aren't" (tenths: u16) {
  var place = Vector { x: F64(tenths % 5200) / 10.0, y: 0.0 }
  var hold = Hold(place)
  for step in 1..=5 {
    place.x += 8.0
    hold.move_to(place, true)
    expect hold.has_dragged == (step == 5)
  }
}
