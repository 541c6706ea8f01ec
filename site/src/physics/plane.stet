// Places and velocities in the plane of the picture. Lengths are in millimeters, and y points down.
import vectors { Vec2 }

pub type Vector = Vec2<F64>

pub const zero = vector(0.0, 0.0)

// In millimeters a second, each second.
pub const gravity = vector(0.0, 9810.0)

pub fn vector(x: F64, y: F64) -> Vector { Vec2 { x, y } }

// A positive angle, in radians, turns clockwise on the screen.
pub fn turned(arrow: Vector, angle: F64) -> Vector {
  arrow.rotate(vector(angle.cos(), angle.sin()))
}

pub fn distance(a: Vector, b: Vector) -> F64 { (a - b).length() }

// How near a straight move comes to a place.
pub fn nearest_approach(from: Vector, to: Vector, place: Vector) -> F64 {
  heading = (to - from).normalize_or_zero()
  along = (place - from).dot(heading).clamp(0.0, distance(from, to))
  distance(from + heading * along, place)
}

pub data Line { from: Vector, to: Vector }

// A line that's within about 8 degrees of level or upright is made exactly so.
pub fn Line.straightened(self) -> Line {
  span = (@to - @from).abs()
  if span.x < span.y / 7.0 { return Line { ..self, to: vector(@from.x, @to.y) } }
  if span.y < span.x / 7.0 { return Line { ..self, to: vector(@to.x, @from.y) } }
  self
}

// It's in whole millimeters, so that sheets which have circles can be compared exactly.
pub data Circle { x: Int = 0, y: Int = 0, diameter: Int }

fn Circle.center(self) -> Vector { vector(F64(@x), F64(@y)) }
fn Circle.radius(self) -> F64 { F64(@diameter) / 2.0 }

// How far a place is outside the circle, which is negative if it's inside.
pub fn Circle.distance_to(self, place: Vector) -> F64 { distance(@center(), place) - @radius() }

pub fn Circle.nearest(self, place: Vector) -> Vector {
  @center() + (place - @center()).normalize_or_zero() * @radius()
}

// Where something is, and its velocity in millimeters a second.
pub data Motion { place: Vector, velocity: Vector = zero }

// The motion that's a share of the way from this one to the next.
pub fn Motion.mix(self, next: Motion, share: F64) -> Motion {
  Motion { place: @place.mix(next.place, share), velocity: @velocity.mix(next.velocity, share) }
}
