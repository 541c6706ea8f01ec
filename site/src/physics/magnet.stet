// The magnet, as its weight, its tether and the player's hand move it.
import ./plane { Motion, Vector, distance, gravity, vector, zero }

// In kilograms, and millimeters.
pub const mass = 0.22
pub const radius = 14.0

// The magnet stays between two walls, and above the ground.
pub const room = vector(520.0, 350.0)

pub type Tether = free | rope(anchor: Vector, length: F64) | rail(height: F64)

// The nearest place to this one that the magnet can get to.
pub fn Tether.nearest(self, place: Vector) -> Vector {
  inside = place.max(zero + radius).min(room - radius)
  match self {
    :free => inside
    :rail(height) => vector(inside.x, height)
    :rope(anchor, length) if distance(inside, anchor) <= length => inside
    :rope(anchor, length) => anchor + (inside - anchor).normalize_or_zero() * length
  }
}

// Takes away the part of a velocity that the tether, the walls or the ground won't allow.
fn Tether.allowed_velocity(self, motion: Motion) -> Vector {
  velocity = rebound(motion)
  match self {
    :free => velocity
    :rail(_) => vector(velocity.x, 0.0)
    :rope(anchor, length) if distance(motion.place, anchor) < length - 0.01 => velocity
    :rope(anchor, _) => {
      outward = (motion.place - anchor).normalize_or_zero()
      velocity - outward * max(velocity.dot(outward), 0.0)
    }
  }
}

fn rebound(motion: Motion) -> Vector {
  Motion { place, velocity } = motion
  if is_leaving(place.y, velocity.y, room.y) { return vector(velocity.x * 0.9, bounce(velocity.y)) }
  if is_leaving(place.x, velocity.x, room.x) { return vector(bounce(velocity.x), velocity.y) }
  velocity
}

fn is_leaving(place: F64, speed: F64, far_wall: F64) -> Bool {
  (place <= radius and speed < 0.0) or (place >= far_wall - radius and speed > 0.0)
}

// A gentle bump doesn't bounce, so that the magnet comes to a true rest.
fn bounce(speed: F64) -> F64 {
  if speed.abs() < 150.0 { 0.0 } else { -0.25 * speed }
}

// The hand follows the pointer smoothly to its `aim`, and pulls the magnet as if by elastic. So the
// magnet keeps up in the air, and lags where the metal holds it back.
pub data Hand { place: Vector, aim: Vector }

// These are for each kilogram of magnet, apart from the hand's own quickness.
const hand_quickness = 60.0
const hand_stiffness = 250.0
const hand_damping = 27.0

pub data Magnet { tether: Tether, motion: Motion, hand: Hand? = none }

pub fn Magnet.speed(self) -> F64 { @motion.velocity.length() }

// Takes hold of the magnet if it's loose, and pulls it toward a place.
pub fn Magnet.pull_toward(edit self, place: Vector) {
  @hand = Hand { place: @hand?.place else @motion.place, aim: @tether.nearest(place) }
}

// A hand bears the magnet's weight.
pub fn Magnet.accelerate(edit self, seconds: F64) {
  if edit @hand is some(hand) {
    hand_velocity = (hand.aim - hand.place) * hand_quickness
    hand.place += hand_velocity * seconds
    stretch = hand.place - @motion.place
    pull = stretch * hand_stiffness + (hand_velocity - @motion.velocity) * hand_damping
    @motion.velocity += pull * seconds
    if distance(hand.aim, @motion.place) < 0.1 and @motion.velocity.length() < 1.0 {
      @motion.velocity = zero
    }
  } else {
    @motion.velocity += gravity * seconds
  }

  @motion.velocity = @tether.allowed_velocity(@motion)
}

pub fn Magnet.coast(edit self, seconds: F64) {
  @motion.place = @tether.nearest(@motion.place + @motion.velocity * seconds)
  @motion.velocity = @tether.allowed_velocity(@motion)
}
