// The magnet's field where it meets the metal.
//
// The magnet passes in front of the metal without touching it, with its north pole toward the
// viewer. It's treated as a dipole.

// How far the middle of the magnet is from the metal, in millimeters.
pub const gap = 24.0

// The field straight behind the magnet, in teslas.
pub const peak = 0.4

// Metal that's all further to the side than this has less than a thousandth of the drag that it
// could have, and is left alone.
pub const reach = 3.0 * gap

// The teslas that point toward the viewer, at a place that's this far across and down from the
// magnet. Further out, the field comes back through the metal, and this is negative.
pub fn strength(across: F64, down: F64) -> F64 {
  offset_squared = (across * across + down * down) / (gap * gap)
  distance_squared = 1.0 + offset_squared
  peak * (1.0 - offset_squared / 2.0)
    / (distance_squared * distance_squared * distance_squared.sqrt())
}

expect strength(0.0, 0.0) == peak
expect strength(gap, gap) == 0.0
expect strength(2.0 * gap, 0.0) < 0.0
