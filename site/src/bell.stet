// A bell that the magnet rings by brushing past it.
import ./physics/plane { Vector, distance, nearest_approach }

// The magnet touches the bell when their middles are this near.
const reach = 24.0

pub data Bell {
  place: Vector,
  seconds_since_struck: F64? = none,
  // Whether it has been struck since the magnet last set off.
  has_rung: Bool = false,
}

// Follows the magnet from one place to the next, and returns true if it struck the bell.
pub fn Bell.follow(edit self, from: Vector, to: Vector, seconds: F64) -> Bool {
  // A fast magnet can go right past between two frames, so this looks at the whole of its move.
  is_struck = distance(from, @place) > reach and nearest_approach(from, to, @place) <= reach
  @seconds_since_struck = if is_struck {
    0.0
  } else {
    @seconds_since_struck.map(it => it + seconds)
  }

  if is_struck { @has_rung = true }
  is_struck
}

test "a bell is struck once as the magnet arrives, however fast" {
  var bell = Bell { place: Vector { x: 100.0, y: 10.0 } }
  moves = [(0.0, 70.0), (70.0, 90.0), (90.0, 95.0), (95.0, 200.0), (200.0, 200.0), (200.0, 0.0)]
  var strikes = List<Bool>()
  for (from, to) in moves {
    strikes.push(bell.follow(Vector { x: from, y: 0.0 }, Vector { x: to, y: 0.0 }, 0.1))
  }

  expect strikes == [false, true, false, false, false, true]
}
