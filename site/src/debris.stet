// What sawing a piece leaves behind for a moment. It's only for show, and has no currents.
import ./physics/metal { Metal }
import ./physics/mount { Pose }
import ./physics/piece { Piece }
import ./physics/plane { Vector }
import ./physics/sheet { Sheet }

// In seconds. Debris goes on falling while the bench is frozen.
pub const lifetime = 0.7

// The sparks fly from places in the world, and the offcut falls from its pose.
pub data Debris { age: F64 = 0.0, sparks: List<Vector>, offcut: Sheet, metal: Metal, pose: Pose }

pub fn Debris.of(before: Piece, sawn: Sheet, take offcut: Sheet) -> Debris {
  var sparks = List<Vector>()
  for seam in sawn.cuts {
    if not before.circuit.sheet.cuts.has(seam) {
      sparks.push(before.pose().to_world(sawn.place_of(seam.cell)))
    }
  }

  Debris { sparks, offcut, metal: before.metal, pose: before.pose() }
}
