// What a piece of metal hangs from. Each mount lets it move in at most one way, so one number says
// how far it has traveled from home: millimeters along a rail, or radians about a pivot.
import ./plane { Vector, turned, vector, zero }

// A pivot is measured from the piece's center, and a rail's ends from its home.
pub type Mount = clamp | trolley(least: F64, most: F64) | strings(pivot: Vector) | axle

// Where a piece is, and how it's turned.
pub data Pose { center: Vector, angle: F64 = 0.0 }

pub fn Pose.to_sheet(self, place: Vector) -> Vector { turned(place - @center, -@angle) }
pub fn Pose.to_world(self, place: Vector) -> Vector { @center + turned(place, @angle) }

pub fn Mount.pose(self, home: Vector, travel: F64) -> Pose {
  match self {
    :clamp => Pose { center: home }
    :trolley(_, _) => Pose { center: home + vector(travel, 0.0) }
    :strings(pivot) => Pose { center: home + pivot - turned(pivot, travel), angle: travel }
    :axle => Pose { center: home, angle: travel }
  }
}

// How a place on the sheet moves for each unit of travel, along the sheet's own axes.
pub fn Mount.lever(self, place: Vector) -> Vector {
  match self {
    :clamp => zero
    :trolley(_, _) => vector(1.0, 0.0)
    :strings(pivot) => (place - pivot).perpendicular()
    :axle => place.perpendicular()
  }
}

// The inertia of the mount's own moving parts, so that a piece has some even with no metal left.
pub table own_inertia(mount: Mount) -> F64 {
  :clamp               => 1.0
  :trolley(_, _)       => 0.03
  :strings(_) or :axle => 50.0
}

// The share of its speed that a piece loses to its bearings and the air, each second.
pub table friction(mount: Mount) -> F64 {
  :clamp         => 0.0
  :trolley(_, _) => 1.5
  :strings(_)    => 1.0
  :axle          => 0.25
}
