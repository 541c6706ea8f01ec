// The scrap that the experiments use, and where each piece hangs.
import ./physics/metal { Metal }
import ./physics/piece { Setup, Stock }
import ./physics/plane { Circle, Vector, vector, zero }
import ./physics/sheet { Sheet }

// A piece as it's first found, before its circuit has been worked out.
pub data Blank { setup: Setup, stock: Stock }

// Ropes and strings hang from this height.
pub const beam_height = 12.0

// It stands left of the bottom of the swing, so a magnet that it catches has some way left to ooze.
pub fn clamped_sheet() -> Blank {
  grips = [vector(-54.0, 74.0), vector(54.0, 74.0)]
  setup = Setup { name: "Sheet", home: vector(232.0, 244.0), mount: :clamp, grips }
  Blank { setup, stock: Stock { metal: :copper, sheet: scrap(136.0, 160.0) } }
}

// A plate that has lost its top corners in the canal.
fn scrap(width: F64, height: F64) -> Sheet {
  Sheet.shaped(width, height, place => {
    (from_side, from_top) = (width / 2.0 - place.x.abs(), height / 2.0 + place.y)
    from_side + from_top > if place.x < 0.0 { 10.0 } else { 22.0 }
  })
}

// The strips stand side by side, and all reach from one height to another.
pub const strip_count = 4
pub const strip_width = 88.0
pub const strip_top = 64.0
pub const strip_bottom = 304.0

pub fn strip_middle(lane: Int) -> F64 { 74.0 + 124.0 * F64(lane) }

pub fn strip(lane: Int, metal: Metal) -> Blank {
  home = vector(strip_middle(lane), (strip_top + strip_bottom) / 2.0)
  grips = [vector(-34.0, 114.0), vector(34.0, 114.0)]
  setup = Setup { name: "Strip {lane + 1}", home, mount: :clamp, grips }
  Blank { setup, stock: Stock { metal, sheet: Sheet.plate(strip_width, strip_bottom - strip_top) } }
}

pub fn sheet_on_trolley() -> Blank {
  grips = [vector(-48.0, -58.0), vector(48.0, -58.0)]
  setup = Setup { name: "Sheet", home: vector(212.0, 220.0), mount: :trolley(-128.0, 168.0), grips }
  Blank { setup, stock: Stock { metal: :copper, sheet: Sheet.plate(136.0, 128.0) } }
}

// These sizes come out nearly round on the grid.
pub fn hanging_ring(name: Str, home: Vector, metal: Metal, is_broken: Bool = false) -> Blank {
  (inner, outer) = (Circle { diameter: 61 }, Circle { diameter: 96 })
  sheet = Sheet.shaped(96.0, 96.0, place => {
    is_in_gap = is_broken and place.y > 0.0 and place.x.abs() < 4.0
    outer.distance_to(place) <= 0.0 <= inner.distance_to(place) and not is_in_gap
  })

  pivot = vector(0.0, beam_height - home.y)
  setup = Setup { name, home, mount: :strings(pivot), grips: [vector(0.0, -41.0)] }
  Blank { setup, stock: Stock { metal, sheet: sheet.with_rims([inner, outer]) } }
}

pub const wheel_center = vector(260.0, 196.0)

// The holes round its hub show how it turns.
pub fn wheel() -> Blank {
  rim = Circle { diameter: 224 }
  holes = [(0, 32), (32, 0), (0, -32), (-32, 0)].map(((x, y)) => Circle { x, y, diameter: 24 })
  sheet = Sheet.shaped(224.0, 224.0, place => {
    rim.distance_to(place) <= 0.0 and holes.all(hole => hole.distance_to(place) > 0.0)
  })

  setup = Setup { name: "Wheel", home: wheel_center, mount: :axle, grips: [zero] }
  Blank { setup, stock: Stock { metal: :aluminum, sheet: sheet.with_rims(holes + [rim]) } }
}
