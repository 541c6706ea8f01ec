// Turns a sheet and its currents into closed curves, by marching squares.
import ../physics/flow { Flow }
import ../physics/plane { Vector, turned, vector }
import ../physics/sheet { Sheet, cell_size }

// The last point joins the first.
pub type Curve = List<Vector>

// The lines of current at a height of the flow. Each is in the order that its current runs.
pub fn current_lines(flow: Flow, sheet: Sheet, milliamps: i32) -> List<Curve> {
  // The half keeps a line from passing exactly through a corner, such as the end of a cut.
  trace(sheet, corner => F64(flow.height(corner)) - F64(milliamps) - 0.5)
}

// The tip and the wings of an arrowhead that's a share of the way round a curve, and points along
// it.
pub fn arrowhead(curve: Curve, share: F64) -> [Vector; 3] {
  position = share * F64(curve.size)
  point = point_along(curve, position)
  span = point_along(curve, position + 1.0) - point_along(curve, position - 1.0)
  heading = span.normalize_or_zero() * 2.0
  [point + heading, point + turned(heading, 2.2), point + turned(heading, -2.2)]
}

// `position` counts the curve's points, and may fall between two.
fn point_along(curve: Curve, position: F64) -> Vector {
  before = position.floor().to_int_clamped(-1, 1_000_000).floor_mod(curve.size)
  curve[before].mix(curve[(before + 1) % curve.size], position.floor_mod(1.0))
}

// The edges of the metal, with the steps of the grid smoothed away.
pub fn outlines(sheet: Sheet) -> List<Curve> {
  // Each cell stands in for its top left corner, so the curves have to be moved to the middles.
  edges = trace(sheet, cell => if sheet.is_metal(cell) { 1.0 } else { -1.0 })
  edges.map(edge => smoothed(smoothed(smoothed(edge))).map(point => point + cell_size / 2.0))
}

fn smoothed(curve: Curve) -> Curve {
  List.filled_by(curve.size, i => {
    (curve[(i + curve.size - 1) % curve.size] + curve[i] + curve[(i + 1) % curve.size]) / 3.0
  })
}

// Finds the curves where a height at the corners is 0. Each has the high ground on its left.
fn trace(sheet: Sheet, height: fn(Int) -> F64) -> List<Curve> {
  var curves = List<Curve>(), is_traced = List.filled(sheet.cell_count(), false)
  for cell in 0..sheet.cell_count() {
    // Every closed curve goes down through the top of some cell.
    if not is_traced[cell] and height(cell) < 0.0 < height(cell + 1) {
      curves.push(follow(sheet, cell, edit is_traced, height))
    }
  }

  curves
}

// Sides and corners are numbered clockwise, from the top side and the top left corner.
const corner_offsets = [vector(0.0, 0.0), vector(1.0, 0.0), vector(1.0, 1.0), vector(0.0, 1.0)]

fn follow(sheet: Sheet, first_cell: Int, edit is_traced: [Bool], height: fn(Int) -> F64) -> Curve {
  columns = sheet.columns
  var curve = Curve(), cell = first_cell, side = 0
  while not (side == 0 and is_traced[cell]) {
    if side == 0 { is_traced[cell] = true }
    heights = [height(cell), height(cell + 1), height(cell + columns + 1), height(cell + columns)]

    // The curve leaves by the first side that goes back down.
    while heights[(side + 1) % 4] > 0.0 { side = (side + 1) % 4 }
    next = (side + 1) % 4
    share = heights[side] / (heights[side] - heights[next])
    curve.push(
      sheet.place_of(cell) + corner_offsets[side].mix(corner_offsets[next], share) * cell_size
    )
    cell += [-columns, 1, columns, -1][side]
    side = (side + 2) % 4
  }

  curve
}
