// Turns a sheet and its currents into closed curves, by marching squares.
import ../physics/flow { Flow }
import ../physics/plane { Circle, Vector, turned, vector }
import ../physics/sheet { Sheet, cell_size }

// The last point joins the first.
pub type Curve = List<Vector>

// The lines of current at a height of the flow. Each is in the order that its current runs.
pub fn current_lines(flow: Flow, sheet: Sheet, milliamps: i32) -> List<Curve> {
  // The half keeps a line from passing exactly through a corner, such as the end of a cut.
  trace(sheet, corner => F64(flow.height(corner)) - F64(milliamps) - 0.5)
}

// The tip and the wings of an arrowhead that's a share of the way round a curve, and points along
// it.
pub fn arrowhead(curve: Curve, share: F64) -> [Vector; 3] {
  position = share * F64(curve.size)
  point = point_along(curve, position)
  span = point_along(curve, position + 1.0) - point_along(curve, position - 1.0)
  heading = span.normalize_or_zero() * 2.0
  [point + heading, point + turned(heading, 2.2), point + turned(heading, -2.2)]
}

// `position` counts the curve's points, and may fall between two.
fn point_along(curve: Curve, position: F64) -> Vector {
  before = position.floor().to_int_clamped(-1, 1_000_000).floor_mod(curve.size)
  curve[before].mix(curve[(before + 1) % curve.size], position.floor_mod(1.0))
}

// In millimeters. An edge that moved much further could pass the middle of a cell, and then a cut
// that was drawn to it would stop short of the air.
const most_smoothing = cell_size / 4.0

// The edges of the metal. The steps of the grid are smoothed away, except where the saw has been,
// since smoothing would close up a small hole or a notch. A round edge follows its true circle.
pub fn outlines(sheet: Sheet) -> List<Curve> {
  var is_sawn = List.filled(sheet.corner_count(), false)
  for seam in sheet.cuts {
    is_sawn[seam.start(sheet.columns)] = true
    is_sawn[seam.end()] = true
  }

  // Each cell stands in for its top left corner, so the curves have to be moved to the middles.
  edges = trace(sheet, cell => if sheet.is_metal(cell) { 1.0 } else { -1.0 })
  edges.map(edge => {
    points = pin_points(edge.map(point => point + cell_size / 2.0), sheet, is_sawn)
    smooth = smoothed(smoothed(smoothed(points)))
    List.filled_by(points.size, i => {
      shift = smooth[i].place - points[i].place
      points[i].place + shift.normalize_or_zero() * min(shift.length(), most_smoothing)
    })
  })
}

data EdgePoint { place: Vector, is_pinned: Bool = false }

// An edge goes from the middle of one seam to the next. This moves those that are on a rim to the
// rim itself, and adds a point between them, or else the sawn corner that's there.
fn pin_points(edge: Curve, sheet: Sheet, is_sawn: [Bool]) -> List<EdgePoint> {
  crossings = edge.map(middle => rim_crossing(sheet, middle))
  var points = List<EdgePoint>()
  for i, middle in edge {
    next = (i + 1) % edge.size
    points.push(EdgePoint {
      place: crossings[i]?.place else middle,
      is_pinned: crossings[i] is not none,
    })

    corner = corner_near(sheet, middle.mix(edge[next], 0.5))
    if is_sawn[corner] {
      points.push(EdgePoint { place: sheet.place_of(corner), is_pinned: true })
    } else if crossings[i] is some(from) and crossings[next] is some(to) and from.rim == to.rim {
      points.push(EdgePoint {
        place: from.rim.nearest(from.place.mix(to.place, 0.5)),
        is_pinned: true,
      })
    }
  }

  points
}

data Crossing { rim: Circle, place: Vector }

// Where a rim passes between the middles of the cells on each side of a seam, if one does. An edge
// through there still parts the metal from the air.
fn rim_crossing(sheet: Sheet, seam_middle: Vector) -> Crossing? {
  // This rounds back to the corner that the seam runs right or down from.
  corner = sheet.place_of(corner_near(sheet, seam_middle - cell_size / 4.0))
  across = (seam_middle - corner).perpendicular()
  (first, second) = (seam_middle - across, seam_middle + across)
  for rim in sheet.rims {
    (from, to) = (rim.distance_to(first), rim.distance_to(second))
    if from * to < 0.0 {
      return Crossing { rim, place: first.mix(second, from / (from - to)) }
    }
  }

  none
}

fn corner_near(sheet: Sheet, place: Vector) -> Int {
  cells = ((place - sheet.place_of(0)) / cell_size).map(count => count.round())
  cells.y.to_int_clamped() * sheet.columns + cells.x.to_int_clamped()
}

fn smoothed(points: [EdgePoint]) -> List<EdgePoint> {
  List.filled_by(points.size, i => {
    if points[i].is_pinned { return points[i] }
    (before, after) = (points[(i + points.size - 1) % points.size], points[(i + 1) % points.size])
    EdgePoint { place: (before.place + points[i].place + after.place) / 3.0 }
  })
}

// Finds the curves where a height at the corners is 0. Each has the high ground on its left.
fn trace(sheet: Sheet, height: fn(Int) -> F64) -> List<Curve> {
  var curves = List<Curve>(), is_traced = List.filled(sheet.cell_count(), false)
  for cell in 0..sheet.cell_count() {
    // Every closed curve goes down through the top of some cell.
    if not is_traced[cell] and height(cell) < 0.0 < height(cell + 1) {
      curves.push(follow(sheet, cell, edit is_traced, height))
    }
  }

  curves
}

// Sides and corners are numbered clockwise, from the top side and the top left corner.
const corner_offsets = [vector(0.0, 0.0), vector(1.0, 0.0), vector(1.0, 1.0), vector(0.0, 1.0)]

fn follow(sheet: Sheet, first_cell: Int, edit is_traced: [Bool], height: fn(Int) -> F64) -> Curve {
  columns = sheet.columns
  var curve = Curve(), cell = first_cell, side = 0
  while not (side == 0 and is_traced[cell]) {
    if side == 0 { is_traced[cell] = true }
    heights = [height(cell), height(cell + 1), height(cell + columns + 1), height(cell + columns)]

    // The curve leaves by the first side that goes back down.
    while heights[(side + 1) % 4] > 0.0 { side = (side + 1) % 4 }
    next = (side + 1) % 4
    share = heights[side] / (heights[side] - heights[next])
    curve.push(
      sheet.place_of(cell) + corner_offsets[side].mix(corner_offsets[next], share) * cell_size
    )
    cell += [-columns, 1, columns, -1][side]
    side = (side + 2) % 4
  }

  curve
}
