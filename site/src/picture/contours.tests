import ../physics/circuit { Circuit }
import ../physics/offcuts { drop_loose_metal }
import ../physics/plane { Line }
import ../physics/saw { cut_along }
import ../physics/shapes { Cell, ring_of }
import ../physics/sheet { Seam }
import ../pieces

// It's positive if the curve runs clockwise on the screen.
fn area(curve: Curve) -> F64 {
  List.filled_by(curve.size, i => curve[i].cross(curve[(i + 1) % curve.size]) / 2.0).sum()
}

test "a ring has two outlines, near its two radii" {
  [outer, inner] = outlines(ring_of(28.0, 44.0)) else panic("a ring has two edges")
  expect every point in outer { point.length().is_near(44.0, 1.5) }
  expect every point in inner { point.length().is_near(28.0, 1.5) }
  expect outlines(Sheet.shaped(8.0, 8.0, _ => false)).is_empty()
}

test "a magnet that moves right has a clockwise line ahead of it, and the opposite behind" {
  sheet = Sheet.plate(120.0, 120.0)
  flow = Circuit(sheet).flow(vector(0.0, 0.0), vector(1000.0, 0.0), 238_400.0)
  [ahead] = current_lines(flow, sheet, -100_000) else panic("there's one eddy ahead")
  [behind] = current_lines(flow, sheet, 100_000) else panic("there's one eddy behind")
  expect ahead.all(point => point.x > 0.0) and area(ahead) > 500.0
  expect behind.all(point => point.x < 0.0) and area(behind) < -500.0
}

test "an arrowhead points the way that its curve runs" {
  square: Curve = [vector(0.0, 0.0), vector(10.0, 0.0), vector(10.0, 10.0), vector(0.0, 10.0)]
  [tip, left, right] = arrowhead(square, 0.125)
  expect tip == vector(7.0, 0.0) and left.x < 5.0 and right.x < 5.0
}

type Offset = Int where -28 <= it <= 28

test "no line that's drawn crosses a slot, or leaves the plate" (
  x: Offset,
  depth: Offset,
  magnet: Offset,
) {
  var sheet = Sheet.plate(64.0, 64.0)
  (slot, bottom) = (F64(x / 4 * 4), F64(depth / 4 * 4))
  cut_along(edit sheet, Line { from: vector(slot, -40.0), to: vector(slot, bottom) })
  flow = Circuit(sheet).flow(vector(F64(magnet), -5.0), vector(900.0, 300.0), 238_400.0)
  lines = [-30_000, -2000, 2000, 30_000].flat_map(level => current_lines(flow, sheet, i32(level)))
  expect not lines.is_empty()
  for curve in lines {
    for i, point in curve {
      expect point.max_abs_component() < 32.0
      next = curve[(i + 1) % curve.size]
      if min(point.x, next.x) <= slot <= max(point.x, next.x) and point.x != next.x {
        expect point.mix(next, (slot - point.x) / (next.x - point.x)).y > bottom
      }
    }
  }
}

// How many times the curves go anticlockwise round a place, less the times that they go clockwise.
fn windings(curves: [Curve], place: Vector) -> Int {
  var count = 0
  for curve in curves {
    for i, point in curve {
      (a, b) = (point - place, curve[(i + 1) % curve.size] - place)
      if a.y <= 0.0 < b.y and a.cross(b) > 0.0 { count -= 1 }
      if b.y <= 0.0 < a.y and a.cross(b) < 0.0 { count += 1 }
    }
  }

  count
}

type Blank = plate | ring | broken_ring | pierced

// Each is 48 mm across, and has metal at its top.
table sheet_of(blank: Blank) -> Sheet {
  :plate       => Sheet.plate(48.0, 48.0)
  :ring        => ring_of(10.0, 24.0)
  :broken_ring => Sheet.shaped(48.0, 48.0, place => 10.0 <= place.length() <= 24.0 and (place.y < 0.0 or place.x.abs() > 4.0))
  :pierced     => Sheet.shaped(48.0, 48.0, place => (place.abs() - 10.0).length() > 6.0)
}

// A hole is sawn round a block of cells.
type Span = Int where 1 <= it <= 3
type Stroke = slot(Offset, Offset, Offset, Offset) | hole(Offset, Offset, Span, Span)

fn Stroke.lines(self) -> List<Line> {
  match self {
    :slot(x1, y1, x2, y2) => [Line { from: vector(F64(x1), F64(y1)), to: vector(F64(x2), F64(y2)) }]
    :hole(x, y, columns, rows) => {
      size = vector(F64(columns), F64(rows)) * cell_size
      corners = corner_offsets.map(offset => vector(F64(x), F64(y)) * 0.7 + offset * size)
      List.filled_by(4, i => Line { from: corners[i], to: corners[(i + 1) % 4] })
    }
  }
}

type Sawing = List<Stroke> where it.size <= 5

data Scrap { blank: Blank, strokes: Sawing }

fn Scrap.sheet(self) -> Sheet {
  var sheet = sheet_of(@blank)
  for line in @strokes.flat_map(stroke => stroke.lines()) { cut_along(edit sheet, line) }

  _ = drop_loose_metal(edit sheet, [vector(0.0, -20.0), vector(-16.0, 8.0)])
  sheet
}

// The cell that a place is in. For a place on a seam, it's either of the two.
fn cell_at(sheet: Sheet, place: Vector) -> Int {
  cells = (place - sheet.place_of(0)) / cell_size
  cells.y.floor().to_int_clamped() * sheet.columns + cells.x.floor().to_int_clamped()
}

// Each piece of a line has to run through one cell of metal, from a seam that carries current into
// that cell to one that carries current out. It crosses each where the flow is at its level.
fn expect_to_follow_current(curve: Curve, flow: Flow, sheet: Sheet, level: Int) {
  cells =
    List.filled_by(curve.size, i => cell_at(sheet, curve[i].mix(curve[(i + 1) % curve.size], 0.5)))
  for i, cell in cells {
    before = cells[(i + cells.size - 1) % cells.size]
    (seam, _) = sheet.sides_of(cell).first_where(((_, beyond)) => beyond == before)
      else panic("a line goes from a cell to its neighbor")
    expect sheet.conducts(seam)
    expect if seam.cell == cell { flow.through(seam) > 0 } else { flow.through(seam) < 0 }
    start = seam.start(sheet.columns)
    share = (F64(level - flow.height(start)) + 0.5) / F64(flow.through(seam))
    crossing = sheet.place_of(start).mix(sheet.place_of(seam.end()), share)
    expect 0.0 < share < 1.0 and (curve[i] - crossing).length() < 1e-9
  }
}

test "the lines follow the current and keep to the metal, round slanting cuts, holes and rings" (
  scrap: Scrap,
  x: Offset,
  y: Offset,
) {
  sheet = scrap.sheet()
  flow = Circuit(sheet).flow(vector(F64(x), F64(y)), vector(900.0, 300.0), 238_400.0)
  for level in [-22_000, -2000, 2000, 22_000] {
    lines = current_lines(flow, sheet, i32(level))
    for curve in lines { expect_to_follow_current(curve, flow, sheet, level) }

    // No line is missing, or drawn twice: they go once round just the corners that are beyond it.
    for corner in 0..sheet.cell_count() {
      is_above = flow.height(corner) > level
      expect windings(lines, sheet.place_of(corner)) == Int(is_above) - Int(level < 0)
    }
  }
}

test "a line goes right round the hole of a ring, until the ring is slit at a slant" {
  var ring = ring_of(28.0, 44.0)
  (magnet, velocity, hole) = (vector(-30.0, 0.0), vector(1000.0, 0.0), vector(0.0, 0.0))
  whole = current_lines(Circuit(ring).flow(magnet, velocity, 238_400.0), ring, -2000)
  expect windings(whole, hole) == -1
  cut_along(edit ring, Line { from: hole, to: vector(40.0, 30.0) })
  slit = current_lines(Circuit(ring).flow(magnet, velocity, 238_400.0), ring, -2000)
  expect not slit.is_empty() and windings(slit, hole) == 0
}

test "a hole that's sawn out is drawn at its full size, however small it is" {
  var sheet = Sheet.plate(48.0, 48.0)
  for line in Stroke.hole(0, 0, 1, 1).lines() { cut_along(edit sheet, line) }

  _ = drop_loose_metal(edit sheet, [vector(0.0, -20.0)])
  [_, hole] = outlines(sheet) else panic("a plate with a hole has two edges")
  expect area(hole).is_near(16.0, 1e-9)
}

// Places on the edge as it's painted, which is rounded off at each point of the outline.
fn painted_edge(sheet: Sheet) -> List<Vector> {
  outlines(sheet).flat_map(edge => {
    List.filled_by(2 * edge.size, half => {
      (point, next) = (edge[half / 2], edge[(half / 2 + 1) % edge.size])
      before = edge[(half / 2 + edge.size - 1) % edge.size]
      if half % 2 == 0 { point.mix(before.mix(next, 0.5), 0.25) } else { point.mix(next, 0.5) }
    })
  })
}

fn is_round(sheet: Sheet, distance_from_round: fn(Vector) -> F64) -> Bool {
  painted_edge(sheet).all(place => distance_from_round(place) < 0.2)
}

test "the unsawn rings are painted round, apart from the broken one's gap and its corners" {
  is_broken = each(false, true)
  ring = pieces.hanging_ring("Ring", vector(0.0, 0.0), :copper, is_broken: is_broken)
  expect is_round(ring.stock.sheet, place => {
    if is_broken and place.y > 0.0 and place.x.abs() < 8.0 { return 0.0 }
    min((place.length() - 30.5).abs(), (place.length() - 48.0).abs())
  })
}

test "the unsawn wheel and its holes are painted round" {
  holes = [vector(32.0, 0.0), vector(0.0, 32.0)]
  expect is_round(pieces.wheel().stock.sheet, place => {
    from_holes = holes.map(hole => ((place.abs() - hole).length() - 12.0).abs())
    min((place.length() - 112.0).abs(), min(from_holes[0], from_holes[1]))
  })
}

test "a cut from the corner that's painted to the far side takes the top off a strip" {
  strip = pieces.strip(0, :copper)
  var sheet = copy strip.stock.sheet
  corner = painted_edge(sheet).min_by(place => place.x + place.y) else panic("a strip has an edge")
  cut_along(edit sheet, Line { from: corner, to: vector(60.0, -20.0) })
  expect not drop_loose_metal(edit sheet, strip.setup.grips).metal_cells().is_empty()
}

// Only what's inside the outlines is painted, so they decide what can be seen of cuts and currents.
fn expect_true_outlines(sheet: Sheet) {
  edges = outlines(sheet)
  for cell in 0..sheet.cell_count() {
    expect windings(edges, sheet.middle_of(cell)) == Int(sheet.is_metal(cell))
  }

  // Just beside each cut, the picture has metal wherever the sheet does.
  for seam in sheet.cuts {
    middle = sheet.place_of(seam.start(sheet.columns)).mix(sheet.place_of(seam.end()), 0.5)
    for cell in [seam.cell, seam.neighbor(sheet.columns)] {
      expect windings(edges, middle.mix(sheet.middle_of(cell), 0.1)) == Int(sheet.is_metal(cell))
    }
  }

  // A cut ends at the nearest corner, so one that's drawn to a painted edge reaches the air.
  for place in painted_edge(sheet) {
    corner = cell_at(sheet, place + cell_size / 2.0)
    cells = [corner, corner - 1, corner - sheet.columns, corner - sheet.columns - 1]
    expect 0 < cells.count(cell => sheet.is_metal(cell)) < 4
  }
}

test "on any of the page's pieces, the outlines show the metal, the air and the cuts" (
  strokes: Sawing,
  spot: u8,
) {
  piece = each(
    pieces.clamped_sheet(),
    pieces.strip(0, :copper),
    pieces.sheet_on_trolley(),
    pieces.hanging_ring("Whole", vector(0.0, 0.0), :copper),
    pieces.hanging_ring("Broken", vector(0.0, 0.0), :copper, is_broken: true),
    pieces.wheel(),
  )

  // The sawing is all round one spot on an edge.
  var sheet = copy piece.stock.sheet
  rim = outlines(sheet).flat_map(edge => edge)
  center = rim[rim.size * spot / 256]
  for line in strokes.flat_map(stroke => stroke.lines()) {
    cut_along(edit sheet, Line { from: center + line.from, to: center + line.to })
  }

  _ = drop_loose_metal(edit sheet, piece.setup.grips)
  expect_true_outlines(sheet)
}

test "the outlines are true to any other shape too, however ragged" (
  cells: List<Cell>,
  are_holes: Bool,
  strokes: Sawing,
) {
  whole = Sheet.plate(24.0, 24.0)
  var sheet = Sheet.shaped(24.0, 24.0, place => cells.has(cell_at(whole, place)) != are_holes)
  for line in strokes.flat_map(stroke => stroke.lines()) { cut_along(edit sheet, line) }

  expect_true_outlines(sheet)
}
