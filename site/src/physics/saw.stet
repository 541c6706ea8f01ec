// Sawing along a line, and finding what that has cut loose.
import ./plane { Vector, distance, vector }
import ./sheet { Seam, Sheet, cell_size }

// A clamp or a string holds the cells whose middles are this near it.
const grip_radius = 6.0

pub data Line { from: Vector, to: Vector }

// A line that's within about 8 degrees of level or upright is made exactly so.
pub fn Line.straightened(self) -> Line {
  span = (@to - @from).abs()
  if span.x < span.y / 7.0 { return Line { ..self, to: vector(@from.x, @to.y) } }
  if span.y < span.x / 7.0 { return Line { ..self, to: vector(@to.x, @from.y) } }
  self
}

// A corner of the grid, which may be far beyond the sheet.
data Corner { column: Int, row: Int }

fn nearest_corner(sheet: Sheet, place: Vector) -> Corner {
  cells = ((place - sheet.place_of(0)) / cell_size).map(count => count.round())
  Corner { column: cells.x.to_int_clamped(-1000, 1000), row: cells.y.to_int_clamped(-1000, 1000) }
}

// Cuts the unbroken staircase of seams that follows the line most closely.
pub fn cut_along(edit sheet: Sheet, line: Line) {
  (start, end) = (nearest_corner(sheet, line.from), nearest_corner(sheet, line.to))
  (across, down) = ((end.column - start.column).abs(), (end.row - start.row).abs())
  var at = start
  while at != end {
    // It steps along the axis whose next half step comes first on the line.
    (gone_across, gone_down) = ((at.column - start.column).abs(), (at.row - start.row).abs())
    next = if (2 * gone_across + 1) * down < (2 * gone_down + 1) * across {
      Corner { ..at, column: step_toward(at.column, end.column) }
    } else {
      Corner { ..at, row: step_toward(at.row, end.row) }
    }

    if seam_between(sheet, at, next) is some(seam) { sheet.cut(seam) }
    at = next
  }
}

fn step_toward(from: Int, to: Int) -> Int {
  if to > from { from + 1 } else { from - 1 }
}

fn seam_between(sheet: Sheet, a: Corner, b: Corner) -> Seam? {
  (column, row) = (min(a.column, b.column), min(a.row, b.row))
  if not (0 <= column < sheet.columns and 0 <= row < sheet.rows()) { return none }
  Seam { cell: row * sheet.columns + column, side: if a.row == b.row { :top } else { :left } }
}

// Takes out whatever is no longer joined to a grip, and returns it.
pub fn drop_loose_metal(edit sheet: Sheet, grips: [Vector]) -> Sheet {
  var is_held = List.filled(sheet.cell_count(), false)
  var waiting = sheet.metal_cells().filter(cell => {
    grips.any(grip => distance(grip, sheet.middle_of(cell)) <= grip_radius)
  })

  while waiting.pop() is some(cell) {
    if is_held[cell] { continue }
    is_held[cell] = true
    for (seam, beyond) in sheet.sides_of(cell) {
      if sheet.conducts(seam) { waiting.push(beyond) }
    }
  }

  sheet.split_off(is_held)
}
