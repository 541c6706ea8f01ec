// Sawing along a line, which cuts a staircase of seams.
import ./plane { Line, Vector }
import ./sheet { Seam, Sheet, cell_size }

// A corner of the grid, which may be far beyond the sheet.
data Corner { column: Int, row: Int }

// In cells. No pointer gets this far, which matters, since a line that went further would be bent.
const farthest = 20_000

fn nearest_corner(sheet: Sheet, place: Vector) -> Corner {
  cells = ((place - sheet.place_of(0)) / cell_size).map(count => count.round())
  Corner {
    column: cells.x.to_int_clamped(-farthest, farthest),
    row: cells.y.to_int_clamped(-farthest, farthest),
  }
}

// The corners that are nearest to a line's ends, the left or else the upper one first. Two
// staircases can be equally near a line, and which is cut mustn't depend on where it began.
fn ends_of(sheet: Sheet, line: Line) -> (Corner, Corner) {
  spec nearest = (nearest_corner(sheet, line.from), nearest_corner(sheet, line.to))
  claim result == nearest or result == (nearest.1, nearest.0)

  (a, b) = (nearest_corner(sheet, line.from), nearest_corner(sheet, line.to))
  if (b.column, b.row) < (a.column, a.row) { (b, a) } else { (a, b) }
}

// Cuts the unbroken staircase of seams that follows the line most closely, and nothing else.
pub fn cut_along(edit sheet: Sheet, line: Line) {
  spec whole = old sheet
  spec ends = ends_of(whole, line)
  spec path = staircase(ends.0, ends.1)
  claim sheet.columns == whole.columns and sheet.metal == whole.metal and sheet.rims == whole.rims
  claim every seam: Seam {
    sheet.cuts.has(seam)
      == (whole.cuts.has(seam) or (whole.conducts(seam) and not sheet.conducts(seam)))
  }

  claim every seam: Seam {
    sheet.conducts(seam) == (whole.conducts(seam) and not runs_along(path, seam, whole))
  }

  (start, end) = ends_of(sheet, line)
  corners = staircase(start, end)
  for i in 1..corners.size {
    if seam_between(sheet, corners[i - 1], corners[i]) is some(seam) { sheet.cut(seam) }
  }
}

// Nothing calls this. It states the rule that a line makes the same cut from either end.
pub fn cuts_alike_from_either_end(sheet: Sheet, line: Line) -> Bool {
  claim result

  var forward = sheet, backward = sheet
  cut_along(edit forward, line)
  cut_along(edit backward, Line { from: line.to, to: line.from })
  forward == backward
}

spec fn runs_along(path: [Corner], seam: Seam, sheet: Sheet) -> Bool {
  any i in 1..path.size { seam_between(sheet, path[i - 1], path[i]) == seam }
}

spec fn steps_between(a: Corner, b: Corner) -> Int {
  (b.column - a.column).abs() + (b.row - a.row).abs()
}

// Whether the line from `start` to `end` touches the cell-sized square that's centered on a corner.
spec fn is_under_line(corner: Corner, start: Corner, end: Corner) -> Bool {
  sideways = (corner.column - start.column) * (end.row - start.row)
    - (corner.row - start.row) * (end.column - start.column)
  min(start.column, end.column) <= corner.column <= max(start.column, end.column)
    and min(start.row, end.row) <= corner.row <= max(start.row, end.row)
    and 2 * sideways.abs() <= steps_between(start, end)
}

// The corners that the saw passes, in order.
fn staircase(start: Corner, end: Corner) -> List<Corner> {
  claim result.first() == start and result.last() == end
  claim result.size == steps_between(start, end) + 1
  claim every i in 1..result.size { steps_between(result[i - 1], result[i]) == 1 }
  claim every corner in result { is_under_line(corner, start, end) }

  (across, down) = ((end.column - start.column).abs(), (end.row - start.row).abs())
  var gone_across = 0, gone_down = 0, corners: List<Corner> = [start]
  while gone_across < across or gone_down < down {
    invariant 2 * (gone_across * down - gone_down * across).abs() <= across + down
    invariant corners.size == gone_across + gone_down + 1
    invariant corners.last() == start.toward(end, gone_across, gone_down)

    // It steps along the axis whose next half step comes first on the line.
    if (2 * gone_across + 1) * down < (2 * gone_down + 1) * across {
      gone_across += 1
    } else {
      gone_down += 1
    }

    proof toward_is_under_line(start, end, gone_across, gone_down)
    corners.push(start.toward(end, gone_across, gone_down))
  }

  corners
}

fn Corner.toward(self, end: Corner, columns: Int, rows: Int) -> Corner {
  Corner {
    column: if end.column < @column { @column - columns } else { @column + columns },
    row: if end.row < @row { @row - rows } else { @row + rows },
  }
}

// A line is the same in a mirror, so only the lengths across and down matter.
proof fn toward_is_under_line(start: Corner, end: Corner, columns: Int, rows: Int) {
  spec across = (end.column - start.column).abs()
  spec down = (end.row - start.row).abs()

  require 0 <= columns <= across, 0 <= rows <= down
  require 2 * (columns * down - rows * across).abs() <= across + down

  claim is_under_line(start.toward(end, columns, rows), start, end)
}

// The seam that joins two neighboring corners, unless that's off the grid.
fn seam_between(sheet: Sheet, a: Corner, b: Corner) -> Seam? {
  claim if [a, b].all(
    corner => 0 <= corner.column < sheet.columns and 0 <= corner.row < sheet.rows()
  ) {
    result is not none
  }

  claim if result is some(seam) and steps_between(a, b) == 1 {
    (first, second) = (a.row * sheet.columns + a.column, b.row * sheet.columns + b.column)
    (start, end) = (seam.start(sheet.columns), seam.end())
    (start == first and end == second) or (start == second and end == first)
  }

  (column, row) = (min(a.column, b.column), min(a.row, b.row))
  if not (0 <= column < sheet.columns and 0 <= row < sheet.rows()) { return none }
  Seam { cell: row * sheet.columns + column, side: if a.row == b.row { :top } else { :left } }
}
