// It's 10 cells square, and so reaches 20 mm each way from its center.
fn plate() -> Sheet { Sheet.plate(40.0, 40.0) }

fn line(x1: F64, y1: F64, x2: F64, y2: F64) -> Line {
  Line { from: vector(x1, y1), to: vector(x2, y2) }
}

const top_left = vector(-20.0, -20.0)

test "only the part of a line that's in metal is sawn, and only once" {
  var sheet = plate()
  cut_along(edit sheet, line(1.0, -300.0, 1.0, 8.0))
  expect sheet.sawn_length() == 28.0
  expect sheet.cuts.has(Seam { cell: 1 * 12 + 6, side: :left })
  cut_along(edit sheet, line(0.0, 8.0, 0.0, -20.0))
  cut_along(edit sheet, line(-20.0, -30.0, -20.0, 30.0))
  cut_along(edit sheet, line(48.0, -30.0, 48.0, 30.0))
  cut_along(edit sheet, line(9.0, 9.0, 9.0, 9.0))
  expect sheet.sawn_length() == 28.0
}

test "a slot leaves the plate whole, and a cut right across drops the far part" {
  var sheet = plate()
  cut_along(edit sheet, line(8.0, -30.0, 8.0, 16.0))
  expect drop_loose_metal(edit sheet, [top_left]).metal_cells().is_empty()
  cut_along(edit sheet, line(8.0, 16.0, 8.0, 30.0))
  expect drop_loose_metal(edit sheet, [top_left]).metal_cells().size == 30
  expect sheet.metal_cells().size == 70
}

test "each grip holds its own part" {
  var sheet = plate()
  cut_along(edit sheet, line(0.0, -30.0, 0.0, 30.0))
  expect drop_loose_metal(edit sheet, [top_left, -top_left]).metal_cells().is_empty()
}

type Height = Int where -12 <= it <= 12

test "a cut at any slant leaves no bridge" (left: Height, right: Height, is_backward: Bool) {
  var sheet = plate()
  (a, b) = (vector(-25.0, F64(left)), vector(25.0, F64(right)))
  cut_along(edit sheet, if is_backward { Line { from: b, to: a } } else { Line { from: a, to: b } })
  _ = drop_loose_metal(edit sheet, [top_left])
  expect every column in 1..=10 {
    sheet.is_metal(12 + column) and not sheet.is_metal(120 + column)
  }
}

test "a line that's nearly upright or level is straightened, and a slanting one isn't" {
  expect line(0.0, 0.0, 9.0, 100.0).straightened() == line(0.0, 0.0, 0.0, 100.0)
  expect line(0.0, 0.0, -100.0, 9.0).straightened() == line(0.0, 0.0, -100.0, 0.0)
  expect line(0.0, 0.0, 30.0, 100.0).straightened() == line(0.0, 0.0, 30.0, 100.0)
}
