import ./offcuts { drop_loose_metal }
import ./plane { distance, vector }
import ./shapes { Ends, distance_from, line, line_of, plate }

test "only the part of a line that's in metal is sawn, and only once" {
  var sheet = plate()
  cut_along(edit sheet, line(1.0, -300.0, 1.0, 8.0))
  expect sheet.sawn_length() == 28.0
  expect sheet.cuts.has(Seam { cell: 1 * 12 + 6, side: :left })
  cut_along(edit sheet, line(0.0, 8.0, 0.0, -20.0))
  cut_along(edit sheet, line(-20.0, -30.0, -20.0, 30.0))
  cut_along(edit sheet, line(48.0, -30.0, 48.0, 30.0))
  cut_along(edit sheet, line(9.0, 9.0, 9.0, 9.0))
  expect sheet.sawn_length() == 28.0
}

type Height = Int where -12 <= it <= 12

test "a cut at any slant leaves no bridge" (left: Height, right: Height, is_backward: Bool) {
  var sheet = plate()
  (a, b) = (vector(-25.0, F64(left)), vector(25.0, F64(right)))
  cut_along(edit sheet, if is_backward { Line { from: b, to: a } } else { Line { from: a, to: b } })
  _ = drop_loose_metal(edit sheet, [vector(-20.0, -20.0)])
  expect every column in 1..=10 {
    sheet.is_metal(12 + column) and not sheet.is_metal(120 + column)
  }
}

// The places where the seams that are cut begin and end.
fn cut_ends(sheet: Sheet) -> List<Vector> {
  sheet.seams().filter(seam => sheet.cuts.has(seam)).flat_map(seam => {
    [sheet.place_of(seam.start(sheet.columns)), sheet.place_of(seam.end())]
  })
}

test "a slanting cut is a staircase, and is measured along its steps" {
  var sheet = plate()
  cut_along(edit sheet, line(-8.0, -4.0, 8.0, 4.0))
  steps = [(-8, -4), (-4, -4), (-4, 0), (0, 0), (4, 0), (4, 4), (8, 4)]
  corners = steps.map(((x, y)) => vector(F64(x), F64(y)))
  expect cut_ends(sheet).all(end => corners.has(end)) and sheet.sawn_length() == 24.0
}

test "each end of a cut goes to the nearest corner" {
  var sheet = plate()
  cut_along(edit sheet, line(-5.9, 2.1, 2.1, 5.9))
  expect cut_ends(sheet)
    == [vector(-4.0, 4.0), vector(0.0, 4.0), vector(0.0, 4.0), vector(4.0, 4.0)]
}

// A pointer that's down is followed out of the window, and across other screens.
test "a cut keeps its slant, however far off it ends" {
  var near = plate(), far = plate()
  cut_along(edit near, line(0.0, 0.0, 80.0, 20.0))
  cut_along(edit far, line(0.0, 0.0, 16_000.0, 4000.0))
  expect cut_ends(far) == cut_ends(near)
}

// An end can move by half a cell's diagonal to reach a corner, and a step can stray by as much.
test "the saw cuts all along any line, and nowhere else" (drawn: Ends) {
  var sheet = plate()
  stroke = line_of(drawn)
  cut_along(edit sheet, stroke)
  ends = cut_ends(sheet)
  expect ends.all(end => distance_from(stroke, end) < 5.66)
  if distance(stroke.from, stroke.to) < 5.66 { return }
  for tenth in 0..=10 {
    place = stroke.from.mix(stroke.to, F64(tenth) / 10.0)
    if place.max_abs_component() < 14.0 { expect ends.any(end => distance(end, place) < 5.66) }
  }
}
