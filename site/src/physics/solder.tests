import ./offcuts { drop_loose_metal }
import ./plane { vector }
import ./saw { cut_along }
import ./shapes { Ends, line, line_of, plate }
import ./sheet { Seam }

fn plate_with(cuts: [Line]) -> Sheet {
  var sheet = plate()
  for cut in cuts { cut_along(edit sheet, cut) }

  sheet
}

fn soldered(take sheet: Sheet, stroke: Line) -> Sheet {
  close_along(edit sheet, stroke)
  sheet
}

const slot = line(0.0, -20.0, 0.0, 12.0)

test "a line across a slot bridges it, and the bridge can be sawn again" {
  var sheet = soldered(plate_with([slot]), line(-30.0, 0.0, 30.0, 0.0))
  expect sheet == plate_with([line(0.0, -20.0, 0.0, -4.0), line(0.0, 4.0, 0.0, 12.0)])
  cut_along(edit sheet, slot)
  expect sheet == plate_with([slot])
}

test "the solder reaches exactly 5 mm, beside its line and past its end" {
  sheet = plate_with([slot])
  expect soldered(sheet, line(5.0, -30.0, 5.0, 30.0)).sawn_length() == 0.0
  expect soldered(sheet, line(5.01, -30.0, 5.01, 30.0)) == sheet
  expect soldered(sheet, line(0.0, 40.0, 0.0, 15.0)).sawn_length() == 28.0
  expect soldered(sheet, line(0.0, 40.0, 0.0, 15.01)) == sheet
}

// The nearest steps have their middles at -2, 2 and 6 mm down.
test "a line of no length closes the steps within 5 mm of its point" {
  sheet = plate_with([slot])
  expect soldered(sheet, line(3.0, 2.0, 3.0, 2.0)).sawn_length() == 20.0
  expect soldered(sheet, line(3.01, 2.0, 3.01, 2.0)).sawn_length() == 28.0
}

test "an offcut's edge stays, and so do the cuts that fell with it" {
  var sheet = plate_with([slot, line(-30.0, 0.0, 30.0, 0.0)])
  _ = drop_loose_metal(edit sheet, [vector(-20.0, 20.0)])
  expect soldered(sheet, line(-30.0, -4.0, 30.0, -4.0)) == sheet

  // Of the slot, 12 mm is still in metal.
  after = soldered(sheet, slot)
  expect after.metal == sheet.metal and after.sawn_length() == sheet.sawn_length() - 12.0
}

test "soldering along the line of any cut leaves the plate as it was" (ends: Ends) {
  expect soldered(plate_with([line_of(ends)]), line_of(ends)) == plate_with([])
}

// A slow model, which tries a thousand places on the line. It may be up to 0.05 mm too great.
fn distance_to_step(stroke: Line, seam: Seam) -> F64 {
  corner = vector(F64(seam.cell % 12), F64(seam.cell / 12)) * 4.0 - 24.0
  middle = corner + if seam.side == :top { vector(2.0, 0.0) } else { vector(0.0, 2.0) }
  places = List.filled_by(1001, i => stroke.from.mix(stroke.to, F64(i) / 1000.0))
  places.map(place => (place - middle).length()).min() else panic("there are places")
}

test "on a plate that has every seam cut, any line closes just the steps within 5 mm" (ends: Ends) {
  var sheet = plate_with([])
  for seam in sheet.seams() { sheet.cut(seam) }

  after = soldered(sheet, line_of(ends))
  expect sheet.cuts.has_all(after.cuts)
  for seam in sheet.cuts {
    gap = distance_to_step(line_of(ends), seam)
    expect if after.cuts.has(seam) { gap > 4.999 } else { gap < 5.05 }
  }
}
