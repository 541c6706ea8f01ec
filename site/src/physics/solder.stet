// Closing the cuts that are near a line.
import ./offcuts { could_be_left }
import ./plane { Line, Vector }
import ./sheet { Seam, Sheet }

// In millimeters. It's far enough to close all of the staircase that the same line would saw.
pub const reach = 5.0

// It takes no root and doesn't divide, so that a place that's exactly at the limit always counts.
fn is_within(limit: F64, line: Line, place: Vector) -> Bool {
  (span, offset) = (line.to - line.from, place - line.from)
  if offset.dot(span) <= 0.0 { return offset.length_squared() <= limit * limit }
  if offset.dot(span) >= span.length_squared() {
    return (place - line.to).length_squared() <= limit * limit
  }

  sideways = span.cross(offset)
  sideways * sideways <= limit * limit * span.length_squared()
}

// Whether a sheet has just the cuts that it had before, less those in its metal that are within 5
// mm of the line.
pub spec fn is_soldered(sheet: Sheet, before: Sheet, line: Line) -> Bool {
  sheet.columns == before.columns
    and sheet.metal == before.metal
    and sheet.rims == before.rims
    and every seam: Seam {
      sheet.cuts.has(seam) == (before.cuts.has(seam) and not closes(line, before, seam))
    }
}

spec fn closes(line: Line, sheet: Sheet, seam: Seam) -> Bool {
  sheet.is_in_metal(seam) and is_within(5.0, line, sheet.middle_of_seam(seam))
}

// Closes each step of a cut whose middle is within reach of the line.
pub fn close_along(edit sheet: Sheet, line: Line) {
  claim is_soldered(sheet, old sheet, line)

  // Solder takes no path away from the current, and never leaves a piece that the saw couldn't.
  claim every seam: Seam { sheet.conducts(seam) or not (old sheet).conducts(seam) }
  claim every blank: Sheet {
    every grips: List<Vector> {
      if could_be_left(old sheet, blank, grips) { could_be_left(sheet, blank, grips) }
    }
  }

  cuts = sheet.cuts.keys()
  for done, seam in cuts {
    invariant every other: Seam {
      sheet.cuts.has(other)
        == ((old sheet).cuts.has(other)
          and not (cuts[..done].has(other) and closes(line, old sheet, other)))
    }

    if is_within(reach, line, sheet.middle_of_seam(seam)) { sheet.close(seam) }
  }
}
