// Closing the cuts that are near a line.
import ./plane { Vector }
import ./saw { Line }
import ./sheet { Sheet }

// In millimeters. It's far enough to close all of the staircase that the same line would saw.
pub const reach = 5.0

// It takes no root and doesn't divide, so that a place that's exactly at the limit always counts.
fn is_within(limit: F64, line: Line, place: Vector) -> Bool {
  (span, offset) = (line.to - line.from, place - line.from)
  if offset.dot(span) <= 0.0 { return offset.length_squared() <= limit * limit }
  if offset.dot(span) >= span.length_squared() {
    return (place - line.to).length_squared() <= limit * limit
  }

  sideways = span.cross(offset)
  sideways * sideways <= limit * limit * span.length_squared()
}

// Closes each step of a cut whose middle is within reach of the line.
pub fn close_along(edit sheet: Sheet, line: Line) {
  for seam in sheet.cuts.keys() {
    if is_within(reach, line, sheet.middle_of_seam(seam)) { sheet.close(seam) }
  }
}
