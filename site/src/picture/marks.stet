// Draws the line that's being marked out for the saw or the solder.
import browser
import math { tau }
import ../physics/plane { Line }
import ../physics/solder
import ./strokes { Pen, dot, fill, line, stroke }

pub fn draw_saw_line(pen: Pen, mark: Line) {
  line(pen, mark.from, mark.to, 2.6, "rgb(0 0 0 / 0.5)")
  pen.set_line_dash([3.0, 3.0])
  stroke(pen, 1.2, "white")
  pen.set_line_dash(List<F64>())
  for end in [mark.from, mark.to] { dot(pen, end, 2.0, "white") }
}

// The band takes in all that the solder would reach. It's faint, so that the cuts show through it.
pub fn draw_solder_band(pen: Pen, mark: Line) {
  span = mark.to - mark.from
  left = span.y.atan2(span.x) - tau / 4.0
  pen.begin_path()
  pen.arc(mark.to.x, mark.to.y, solder.reach, left, left + tau / 2.0)
  pen.arc(mark.from.x, mark.from.y, solder.reach, left + tau / 2.0, left + tau)
  pen.close_path()
  fill(pen, "rgb(225 238 255 / 0.3)")
  stroke(pen, 0.8, "white")
}
