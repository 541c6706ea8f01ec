// Draws the glowing loops of current on a sheet, in its own coordinates.
import browser
import ../physics/flow { Flow }
import ../physics/sheet { Sheet }
import ./contours { Curve }
import ./strokes { Pen, add_curve, fill, stroke }

// A line is drawn at each of these heights of the flow, in amps. They spread out as they rise, so
// that a faint current shows and a fierce one isn't a blur.
const levels = [2, 4, 8, 14, 22, 34, 50, 72, 100, 140, 190, 250, 330, 430, 560]

// The colors of an eddy's lines, and of the wash that gathers inside them, as red, green and blue.
data Glow { line: Literal, wash: Literal }

// The page's key has the same two colors.
const clockwise = Glow { line: "255 206 92", wash: "236 122 10" }
const anticlockwise = Glow { line: "110 226 255", wash: "6 104 214" }

pub fn draw(pen: Pen, flow: Flow, sheet: Sheet, clock: F64) {
  strongest = flow.strongest_eddy()
  for rank, amps in levels {
    if F64(amps) >= strongest { break }

    // The outer lines fade as the inner ones grow, which keeps the eye on the eddies.
    brightness = (F64(amps) / strongest).pow(0.4) * min(0.6 + F64(rank) * 0.08, 1.0)
    phase = clock * 0.6 + F64(rank) * 0.37
    for (sign, glow) in [(1, anticlockwise), (-1, clockwise)] {
      lines = contours.current_lines(flow, sheet, i32(sign * amps * 1000))
      draw_lines(pen, lines, glow, brightness, phase)
    }
  }
}

fn draw_lines(pen: Pen, lines: [Curve], glow: Glow, brightness: F64, phase: F64) {
  pen.begin_path()
  for curve in lines { add_curve(pen, curve) }

  fill(pen, "rgb({glow.wash} / {0.3 * brightness})")
  pen.global_composite_operation = :lighter
  stroke(pen, 3.2, "rgb({glow.line} / {0.14 * brightness})")
  stroke(pen, 0.4 + 0.6 * brightness, "rgb({glow.line} / {brightness})")
  pen.begin_path()
  for curve in lines { add_arrowheads(pen, curve, phase) }

  fill(pen, "rgb({glow.line} / {0.1 + brightness})")
  pen.global_composite_operation = :source_over
}

// Two arrowheads glide round each line, once for each unit of `phase`.
fn add_arrowheads(pen: Pen, curve: Curve, phase: F64) {
  if curve.size < 12 { return }
  for offset in [0.0, 0.5] {
    [tip, left, right] = contours.arrowhead(curve, (phase + offset).floor_mod(1.0))
    pen.move_to(tip.x, tip.y)
    pen.line_to(left.x, left.y)
    pen.line_to(right.x, right.y)
  }
}
