// Draws where the magnet has been, and where it would be if there were no metal.
import browser
import ../physics/magnet { radius }
import ../physics/plane { Vector, distance, vector }
import ../run { Run, duration }
import ./strokes { Pen, circle, dot, label, stroke }

// The dots are evenly spaced in time, so they crowd together where the magnet was slowed.
pub fn draw(pen: Pen, run: Run, magnet: Vector) {
  for sample in run.samples { dot(pen, sample.place, 1.0, "rgb(255 255 255 / 0.4)") }

  // The ghost fades in as it parts from the magnet, and out as the run ends.
  apartness = distance(run.ghost_place(), magnet) / (2.0 * radius) - 0.5
  opacity = 0.6 * min(apartness, (duration - run.seconds) * 4.0).clamp(0.0, 1.0)
  color = "rgb(200 220 235 / {opacity})"
  circle(pen, run.ghost_place(), radius - 0.5)
  pen.set_line_dash([2.0, 3.0])
  stroke(pen, 1.0, color)
  pen.set_line_dash(List<F64>())
  label(pen, "no", run.ghost_place() - vector(0.0, 3.5), 6.5, color)
  label(pen, "metal", run.ghost_place() + vector(0.0, 3.0), 6.5, color)
}
