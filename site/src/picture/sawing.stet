// Draws the line that's marked for the saw or the solder, and the saw's sparks and offcuts.
import browser
import math { tau }
import ../debris { Debris, lifetime }
import ../physics/mount { Pose }
import ../physics/plane { gravity, turned, vector }
import ../physics/saw { Line }
import ../physics/solder
import ./metalwork { draw_sheet, in_pose }
import ./strokes { Pen, dot, fill, line, scatter, stroke }

pub fn draw_mark(pen: Pen, mark: Line) {
  line(pen, mark.from, mark.to, 2.6, "rgb(0 0 0 / 0.5)")
  pen.set_line_dash([3.0, 3.0])
  stroke(pen, 1.2, "white")
  pen.set_line_dash(List<F64>())
  for end in [mark.from, mark.to] { dot(pen, end, 2.0, "white") }
}

// The band takes in all that the solder would reach. It's faint, so that the cuts show through it.
pub fn draw_reach(pen: Pen, mark: Line) {
  span = mark.to - mark.from
  left = span.y.atan2(span.x) - tau / 4.0
  pen.begin_path()
  pen.arc(mark.to.x, mark.to.y, solder.reach, left, left + tau / 2.0)
  pen.arc(mark.from.x, mark.from.y, solder.reach, left + tau / 2.0, left + tau)
  pen.close_path()
  fill(pen, "rgb(225 238 255 / 0.3)")
  stroke(pen, 0.8, "white")
}

pub fn draw_debris(pen: Pen, debris: Debris) {
  // It falls at half speed, as things on the bench usually do.
  age = debris.age / 2.0
  fall = gravity * (age * age / 2.0)
  pen.save()
  pen.global_alpha = (1.0 - (debris.age / lifetime).powi(2)).clamp(0.0, 1.0)
  falling = Pose { center: debris.pose.center + fall, angle: debris.pose.angle + age }
  in_pose(pen, falling, () => draw_sheet(pen, debris.offcut, debris.metal, () => {}))
  pen.begin_path()
  for i, origin in debris.sparks {
    velocity = turned(vector(40.0 + 220.0 * scatter(i + 1), 0.0), tau * scatter(i + 1000))
    head = origin + velocity * age + fall * 0.15
    tail = head - (velocity + gravity * age * 0.15) * 0.012
    pen.move_to(head.x, head.y)
    pen.line_to(tail.x, tail.y)
  }

  stroke(pen, 0.7, "#ffe9b8")
  pen.restore()
}
