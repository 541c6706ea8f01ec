// Draws the saw's sparks and offcuts.
import browser
import math { tau }
import ../debris { Debris, lifetime }
import ../physics/mount { Pose }
import ../physics/plane { gravity, turned, vector }
import ./metalwork { draw_sheet, in_pose }
import ./strokes { Pen, scatter, stroke }

pub fn draw_debris(pen: Pen, debris: Debris) {
  // It falls at half speed, as things on the bench usually do.
  age = debris.age / 2.0
  fall = gravity * (age * age / 2.0)
  pen.save()
  pen.global_alpha = (1.0 - (debris.age / lifetime).powi(2)).clamp(0.0, 1.0)
  falling = Pose { center: debris.pose.center + fall, angle: debris.pose.angle + age }
  in_pose(pen, falling, () => draw_sheet(pen, debris.offcut, debris.metal, () => {}))
  pen.begin_path()
  for i, origin in debris.sparks {
    velocity = turned(vector(40.0 + 220.0 * scatter(i + 1), 0.0), tau * scatter(i + 1000))
    head = origin + velocity * age + fall * 0.15
    tail = head - (velocity + gravity * age * 0.15) * 0.012
    pen.move_to(head.x, head.y)
    pen.line_to(tail.x, tail.y)
  }

  stroke(pen, 0.7, "#ffe9b8")
  pen.restore()
}
