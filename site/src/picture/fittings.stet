// Draws the beam and the mounts that hold the pieces.
import browser
import ../bell { Bell }
import ../physics/magnet { room }
import ../physics/piece { Piece }
import ../physics/plane { Vector, turned, vector }
import ./strokes { Pen, block, circle, dot, gradient, line, stroke }

const iron = "#33434f"
const steel = "#8d9ca7"

pub fn draw_beam(pen: Pen) {
  block(pen, vector(room.x / 2.0, 4.0), room.x + 8.0, 12.0, "#2a211a")
  line(pen, vector(0.0, 10.0), vector(room.x, 10.0), 0.6, "#57432f")
}

// The parts of a mount that are behind its piece.
pub fn draw_support(pen: Pen, piece: Piece) {
  home = piece.setup.home
  grips = piece.setup.grips.map(grip => piece.pose().to_world(grip))
  match piece.setup.mount {
    :clamp => for grip in grips { draw_post(pen, grip, grip.x) }
    :axle => for side in [-70.0, 70.0] { draw_post(pen, home, home.x + side) }
    :strings(pivot) => for grip in grips { draw_string(pen, home + pivot, grip) }
    :trolley(least, most) => draw_trolley(pen, grips, least - piece.travel, most - piece.travel)
  }
}

fn draw_post(pen: Pen, top: Vector, foot: F64) {
  line(pen, top, vector(foot, room.y - 3.0), 4.0, iron)
  block(pen, vector(foot, room.y - 2.0), 22.0, 4.0, iron)
}

fn draw_string(pen: Pen, pivot: Vector, grip: Vector) {
  line(pen, pivot, grip, 0.7, "#7f909b")
  dot(pen, pivot, 2.0, steel)
}

const wheel_radius = 8.0

// The trolley has a wheel above each grip, and can roll that far each way before it hits a buffer.
fn draw_trolley(pen: Pen, grips: [Vector], leftward: F64, rightward: F64) {
  axles = grips.map(grip => grip - vector(0.0, 40.0))
  [back, front] = axles else panic("a trolley has two wheels")
  track = back.y + wheel_radius + 2.0
  line(pen, vector(0.0, track), vector(room.x, track), 3.0, iron)
  for buffer in [back.x + leftward - wheel_radius - 3.0, front.x + rightward + wheel_radius + 3.0] {
    block(pen, vector(buffer, track - 7.0), 5.0, 14.0, "#b8483c")
  }

  line(pen, back, front, 2.0, "#586975")
  for i, axle in axles {
    line(pen, axle, grips[i], 3.0, "#586975")
    draw_wheel(pen, axle)
  }
}

fn draw_wheel(pen: Pen, axle: Vector) {
  dot(pen, axle, wheel_radius, "#18232b")
  stroke(pen, 1.4, steel)
  spoke = turned(vector(wheel_radius, 0.0), axle.x / wheel_radius)
  for arm in [spoke, spoke.perpendicular()] { line(pen, axle - arm, axle + arm, 0.9, steel) }
}

pub fn draw_bolts(pen: Pen, piece: Piece) {
  for grip in piece.setup.grips {
    place = piece.pose().to_world(grip)
    dot(pen, place, 4.2, "#18232b")
    dot(pen, place, 3.2, steel)
    dot(pen, place, 1.3, iron)
  }
}

pub fn draw_bell(pen: Pen, bell: Bell) {
  crown = bell.place - vector(0.0, 13.0)
  line(pen, vector(crown.x, 10.0), crown, 0.7, "#55636d")
  age = bell.seconds_since_struck else 10.0
  for wave in [1.0, 0.6] {
    circle(pen, bell.place, 14.0 + 110.0 * age * wave)
    stroke(pen, 1.2, "rgb(255 220 130 / {max(0.8 - 1.8 * age, 0.0)})")
  }

  pen.save()
  pen.translate(crown.x, crown.y)
  pen.rotate(-0.6 * (-3.0 * age).exp() * (age * 26.0).sin())
  dot(pen, vector(0.0, 22.5), 2.6, "#8a6a22")
  pen.fill_style = gradient(pen, vector(-11.0, 0.0), vector(11.0, 0.0), [
    "#a07c26", "#f6dc86", "#c39a35", "#7a5c18",
  ])
  pen.fill(Path2D("M 0 0 C 10 0 5 14 12 21 H -12 C -5 14 -10 0 0 0 Z"))
  pen.restore()
}
