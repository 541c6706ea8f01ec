// Draws the magnet, what it's tied to, and the hand that pulls it.
import browser
import ../physics/magnet { Magnet, radius, room }
import ../physics/plane { Vector, distance, turned, vector }
import ./strokes { Pen, block, circle, dot, fill, gradient, label, line, stroke }

// Newtons of drag are drawn as an arrow this many millimeters long, times their square root.
const arrow_scale = 17.0

pub fn draw(pen: Pen, magnet: Magnet, drag: Vector) {
  place = magnet.motion.place
  if magnet.tether is :rope(anchor, length) { draw_rope(pen, anchor, length, place) }
  if magnet.tether is :rail(height) { draw_rail(pen, height + radius + 1.5) }
  if magnet.hand is some(hand) { draw_hand(pen, hand.place, place) }
  draw_magnet(pen, place)
  draw_drag(pen, place, drag)
}

fn draw_rope(pen: Pen, anchor: Vector, length: F64, place: Vector) {
  // A slack rope hangs in a curve of about its own length.
  reach = distance(anchor, place)
  sag = max(length * length - reach * reach, 0.0).sqrt() * 0.75
  bend = anchor.mix(place, 0.5) + vector(0.0, sag)
  eye = place + (bend - place).normalize_or_zero() * (radius + 2.0)
  pen.begin_path()
  pen.move_to(anchor.x, anchor.y)
  pen.quadratic_curve_to(bend.x, bend.y, eye.x, eye.y)
  stroke(pen, 2.0, "#6e5b3e")
  pen.set_line_dash([1.2, 2.6])
  stroke(pen, 1.3, "#cbb284")
  pen.set_line_dash(List<F64>())
  for ring in [anchor, eye] {
    circle(pen, ring, 2.6)
    stroke(pen, 1.4, "#aab7c0")
  }
}

// The rail is a shelf of glass, so that it doesn't hide the currents or look like a cut.
fn draw_rail(pen: Pen, height: F64) {
  line(pen, vector(0.0, height), vector(room.x, height), 3.0, "rgb(190 230 240 / 0.2)")
  line(pen, vector(0.0, height - 1.3), vector(room.x, height - 1.3), 0.5, "rgb(220 245 255 / 0.6)")
}

fn draw_hand(pen: Pen, hand: Vector, place: Vector) {
  if distance(hand, place) > radius {
    rim = place + (hand - place).normalize_or_zero() * radius
    line(pen, hand, rim, 1.0, "rgb(255 255 255 / 0.7)")
    dot(pen, hand, 2.6, "white")
  }
}

// Its middle is see-through, since the strongest current is right behind it.
fn draw_magnet(pen: Pen, place: Vector) {
  circle(pen, place, radius)
  fill(pen, "rgb(10 16 24 / 0.3)")
  stroke(pen, 1.6, "rgb(0 0 0 / 0.45)")
  circle(pen, place, radius - 1.6)
  pen.line_width = 3.2
  pen.stroke_style = gradient(pen, place - radius, place + radius, [
    "#fff", "#dfe8ee", "#6b7985", "#d3dde4", "#56626c",
  ])
  pen.stroke()
  circle(pen, place, radius - 3.9)
  stroke(pen, 1.6, "#f0483e")
  label(pen, "N", place + vector(0.0, 0.5), 10.0, "white")
}

fn draw_drag(pen: Pen, place: Vector, drag: Vector) {
  if drag.length() < 0.1 { return }
  heading = drag.normalize_or_zero()
  tail = place + heading * (radius + 1.5)
  tip = tail + heading * (drag.length().sqrt() * arrow_scale)
  pen.begin_path()
  for from in [tail, tip + turned(heading, 2.6) * 5.0, tip + turned(heading, -2.6) * 5.0] {
    pen.move_to(from.x, from.y)
    pen.line_to(tip.x, tip.y)
  }

  stroke(pen, 3.2, "rgb(0 0 0 / 0.45)")
  stroke(pen, 1.7, "white")
}
