// The simple marks that the pictures are made of.
import browser
import math { tau }
import ../physics/plane { Vector }

pub type Pen = CanvasRenderingContext2D

pub fn line(pen: Pen, from: Vector, to: Vector, width: F64, color: Str) {
  pen.begin_path()
  pen.move_to(from.x, from.y)
  pen.line_to(to.x, to.y)
  stroke(pen, width, color)
}

pub fn stroke(pen: Pen, width: F64, color: Str) {
  pen.line_width = width
  pen.stroke_style = color
  pen.stroke()
}

pub fn fill(pen: Pen, color: Str) {
  pen.fill_style = color
  pen.fill()
}

// Begins a path that's a circle, to fill or stroke.
pub fn circle(pen: Pen, center: Vector, radius: F64) {
  pen.begin_path()
  pen.arc(center.x, center.y, radius, 0, tau)
}

pub fn dot(pen: Pen, center: Vector, radius: F64, color: Str) {
  circle(pen, center, radius)
  fill(pen, color)
}

pub fn block(pen: Pen, center: Vector, width: F64, height: F64, color: Str) {
  pen.begin_path()
  pen.round_rect(center.x - width / 2.0, center.y - height / 2.0, width, height, 1.5)
  fill(pen, color)
}

// Adds a closed curve to the path, and rounds it off at each point.
pub fn add_curve(pen: Pen, points: [Vector]) {
  last = points.last() else return
  start = last.mix(points[0], 0.5)
  pen.move_to(start.x, start.y)
  for i, point in points {
    middle = point.mix(points[(i + 1) % points.size], 0.5)
    pen.quadratic_curve_to(point.x, point.y, middle.x, middle.y)
  }

  pen.close_path()
}

// The colors are spread evenly.
pub fn gradient(pen: Pen, from: Vector, to: Vector, colors: [Str]) -> CanvasGradient {
  blend = pen.create_linear_gradient(from.x, from.y, to.x, to.y)
  for i, color in colors { blend.add_color_stop(F64(i) / F64(colors.size - 1), color) }

  blend
}

// A soft light, which fades to nothing at its radius.
pub fn halo(pen: Pen, center: Vector, radius: F64, color: Str) {
  glow = pen.create_radial_gradient(center.x, center.y, 0, center.x, center.y, radius)
  glow.add_color_stop(0, color)
  glow.add_color_stop(1, "transparent")
  pen.fill_style = glow
  circle(pen, center, radius)
  pen.fill()
}

pub fn label(pen: Pen, text: Str, center: Vector, size: F64, color: Str) {
  pen.font = "600 {size}px system-ui, sans-serif"
  pen.text_align = :center
  pen.text_baseline = :middle
  pen.fill_style = color
  pen.fill_text(text, center.x, center.y)
}

// A number from 0 to 1 that looks random, but is always the same for a seed.
pub fn scatter(seed: Int) -> F64 { ((F64(seed) * 12.9898).sin() * 43758.5453).floor_mod(1.0) }
