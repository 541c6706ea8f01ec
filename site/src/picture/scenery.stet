// The canal side at night, behind every experiment.
import browser
import ../physics/magnet { room }
import ../physics/plane { vector }
import ./strokes { Pen, block, dot, fill, gradient, halo, line, scatter, stroke }

// The picture shows the magnet's room, with the quay and the water below it.
pub const size = vector(room.x, 390.0)

const waterline = 366.0
const moon = vector(384.0, 44.0)

pub fn draw(pen: Pen) {
  draw_sky(pen)
  draw_warehouses(pen, 250.0, 0, "#0e1e2b")
  draw_warehouses(pen, 300.0, 50, "#09151e")
  draw_quay(pen)
  draw_water(pen)
}

fn draw_sky(pen: Pen) {
  pen.fill_style =
    gradient(pen, vector(0.0, 0.0), vector(0.0, room.y), ["#070e19", "#0d1d2d", "#1b3a47"])
  pen.fill_rect(0, 0, size.x, size.y)
  for star in 1..70 {
    place = vector(scatter(star) * size.x, scatter(star + 100) * 190.0)
    dot(pen, place, 0.25 + 0.35 * scatter(star + 200), "rgb(205 225 255 / 0.4)")
  }

  halo(pen, moon, 70.0, "rgb(160 200 225 / 0.13)")
  dot(pen, moon, 9.0, "#9db4c0")
  for (x, y, radius) in [(-3.0, -2.0, 2.4), (3.5, 1.0, 1.6), (-0.5, 4.5, 1.3)] {
    dot(pen, moon + vector(x, y), radius, "#8ba2af")
  }
}

// A row of gables, whose eaves are at about that height.
fn draw_warehouses(pen: Pen, eaves: F64, first_seed: Int, color: Str) {
  var left = -12.0, seed = first_seed
  while left < size.x {
    seed += 1
    width = 34.0 + 26.0 * scatter(seed)
    top = eaves - 44.0 * scatter(seed + 300)
    pen.begin_path()
    pen.move_to(left, room.y)
    pen.line_to(left, top)
    pen.line_to(left + width / 2.0, top - width * 0.45 * scatter(seed + 400).round())
    pen.line_to(left + width, top)
    pen.line_to(left + width, room.y)
    fill(pen, color)
    draw_windows(pen, left + width / 2.0, top, seed)
    left += width - 0.5
  }
}

fn draw_windows(pen: Pen, middle: F64, top: F64, seed: Int) {
  for pane in 0..9 {
    place = vector(middle + F64(pane % 3 - 1) * 9.0, top + 11.0 + F64(pane / 3) * 13.0)
    is_lit = scatter(seed * 9 + pane) > 0.88
    block(
      pen,
      place,
      3.6,
      6.0,
      if is_lit { "rgb(240 190 110 / 0.26)" } else { "rgb(0 0 0 / 0.16)" },
    )
  }
}

fn draw_quay(pen: Pen) {
  pen.fill_style = "#0a1116"
  pen.fill_rect(0, room.y, size.x, waterline - room.y)
  for stone in 0..30 {
    (course, along) = (F64(stone / 15), F64(stone % 15))
    center = vector(along * 38.0 + course * 19.0, room.y + 3.8 + course * 8.2)
    block(pen, center, 37.0, 7.5, "hsl(205 14% {17.0 - course * 5.0 + 4.0 * scatter(stone)}%)")
  }

  line(pen, vector(0.0, room.y), room, 0.7, "#4a5d68")
}

fn draw_water(pen: Pen) {
  pen.fill_style =
    gradient(pen, vector(0.0, waterline), vector(0.0, size.y), ["#0b232b", "#061219"])
  pen.fill_rect(0, waterline, size.x, size.y - waterline)
  for ripple in 1..70 {
    is_moonlit = ripple % 5 == 0
    x = if is_moonlit { moon.x - 25.0 + 36.0 * scatter(ripple) } else { size.x * scatter(ripple) }
    left = vector(x, waterline + 2.0 + 21.0 * scatter(ripple + 500))
    color = if is_moonlit { "rgb(170 205 220 / 0.3)" } else { "rgb(110 170 185 / 0.1)" }
    line(pen, left, left + vector(6.0 + 16.0 * scatter(ripple + 600), 0.0), 0.6, color)
  }
}
