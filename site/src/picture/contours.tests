import ../physics/circuit { Circuit }
import ../physics/saw { Line, cut_along }

// It's positive if the curve runs clockwise on the screen.
fn area(curve: Curve) -> F64 {
  List.filled_by(curve.size, i => curve[i].cross(curve[(i + 1) % curve.size]) / 2.0).sum()
}

test "a ring has two outlines, near its two radii" {
  [outer, inner] = outlines(Sheet.ring(28.0, 44.0)) else panic("a ring has two edges")
  expect every point in outer { point.length().is_near(44.0, 1.5) }
  expect every point in inner { point.length().is_near(28.0, 1.5) }
  expect outlines(Sheet.shaped(8.0, 8.0, _ => false)).is_empty()
}

test "a magnet that moves right has a clockwise line ahead of it, and the opposite behind" {
  sheet = Sheet.plate(120.0, 120.0)
  flow = Circuit(sheet).flow(vector(0.0, 0.0), vector(1000.0, 0.0), 238_400.0)
  [ahead] = current_lines(flow, sheet, -100_000) else panic("there's one eddy ahead")
  [behind] = current_lines(flow, sheet, 100_000) else panic("there's one eddy behind")
  expect ahead.all(point => point.x > 0.0) and area(ahead) > 500.0
  expect behind.all(point => point.x < 0.0) and area(behind) < -500.0
}

test "an arrowhead points the way that its curve runs" {
  square: Curve = [vector(0.0, 0.0), vector(10.0, 0.0), vector(10.0, 10.0), vector(0.0, 10.0)]
  [tip, left, right] = arrowhead(square, 0.125)
  expect tip == vector(7.0, 0.0) and left.x < 5.0 and right.x < 5.0
}

type Offset = Int where -28 <= it <= 28

test "no line that's drawn crosses a slot, or leaves the plate" (
  x: Offset,
  depth: Offset,
  magnet: Offset,
) {
  var sheet = Sheet.plate(64.0, 64.0)
  (slot, bottom) = (F64(x / 4 * 4), F64(depth / 4 * 4))
  cut_along(edit sheet, Line { from: vector(slot, -40.0), to: vector(slot, bottom) })
  flow = Circuit(sheet).flow(vector(F64(magnet), -5.0), vector(900.0, 300.0), 238_400.0)
  lines = [-30_000, -2000, 2000, 30_000].flat_map(level => current_lines(flow, sheet, i32(level)))
  expect not lines.is_empty()
  for curve in lines {
    for i, point in curve {
      expect point.max_abs_component() < 32.0
      next = curve[(i + 1) % curve.size]
      if min(point.x, next.x) <= slot <= max(point.x, next.x) and point.x != next.x {
        expect point.mix(next, (slot - point.x) / (next.x - point.x)).y > bottom
      }
    }
  }
}
