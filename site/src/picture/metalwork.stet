// Draws sheets of metal, in their own coordinates.
import browser
import ../physics/metal { Metal }
import ../physics/mount { Pose }
import ../physics/plane { vector }
import ../physics/sheet { Sheet }
import ./contours
import ./strokes { Pen, add_curve, fill, gradient, halo, line, scatter, stroke }

// The metals are dark with age, which lets the currents shine on them.
data Finish { dark: Literal, light: Literal, edge: Literal, tarnish: Literal }

table finish_of(metal: Metal) -> Finish {
  :copper   => Finish { dark: "#522511", light: "#8c4626", edge: "#e39a68", tarnish: "#2c6b5a40" }
  :aluminum => Finish { dark: "#37424d", light: "#64717d", edge: "#cfd9e2", tarnish: "#c5d0d826" }
  :brass    => Finish { dark: "#4c3c10", light: "#877024", edge: "#e3c862", tarnish: "#2a220c55" }
  :lead     => Finish { dark: "#23273a", light: "#3d435c", edge: "#858cab", tarnish: "#9aa0b526" }
  :steel    => Finish { dark: "#283438", light: "#55676b", edge: "#a9c0c4", tarnish: "#6b452833" }
}

const cut_color = "#07101a"

// Has `draw` use the coordinates of a sheet that's in that pose.
pub fn in_pose(pen: Pen, pose: Pose, draw: fn()) {
  pen.save()
  pen.translate(pose.center.x, pose.center.y)
  pen.rotate(pose.angle)
  draw()
  pen.restore()
}

// Draws the sheet, and has `decorate` draw on it. Nothing of that shows off the metal or in a cut.
pub fn draw_sheet(pen: Pen, sheet: Sheet, metal: Metal, decorate: fn()) {
  finish = finish_of(metal)
  pen.save()
  pen.begin_path()
  for outline in contours.outlines(sheet) { add_curve(pen, outline) }

  corner = sheet.place_of(0)
  pen.fill_style =
    gradient(pen, corner, -corner, [finish.dark, finish.light, finish.dark, finish.dark])
  pen.fill()
  stroke(pen, 0.9, finish.edge)
  pen.clip()
  draw_wear(pen, sheet, finish, Int(metal) * 100)
  decorate()
  trace_cuts(pen, sheet)
  stroke(pen, 2.3, finish.edge)
  stroke(pen, 1.6, cut_color)
  pen.restore()
}

// Fills a square that's this many pixels across. The metal is bright and plain, so that cuts show.
pub fn draw_miniature(pen: Pen, sheet: Sheet, metal: Metal, pixels: F64) {
  scale = pixels / (2.0 * sheet.place_of(0).max_abs_component())
  pen.translate(pixels / 2.0, pixels / 2.0)
  pen.scale(scale, scale)
  pen.begin_path()
  for outline in contours.outlines(sheet) { add_curve(pen, outline) }

  fill(pen, finish_of(metal).edge)
  trace_cuts(pen, sheet)
  pen.line_cap = :square
  stroke(pen, 3.0, cut_color)
}

fn draw_wear(pen: Pen, sheet: Sheet, finish: Finish, seed: Int) {
  corner = sheet.place_of(0)
  for mark in seed + 1..seed + 9 {
    place = corner * vector(2.0 * scatter(mark) - 1.0, 2.0 * scatter(mark + 20) - 1.0)
    halo(pen, place, 14.0 + 22.0 * scatter(mark + 40), finish.tarnish)
    scratch = vector(24.0 * scatter(mark + 60), 14.0 * scatter(mark + 80) - 9.0)
    line(pen, -place, scratch - place, 0.3, "rgb(255 255 255 / 0.1)")
  }
}

fn trace_cuts(pen: Pen, sheet: Sheet) {
  pen.begin_path()
  for seam in sheet.cuts {
    if not sheet.is_in_metal(seam) { continue }
    (start, end) = (sheet.place_of(seam.start(sheet.columns)), sheet.place_of(seam.end()))
    pen.move_to(start.x, start.y)
    pen.line_to(end.x, end.y)
  }
}
