// Draws one frame of the bench, from back to front.
import browser
import ../physics/piece { Piece }
import ../physics/plane { Vector, vector }
import ../station { Station }
import ./currents
import ./fittings
import ./metalwork { draw_sheet, in_pose }
import ./scenery
import ./strokes { Pen, line }
import ./tackle
import ./trail

pub fn draw(pen: Pen, station: Station, clock: F64) {
  bench = station.bench
  pen.clear_rect(0, 0, scenery.size.x + 1.0, scenery.size.y + 1.0)
  fittings.draw_beam(pen)
  if station.bell is some(bell) { fittings.draw_bell(pen, bell) }
  for piece in bench.pieces { draw_piece(pen, piece, clock) }

  if not station.is_held() { trail.draw(pen, station.run, bench.magnet.motion.place) }
  tackle.draw(pen, bench.magnet, bench.force())
}

fn draw_piece(pen: Pen, piece: Piece, clock: F64) {
  sheet = piece.circuit.sheet
  fittings.draw_support(pen, piece)
  in_pose(pen, piece.pose(), () => {
    draw_sheet(pen, sheet, piece.metal, () => currents.draw(pen, piece.flow, sheet, clock))
  })

  fittings.draw_bolts(pen, piece)
}

pub fn draw_cursor(pen: Pen, place: Vector) {
  for arm in [vector(6.0, 0.0), vector(0.0, 6.0)] {
    line(pen, place - arm, place + arm, 2.6, "black")
    line(pen, place - arm, place + arm, 1.2, "#8dffb8")
  }
}
