// Draws the beam and the mounts that hold the pieces.
import browser
import ../physics/magnet { room }
import ../physics/piece { Piece }
import ../physics/plane { Vector, vector }
import ./strokes { Pen, block, dot, line }

const iron = "#33434f"

pub fn draw_beam(pen: Pen) {
  block(pen, vector(room.x / 2.0, 4.0), room.x + 8.0, 12.0, "#2a211a")
  line(pen, vector(0.0, 10.0), vector(room.x, 10.0), 0.6, "#57432f")
}

// The parts of a mount that are behind its piece.
pub fn draw_support(pen: Pen, piece: Piece) {
  for grip in piece.setup.grips { draw_post(pen, piece.pose().to_world(grip)) }
}

fn draw_post(pen: Pen, top: Vector) {
  line(pen, top, vector(top.x, room.y - 3.0), 4.0, iron)
  block(pen, vector(top.x, room.y - 2.0), 24.0, 4.0, iron)
}

pub fn draw_bolts(pen: Pen, piece: Piece) {
  for grip in piece.setup.grips {
    place = piece.pose().to_world(grip)
    dot(pen, place, 4.2, "#18232b")
    dot(pen, place, 3.2, "#8d9ca7")
    dot(pen, place, 1.3, iron)
  }
}
