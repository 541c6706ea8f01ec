// The lines and sheets that tests share, both plain and drawn at random.
import ./plane { Line, Vector, vector }
import ./sheet { Sheet }

pub fn line(x1: F64, y1: F64, x2: F64, y2: F64) -> Line {
  Line { from: vector(x1, y1), to: vector(x2, y2) }
}

// A plain model. It mustn't share code with the saw or the solder, which are checked against it.
pub fn distance_from(stroke: Line, place: Vector) -> F64 {
  span = stroke.to - stroke.from
  share = if span.length() == 0.0 { 0.0 } else { (place - stroke.from).dot(span) / span.dot(span) }
  (stroke.from.mix(stroke.to, share.clamp(0.0, 1.0)) - place).length()
}

// It's 10 cells square, and so reaches 20 mm each way from its center.
pub fn plate() -> Sheet { Sheet.plate(40.0, 40.0) }

pub fn ring_of(inner_radius: F64, outer_radius: F64) -> Sheet {
  width = 2.0 * outer_radius
  Sheet.shaped(width, width, place => inner_radius <= place.length() <= outer_radius)
}

// A cell of a sheet that's 6 cells square, and has 8 columns with its border.
pub type Cell = Int where 0 <= it < 64

// A line's ends in tenths of a millimeter, so that each may be on the plate or off it.
pub type Tenths = Int where -300 <= it <= 300
pub type Ends = (Tenths, Tenths, Tenths, Tenths)

pub fn line_of(ends: Ends) -> Line {
  line(F64(ends.0) / 10.0, F64(ends.1) / 10.0, F64(ends.2) / 10.0, F64(ends.3) / 10.0)
}

// A place in the picture, in steps of 13 mm across and 9 mm down.
pub type Spot = Int where 0 <= it <= 40

pub fn place_at(x: Spot, y: Spot) -> Vector { vector(13.0 * F64(x), 9.0 * F64(y)) }

// Lines over the part of the picture that has metal, in tens of millimeters.
pub type Across = Int where 3 <= it <= 48
pub type Down = Int where 6 <= it <= 33
pub type Strokes = List<(Across, Down, Across, Down)> where it.size <= 5

pub fn lines_of(strokes: Strokes) -> List<Line> {
  strokes.map(
    ((x1, y1, x2, y2)) => line(10.0 * F64(x1), 10.0 * F64(y1), 10.0 * F64(x2), 10.0 * F64(y2))
  )
}
