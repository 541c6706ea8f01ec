// The shape of a piece of metal: a grid of square cells, and the seams between them that are cut.
//
// Cells are numbered row by row, and a corner has the number of the cell to its lower right. There
// is always a border of air round the metal, so that no row touches the next.
import ./plane { Circle, Vector, vector, zero }

// The side of a cell, in millimeters.
pub const cell_size = 4.0

pub type Columns = Int where 1 <= it <= 1000
pub type Side = top | left

// The edge that a cell shares with the one above it, or the one to its left.
pub data Seam { cell: Size, side: Side }

// The cell on the far side of the seam.
pub fn Seam.neighbor(self, columns: Columns) -> Int {
  if @side == :top { @cell - columns } else { @cell - 1 }
}

// A seam runs clockwise round its cell, from one corner to the next.
pub fn Seam.start(self, columns: Columns) -> Int {
  if @side == :top { @cell } else { @cell + columns }
}

pub fn Seam.end(self) -> Int {
  if @side == :top { @cell + 1 } else { @cell }
}

pub type Sheet {
  pub readonly columns: Columns,
  pub readonly metal: List<Bool>,
  pub readonly cuts: Set<Seam> = Set(),
  // The circles that its round edges follow. Only the picture uses them.
  pub readonly rims: List<Circle> = [],
}

// Makes a sheet of the cells whose middles `covers` accepts. Places on a sheet are measured from
// its center.
pub fn Sheet.shaped(width: F64, height: F64, covers: fn(Vector) -> Bool) -> Sheet {
  (columns, rows) = (cells_across(width) + 2, cells_across(height) + 2)
  var sheet = Sheet { columns, metal: List.filled(columns * rows, false) }
  for row in 1..rows - 1 {
    for column in 1..columns - 1 {
      cell = row * columns + column
      sheet.metal[cell] = covers(sheet.middle_of(cell))
    }
  }

  sheet
}

// The count is even, so that the center of a sheet is a corner.
fn cells_across(length: F64) -> Int { 2 * (length / cell_size / 2.0).ceil().to_int_clamped(1, 400) }

pub fn Sheet.plate(width: F64, height: F64) -> Sheet { Sheet.shaped(width, height, _ => true) }

pub fn Sheet.with_rims(take self, take rims: List<Circle>) -> Sheet { Sheet { ..self, rims } }

pub fn Sheet.cell_count(self) -> Size { @metal.size }
pub fn Sheet.corner_count(self) -> Int { @metal.size + @columns }
pub fn Sheet.rows(self) -> Int { @metal.size / @columns }

// The corner in the middle of the sheet.
pub fn Sheet.center(self) -> Int { @rows() / 2 * @columns + @columns / 2 }

pub fn Sheet.is_metal(self, cell: Int) -> Bool { 0 <= cell < @metal.size and @metal[cell] }

// Whether the seam has metal on both sides. A cut that has lost either has become an edge.
pub fn Sheet.is_in_metal(self, seam: Seam) -> Bool {
  @is_metal(seam.cell) and @is_metal(seam.neighbor(@columns))
}

pub fn Sheet.conducts(self, seam: Seam) -> Bool { @is_in_metal(seam) and not @cuts.has(seam) }

pub fn Sheet.seams(self) -> List<Seam> {
  claim every seam: Seam { result.has(seam) == (seam.cell < @cell_count()) }

  var seams = List<Seam>()
  for cell in 0..@cell_count() {
    seams.push(Seam { cell, side: :top })
    seams.push(Seam { cell, side: :left })
  }

  seams
}

// A cell's four seams, clockwise from the top, each with the cell that's beyond it.
pub fn Sheet.sides_of(self, cell: Size) -> [(Seam, Int); 4] {
  (right, below) = (cell + 1, cell + @columns)
  [
    (Seam { cell, side: :top }, cell - @columns),
    (Seam { cell: right, side: :left }, right),
    (Seam { cell: below, side: :top }, below),
    (Seam { cell, side: :left }, cell - 1),
  ]
}

pub fn Sheet.place_of(self, corner: Int) -> Vector {
  column = F64(corner % @columns) - F64(@columns) / 2.0
  row = F64(corner / @columns) - F64(@rows()) / 2.0
  vector(column, row) * cell_size
}

// How far a place is outside the rectangle that the metal was cut from.
pub fn Sheet.distance_to(self, place: Vector) -> F64 {
  (place.abs() + @place_of(@columns + 1)).max(zero).length()
}

pub fn Sheet.middle_of(self, cell: Int) -> Vector { @place_of(cell) + cell_size / 2.0 }

pub fn Sheet.middle_of_seam(self, seam: Seam) -> Vector {
  (@place_of(seam.start(@columns)) + @place_of(seam.end())) / 2.0
}

// Cutting a seam stops it from conducting, and leaves the others as they were.
pub fn Sheet.cut(edit self, seam: Seam) {
  claim every other: Seam {
    @conducts(other) == ((old self).conducts(other) and other != seam)
  }

  if @conducts(seam) { @cuts.add(seam) }
}

// Closes a cut, unless it has become an edge, where there's nothing left to join.
pub fn Sheet.close(edit self, seam: Seam) {
  if @is_in_metal(seam) { @cuts.swap_remove(seam) }
}

// Takes out the metal that isn't kept, and returns it as a sheet of its own.
pub fn Sheet.split_off(edit self, is_kept: [Bool]) -> Sheet {
  require is_kept.size == @cell_count()

  // Each cell of metal ends up in just one of the two.
  claim every cell in 0..is_kept.size {
    @is_metal(cell) == ((old self).is_metal(cell) and is_kept[cell])
      and result.is_metal(cell) == ((old self).is_metal(cell) and not is_kept[cell])
  }

  offcut = Sheet {
    ..self,
    metal: List.filled_by(@metal.size, cell => @metal[cell] and not is_kept[cell]),
  }

  @metal = List.filled_by(@metal.size, cell => @metal[cell] and is_kept[cell])
  offcut
}

pub fn Sheet.metal_cells(self) -> List<Int> {
  List.filled_by(@metal.size, cell => cell).filter(cell => @metal[cell])
}

// In millimeters.
pub fn Sheet.sawn_length(self) -> F64 { F64(@cuts.size) * cell_size }
