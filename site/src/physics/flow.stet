// The electric current all over a sheet, at one moment.
//
// A flow is kept as a height at each corner of the grid, like a hill's. The current through a seam
// is the difference between the heights at its two ends, so current runs along the hill's contours,
// anticlockwise round a peak. Heights are whole milliamps, so that no rounding can leak any.
import ./sheet { Columns, Seam, Sheet }

pub type Flow { pub readonly columns: Columns, heights: List<i32> }

pub fn Flow.new(columns: Columns, take heights: List<i32>) -> Flow { Flow { columns, heights } }

// No current anywhere.
pub fn Flow.still(columns: Columns) -> Flow { Flow { columns, heights: [] } }

// The air round a sheet is at height 0.
pub fn Flow.height(self, corner: Int) -> i32 { @heights.get(corner) else 0 }

// The milliamps that cross a seam into its cell, which are negative if they're leaving it.
pub fn Flow.through(self, seam: Seam) -> Int {
  Int(@height(seam.end())) - @height(seam.start(@columns))
}

// The amps that go round the strongest eddy.
pub fn Flow.strongest_eddy(self) -> F64 {
  F64(max(Int(@heights.max() else 0), -Int(@heights.min() else 0))) / 1000.0
}

pub spec fn Flow.is_still(self) -> Bool {
  every corner: Int { @height(corner) == 0 }
}

// No current crosses a cut, or goes into the air.
pub spec fn Flow.keeps_to(self, sheet: Sheet) -> Bool {
  @columns == sheet.columns and every seam: Seam {
    if seam.cell < sheet.cell_count() and not sheet.conducts(seam) { @through(seam) == 0 }
  }
}

// Whatever flows into a cell exactly equals what flows out, in any flow at all.
pub proof fn every_cell_balances(flow: Flow, cell: Size, right: Size, below: Size) {
  require right == cell + 1, below == cell + flow.columns

  claim flow.through(Seam { cell, side: :top }) + flow.through(Seam { cell, side: :left })
    == flow.through(Seam { cell: below, side: :top })
      + flow.through(Seam { cell: right, side: :left })
}
