// Solves Kirchhoff's equations for loops of current that share equal resistors.
//
// The equations' matrix is factored once, as L Lᵀ, by Cholesky's method. A loop only shares
// resistors with those near it, so each row of L is kept just from its first entry that isn't zero.

// The two loops that run through a resistor, in opposite directions. Either may be the outside,
// which carries no current, and has the number after the last loop's.
pub data Resistor { forward: u16, backward: u16 }

// The row has the columns from `first` to the diagonal, and they begin at `entries[start]`.
data Row { first: u16, start: u32 }

pub type Mesh { rows: List<Row>, entries: List<F64> }

pub fn Mesh.new(loop_count: Size, resistors: [Resistor]) -> Mesh {
  var mesh = Mesh.blank(loop_count, resistors)
  for resistor in resistors {
    (low, high) = resistor.in_order()
    if low == high { continue }
    mesh.entries[mesh.position(low, low)] += 1.0
    if high < loop_count {
      mesh.entries[mesh.position(high, high)] += 1.0
      mesh.entries[mesh.position(high, low)] -= 1.0
    }
  }

  for row in 0..loop_count { mesh.factor_row(row) }

  mesh
}

fn Resistor.in_order(self) -> (u16, u16) { (min(@forward, @backward), max(@forward, @backward)) }

fn Mesh.blank(loop_count: Size, resistors: [Resistor]) -> Mesh {
  var firsts: List<u16> = List.filled_by(loop_count, row => u16(row))
  for resistor in resistors {
    (low, high) = resistor.in_order()
    if high < loop_count { firsts[high] = min(firsts[high], low) }
  }

  var rows = List<Row>(), size = 0
  for row, first in firsts {
    rows.push(Row { first, start: u32(size) })
    size += row - first + 1
  }

  Mesh { rows, entries: List.filled(size, 0.0) }
}

fn Mesh.position(self, row: Int, column: Int) -> Int {
  @rows[row].start + column - @rows[row].first
}

fn Mesh.factor_row(edit self, row: Int) {
  for column in Int(@rows[row].first)..=row {
    first = max(@rows[row].first, @rows[column].first)
    (here, above) = (u32(@position(row, first)), u32(@position(column, first)))
    length = u16(column - first)
    var rest = @entries[here + length]
    for i in 0..length { rest -= @entries[here + i] * @entries[above + i] }
    @entries[here + length] = if column == row {
      rest.sqrt()
    } else {
      rest / @entries[above + length]
    }
  }
}

// Takes the voltage round each loop halfway to the currents that it drives, by solving with L. The
// squares of these values add up to the power that's lost as heat.
pub fn Mesh.solve_first_half(self, edit values: [F64]) {
  for index, row in @rows {
    length = u16(index - row.first)
    var rest = values[index]
    for i in 0..length { rest -= @entries[row.start + i] * values[row.first + i] }
    values[index] = rest / @entries[row.start + length]
  }
}

// Goes the rest of the way, by solving with Lᵀ.
pub fn Mesh.solve_second_half(self, edit values: [F64]) {
  for index, row in reverse @rows {
    length = u16(index - row.first)
    current = values[index] / @entries[row.start + length]
    values[index] = current
    for i in 0..length { values[row.first + i] -= @entries[row.start + i] * current }
  }
}

// The first loop has 2 ohms to itself, the second has 1, and they share 1. So 3a - b = 5 volts, and
// 2b - a = 0.
test "two loops share a resistor" {
  pairs = [(0, 2), (2, 0), (0, 1), (1, 2), (1, 1)]
  mesh = Mesh(2, pairs.map(((a, b)) => Resistor { forward: u16(a), backward: u16(b) }))
  var values = [5.0, 0.0]
  mesh.solve_first_half(edit values)
  mesh.solve_second_half(edit values)
  expect values[0].is_near(2.0, 1e-12) and values[1].is_near(1.0, 1e-12)
}
