import math { pi }
import ./shapes { Cell, ring_of }

// A cell of copper that's 4 mm thick.
const copper = 238_400.0

const meter_a_second = vector(1000.0, 0.0)

fn drag_in_middle(sheet: Sheet) -> Drag { Circuit(sheet).drag(zero, copper) }

// For a dipole of moment m that moves slowly at a height h over an endless sheet, Reitz (J. Appl.
// Phys. 41, 1970) gives a drag of 3 μ₀² m² σ t / (128 π h⁴), and the peak field is μ₀ m / (2 π h³).
test "a wide plate brakes as hard as the textbook says" {
  height = field.gap / 1000.0
  expected = 3.0 * pi / 32.0 * copper * (field.peak * height).powi(2)
  drag = drag_in_middle(Sheet.plate(280.0, 280.0))
  expect (drag.xx / expected).is_near(1.0, 0.02) and (drag.yy / expected).is_near(1.0, 0.02)
  expect drag.xy.abs() < 1e-9
}

// Lenz's law: the eddy ahead opposes the field that's arriving, and the one behind holds on to it.
test "the eddy ahead of the magnet runs clockwise, and the one behind runs the other way" {
  sheet = Sheet.plate(120.0, 120.0)
  flow = Circuit(sheet).flow(zero, meter_a_second, copper)
  center = 16 * 32 + 16
  expect sheet.place_of(center) == zero
  expect flow.height(center + 4) < -100_000 and flow.height(center - 4) == -flow.height(center + 4)
}

test "slots take away most of the braking, though no metal is gone" {
  var comb = Sheet.plate(120.0, 120.0)
  for column in 4..30 by 3 {
    for row in 1..28 { comb.cut(Seam { cell: row * 32 + column, side: :left }) }
  }

  expect drag_in_middle(comb).xx < drag_in_middle(Sheet.plate(120.0, 120.0)).xx / 5.0
}

test "one slit stops the current that goes round a ring" {
  var ring = ring_of(28.0, 44.0)
  hole = 12 * 24 + 12
  magnet = vector(-30.0, 0.0)
  expect Circuit(ring).flow(magnet, meter_a_second, copper).height(hole) < -100_000
  for row in 1..6 { ring.cut(Seam { cell: row * 24 + 12, side: :left }) }
  expect Circuit(ring).flow(magnet, meter_a_second, copper).height(hole) == 0
}

test "a sheet with no loops, or no metal, doesn't brake" {
  expect drag_in_middle(Sheet.shaped(8.0, 40.0, place => place.x > 0.0)).xx == 0.0
  expect drag_in_middle(Sheet.shaped(8.0, 8.0, _ => false)).yy == 0.0
}

type Offset = Int where -40 <= it <= 40

data Scrap { holes: List<Cell>, top_cuts: List<Cell>, left_cuts: List<Cell> }

fn Scrap.sheet(self) -> Sheet {
  whole = Sheet.plate(24.0, 24.0)
  var sheet =
    Sheet.shaped(24.0, 24.0, place => not @holes.any(cell => whole.middle_of(cell) == place))
  for cell in @top_cuts { sheet.cut(Seam { cell, side: :top }) }
  for cell in @left_cuts { sheet.cut(Seam { cell, side: :left }) }

  sheet
}

// The field at a seam's middle, and the step from the cell beyond the seam to its own, in meters.
fn field_and_step(sheet: Sheet, seam: Seam, magnet: Vector) -> (F64, Vector) {
  (from, to) = (sheet.middle_of(seam.neighbor(sheet.columns)), sheet.middle_of(seam.cell))
  offset = (from + to) / 2.0 - magnet
  (field.strength(offset.x, offset.y), (to - from) / 1000.0)
}

// A plain model that knows nothing of loops. It lets charge pile up in the cells until their
// voltages stop changing, and gives the amps through each seam that conducts.
fn settled_currents(sheet: Sheet, magnet: Vector, velocity: Vector) -> List<(Seam, F64)> {
  seams = sheet.seams().filter(seam => sheet.conducts(seam))
  pushes = seams.map(seam => {
    (teslas, step) = field_and_step(sheet, seam, magnet)
    teslas * step.cross(velocity / 1000.0)
  })

  var volts = List.filled(sheet.cell_count(), 0.0), amps = List.filled(seams.size, 0.0)
  loop {
    var gains = List.filled(sheet.cell_count(), 0.0)
    for i, seam in seams {
      beyond = seam.neighbor(sheet.columns)
      amps[i] = (pushes[i] + volts[beyond] - volts[seam.cell]) * copper
      gains[seam.cell] += amps[i]
      gains[beyond] -= amps[i]
    }

    if gains.all(gain => gain.abs() < 1e-9) { break }
    for cell, gain in gains { volts[cell] += 0.2 * gain / copper }
  }

  List.filled_by(seams.size, i => (seams[i], amps[i]))
}

fn expect_to_match_model(sheet: Sheet, magnet: Vector) {
  velocity = vector(800.0, -600.0)
  circuit = Circuit(sheet)
  flow = circuit.flow(magnet, velocity, copper)
  var force_on_metal = zero
  for (seam, amps) in settled_currents(sheet, magnet, velocity) {
    expect (F64(flow.through(seam)) / 1000.0).is_near(amps, 0.002)
    (teslas, step) = field_and_step(sheet, seam, magnet)
    force_on_metal += vector(-step.y, step.x) * (amps * teslas)
  }

  force_on_magnet = circuit.drag(magnet, copper).force_against(velocity / 1000.0)
  expect (force_on_magnet + force_on_metal).length() < 1e-6
  expect force_on_magnet.dot(velocity) <= 1e-9
}

test "the currents and the braking match a plain model, on any scrap" (
  scrap: Scrap,
  x: Offset,
  y: Offset,
) {
  expect_to_match_model(scrap.sheet(), vector(F64(x), F64(y)))
}

test "they match on a zigzag too, along which charge is slow to spread" {
  zigzag = Scrap { holes: [], top_cuts: [], left_cuts: [52, 29, 28, 20, 13, 11, 19, 21, 36, 44] }
  expect_to_match_model(zigzag.sheet(), zero)
}

test "one more cut never makes the braking stronger" (scrap: Scrap, cell: Cell, x: Offset) {
  var sheet = scrap.sheet()
  before = Circuit(sheet).drag(vector(F64(x), 3.0), copper)
  sheet.cut(Seam { cell, side: :top })
  after = Circuit(sheet).drag(vector(F64(x), 3.0), copper)
  expect after.xx <= before.xx + 1e-12 and after.yy <= before.yy + 1e-12
}
