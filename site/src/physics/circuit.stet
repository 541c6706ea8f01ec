// A sheet as an electric circuit. It says what currents a moving magnet stirs up there, and how
// hard they push back.
//
// Each seam that conducts is a resistor between two cells, in which the moving field makes a
// voltage. The currents are taken to settle at once, so they depend only on the present motion.
// Places and velocities here are the magnet's, as the sheet sees them.
import ./field
import ./flow { Flow }
import ./loops { Loops }
import ./mesh { Mesh, Resistor }
import ./plane { Vector, vector, zero }
import ./sheet { Seam, Sheet, cell_size }

pub type Circuit { pub readonly sheet: Sheet, loops: Loops, wiring: Wiring }
  // All that's known about a sheet's currents is worked out from the shape that it has now.
  claim @loops == Loops.of(@sheet) and identical(@wiring, Wiring.of(@sheet, @loops))
  claim loops.are_tied(@loops.at_corner, @sheet)

type Wiring { wires: List<Wire>, mesh: Mesh }

// A wire crosses the middle of a seam, which is at x and y, either downward or to the right.
type Wire { resistor: Resistor, x: F64, y: F64, runs_down: Bool }

// The braking force, in newtons for each meter a second. It's a symmetric matrix, since metal may
// resist one direction more than another, and push the magnet sideways.
pub data Drag { xx: F64, xy: F64, yy: F64 }

pub fn Drag.force_against(self, velocity: Vector) -> Vector {
  -vector(@xx * velocity.x + @xy * velocity.y, @xy * velocity.x + @yy * velocity.y)
}

pub fn Circuit.new(sheet: Sheet) -> Circuit {
  claim identical(result.sheet, sheet)

  found = Loops.of(sheet)
  Circuit { sheet, loops: found, wiring: Wiring.of(sheet, found) }
}

fn Wiring.of(sheet: Sheet, found: Loops) -> Wiring {
  conducting = sheet.seams().filter(seam => sheet.conducts(seam))
  wires = conducting.map(seam => Wire.across(seam, sheet, found))
  Wiring { wires, mesh: Mesh(found.count, wires.map(wire => wire.resistor)) }
}

fn Wire.across(seam: Seam, sheet: Sheet, found: Loops) -> Wire {
  (start, end) = (seam.start(sheet.columns), seam.end())
  middle = sheet.middle_of_seam(seam)
  resistor = Resistor { forward: u16(found.at_corner[end]), backward: u16(found.at_corner[start]) }
  Wire { resistor, x: middle.x, y: middle.y, runs_down: seam.side == :top }
}

// Whether there's an unbroken way round this corner, through the metal.
pub fn Circuit.can_circle(self, corner: Int) -> Bool { @loops.at_corner[corner] != @loops.count }

// The volts round each loop if the magnet moves right at a meter a second, and if it moves down.
// Both are solved halfway, which is all that the drag needs.
fn Circuit.half_currents(self, magnet: Vector) -> (List<F64>, List<F64>) {
  var rightward = List.filled(@loops.count + 1, 0.0), downward = List.filled(@loops.count + 1, 0.0)
  for wire in @wiring.wires {
    volts = field.strength(wire.x - magnet.x, wire.y - magnet.y) * (cell_size / 1000.0)
    if wire.runs_down {
      add_volts(edit rightward, wire.resistor, -volts)
    } else {
      add_volts(edit downward, wire.resistor, volts)
    }
  }

  // The last place was the outside's, which isn't a loop.
  rightward.truncate(@loops.count)
  downward.truncate(@loops.count)
  @wiring.mesh.solve_first_half(edit rightward)
  @wiring.mesh.solve_first_half(edit downward)
  (rightward, downward)
}

fn add_volts(edit totals: [F64], resistor: Resistor, volts: F64) {
  totals[resistor.forward] += volts
  totals[resistor.backward] -= volts
}

// `conductance` is a cell's, in siemens.
pub fn Circuit.drag(self, magnet: Vector, conductance: F64) -> Drag {
  (rightward, downward) = @half_currents(magnet)
  var xx = 0.0, xy = 0.0, yy = 0.0
  for i, x in rightward {
    xx += x * x
    xy += x * downward[i]
    yy += downward[i] * downward[i]
  }

  Drag { xx: xx * conductance, xy: xy * conductance, yy: yy * conductance }
}

pub fn Circuit.flow(self, magnet: Vector, velocity: Vector, conductance: F64) -> Flow {
  claim result.keeps_to(@sheet)
  claim if velocity == zero { result.is_still() }

  if velocity == zero { return Flow.still(@sheet.columns) }
  milliamps = @loop_currents(magnet, velocity, conductance)
  Flow(@sheet.columns, @loops.at_corner.map(number => milliamps[number]))
}

// The milliamps round each loop, and then the outside's 0.
fn Circuit.loop_currents(self, magnet: Vector, velocity: Vector, conductance: F64) -> List<i32> {
  var (currents, downward) = @half_currents(magnet)
  for i, edit current in currents { current = current * velocity.x + downward[i] * velocity.y }
  @wiring.mesh.solve_second_half(edit currents)
  currents.push(0.0)
  currents.map(
    current => i32((current * conductance).round().to_int() else panic("a current is finite"))
  )
}
