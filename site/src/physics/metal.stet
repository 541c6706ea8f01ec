// The metals. A magnet sticks to none of them.
import ./sheet { cell_size }

// Every piece is this many millimeters thick.
pub const thickness = 4.0

// Conductivity is in megasiemens a meter, and density in grams a cubic centimeter.
pub table Metal | label: Str        | conductivity: F64 | density: F64 {
  copper        | "Copper"          | 59.6              | 8.96
  aluminum      | "Aluminum"        | 37.7              | 2.70
  brass         | "Brass"           | 15.9              | 8.50
  lead          | "Lead"            | 4.8               | 11.34
  steel         | "Stainless steel" | 1.35              | 8.00
}

// In siemens, from one side of a cell to the other.
pub fn Metal.conductance(self) -> F64 { @conductivity * thickness * 1000.0 }

// In kilograms.
pub fn Metal.cell_mass(self) -> F64 { @density * cell_size * cell_size * thickness / 1e6 }

expect Metal.copper.conductance().is_near(238_400.0, 1e-6)
expect Metal.aluminum.cell_mass().is_near(0.000_172_8, 1e-12)

// The usual figures, in nano-ohm meters and in kilograms a cubic meter.
test "the metals conduct and weigh about what the real ones do" {
  (metal, resistivity, density) = each(
    (Metal.copper, 16.8, 8940.0),
    (Metal.aluminum, 26.5, 2700.0),
    (Metal.brass, 62.0, 8530.0),
    (Metal.lead, 208.0, 11_340.0),
    (Metal.steel, 740.0, 8000.0),
  )
  expect (metal.conductivity * resistivity / 1000.0).is_near(1.0, 0.02)
  expect (metal.density * 1000.0 / density).is_near(1.0, 0.02)
}
