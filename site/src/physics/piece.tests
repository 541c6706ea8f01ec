const mass = 0.2

fn plate_on(mount: Mount, metal: Metal = :copper) -> Piece {
  setup = Setup { name: "Plate", home: vector(100.0, 100.0), mount, grips: [vector(-40.0, -40.0)] }
  Piece(setup, Stock { metal, sheet: Sheet.plate(80.0, 80.0) })
}

fn passing_center() -> Motion {
  Motion { place: vector(100.0, 100.0), velocity: vector(1000.0, 0.0) }
}

// In joules.
fn kinetic_energy(piece: Piece, magnet: Motion) -> F64 {
  (mass * magnet.velocity.length_squared() + piece.weight.inertia * piece.speed.powi(2)) / 2e6
}

test "a trolley gains the momentum that the magnet loses, until they move as one" {
  var piece = plate_on(:trolley(-500.0, 500.0)), magnet = passing_center()
  for _ in 0..100 { _ = piece.brake(edit magnet, mass, 0.01) }

  // The plate is 25.6 cubic centimeters of copper, and its trolley weighs 30 grams.
  shared_speed = 1000.0 * mass / (mass + 0.229_376 + 0.03)
  expect piece.speed.is_near(shared_speed, 0.01) and magnet.velocity.x.is_near(shared_speed, 0.01)
  piece.stir(magnet)
  expect piece.flow.strongest_eddy() == 0.0
}

fn upright_at(x: F64) -> Line { Line { from: vector(x, 0.0), to: vector(x, 200.0) } }

// How fast a trolley goes once it has caught up with the magnet.
fn speed_in_tow(take piece: Piece) -> F64 {
  var magnet = passing_center()
  for _ in 0..100 { _ = piece.brake(edit magnet, mass, 0.1) }

  piece.speed
}

// Three quarters of the plate is 172 grams of copper, or 52 of aluminum.
test "a trolley is easier to tow once it has lost metal, or is a lighter one" {
  var piece = plate_on(:trolley(-500.0, 500.0))
  _ = piece.saw([upright_at(120.0)])
  expect speed_in_tow(piece).is_near(1000.0 * mass / (mass + 0.172_032 + 0.03), 0.01)
  piece.restock(Stock { ..piece.stock(), metal: :aluminum })
  expect speed_in_tow(piece).is_near(1000.0 * mass / (mass + 0.051_84 + 0.03), 0.01)
}

test "a hanging piece that loses one side settles with the middle of the rest under its pivot" {
  var piece = plate_on(:strings(vector(0.0, -120.0)))
  _ = piece.saw([upright_at(100.0)])
  for _ in 0..3000 { piece.coast(0.01) }

  expect piece.pose().to_world(vector(-20.0, 0.0)).x.is_near(100.0, 0.01)
}

// A square's moment of inertia is m a² / 6, and the cells' own, which is left out, is 1/400 of it.
test "a wheel's inertia is that of its metal" {
  expect (plate_on(:axle).weight.inertia - 50.0).is_near(0.229_376 * 6400.0 / 6.0 * 0.9975, 1e-6)
}

test "a piece goes on moving when it's sawn" {
  var whole = Piece { ..plate_on(:trolley(-500.0, 500.0)), travel: 10.0, speed: 300.0 }
  var sawn = copy whole
  expect not sawn.saw([upright_at(120.0)]).metal_cells().is_empty()
  whole.coast(0.1)
  sawn.coast(0.1)
  expect sawn.travel > 30.0 and sawn.travel == whole.travel and sawn.speed == whole.speed
}

type Offset = Int where -60 <= it <= 60

const mounts: List<Mount> = [:clamp, :trolley(-99.0, 99.0), :strings(vector(0.0, -120.0)), :axle]

test "braking never adds energy, and all that it takes is heat" (
  metal: Metal,
  x: Offset,
  y: Offset,
  speed: Offset,
  turn: Offset,
) {
  for mount in mounts {
    var piece = Piece {
      ..plate_on(mount, metal: metal),
      travel: F64(turn) / 200.0,
      speed: F64(speed) / 9.0,
    }

    var magnet = Motion {
      place: vector(100.0 + F64(x), 100.0 + F64(y)),
      velocity: vector(700.0, -400.0),
    }

    before = kinetic_energy(piece, magnet)
    heat = piece.brake(edit magnet, mass, 0.5)
    expect heat >= 0.0 and (before - heat).is_near(kinetic_energy(piece, magnet), 1e-9)
  }
}

test "a still magnet brakes a trolley, until they move as one" {
  var piece = Piece { ..plate_on(:trolley(-500.0, 500.0)), speed: 1000.0 }
  var magnet = Motion { place: vector(100.0, 100.0) }
  for _ in 0..100 { _ = piece.brake(edit magnet, mass, 0.01) }

  shared_speed = 1000.0 * 0.259_376 / (mass + 0.259_376)
  expect piece.speed.is_near(shared_speed, 0.01) and magnet.velocity.x.is_near(shared_speed, 0.01)
}

// The velocity of the metal that's at a place in the world, found by watching it move.
fn velocity_at(piece: Piece, place: Vector) -> Vector {
  later = Piece { ..piece, travel: piece.travel + piece.speed * 1e-7 }
  (later.pose().to_world(piece.pose().to_sheet(place)) - place) / 1e-7
}

test "metal that passes a still magnet has the currents that it would if the magnet passed it" (
  x: Offset,
  y: Offset,
  turn: Offset,
) {
  (mount, speed) = each(
    (Mount.trolley(-99.0, 99.0), 700.0),
    (Mount.strings(vector(0.0, -120.0)), -5.0),
    (Mount.axle, 12.0),
  )
  var still = Piece { ..plate_on(mount), travel: F64(turn) / 200.0 }
  var moving = Piece { ..still, speed }
  place = still.pose().center + vector(F64(x), F64(y)) / 2.0 + 0.25
  moving.stir(Motion { place })
  still.stir(Motion { place, velocity: -velocity_at(moving, place) })
  expect moving.flow.strongest_eddy() > 0.0 and (moving.force - still.force).length() < 1e-4
  expect every corner in 0..still.circuit.sheet.corner_count() {
    (moving.flow.height(corner) - still.flow.height(corner)).abs() <= 1
  }
}

test "a magnet that passes under a pivot to the right swings the piece to the right" {
  var piece = plate_on(:strings(vector(0.0, -120.0))), magnet = passing_center()
  _ = piece.brake(edit magnet, mass, 0.05)
  piece.coast(0.01)
  expect piece.pose().center.x > 101.0 and piece.pose().center.y < 100.0
}

test "a hanging piece swings with a pendulum's period" {
  var piece = Piece { ..plate_on(:strings(vector(0.0, -400.0))), travel: 0.05 }
  var seconds = 0.0
  while piece.speed <= 0.0 {
    piece.coast(0.001)
    seconds += 0.001
  }

  // Half of 2π √(0.4 m / g) is 0.634 s, and friction adds a little.
  expect 0.634 < seconds < 0.645
}

test "the currents and the force go with the metal's conductivity" {
  var copper = plate_on(:clamp), lead = plate_on(:clamp, metal: :lead)
  copper.stir(passing_center())
  lead.stir(passing_center())
  expect (copper.flow.strongest_eddy() / lead.flow.strongest_eddy()).is_near(59.6 / 4.8, 0.01)
  expect (copper.force.x / lead.force.x).is_near(59.6 / 4.8, 1e-9)
}

test "sawing a piece that has turned cuts it where the line is now" {
  var piece = Piece { ..plate_on(:axle), travel: 1.5708 }

  // The grip has turned to the top right, so the quarter on the left falls off.
  offcut = piece.saw([Line { from: vector(80.0, 0.0), to: vector(80.0, 200.0) }])
  expect offcut.metal_cells().size == 100
  expect every cell in offcut.metal_cells() { offcut.middle_of(cell).y > 20.0 }
  expect piece.travel == 1.5708
}

test "current crosses a bridge of solder, and no step of the slot on either side of it" {
  var piece = plate_on(:clamp)
  _ = piece.saw([Line { from: vector(100.0, 0.0), to: vector(100.0, 132.0) }])
  slot = piece.circuit.sheet.cuts.keys()
  piece.restock(piece.soldered(Line { from: vector(0.0, 80.0), to: vector(200.0, 80.0) }))
  piece.stir(Motion { place: vector(90.0, 100.0), velocity: vector(1000.0, 0.0) })
  crossed = slot.filter(seam => piece.flow.through(seam) != 0)
  expect crossed.map(seam => piece.circuit.sheet.middle_of_seam(seam).y) == [-22.0, -18.0]
}

test "a piece feels the magnet until it's out of reach, by when the drag is next to nothing" {
  var piece = plate_on(:clamp)
  piece.stir(passing_center())
  full_force = piece.force.length()
  piece.stir(Motion { ..passing_center(), place: vector(100.0, 211.0) })
  expect 0.0 < piece.force.length() < full_force / 1000.0
  piece.stir(Motion { ..passing_center(), place: vector(100.0, 213.0) })
  expect piece.force == zero
}

test "a long piece's reach is 72 mm from each of its four edges" {
  (outward, edge) = each(
    (vector(1.0, 0.0), 20.0),
    (vector(-1.0, 0.0), 20.0),
    (vector(0.0, 1.0), 60.0),
    (vector(0.0, -1.0), 60.0),
  )
  var piece = plate_on(:clamp)
  piece.restock(Stock { metal: :copper, sheet: Sheet.plate(40.0, 120.0) })
  piece.stir(Motion { place: piece.setup.home + outward * (edge + 71.0), velocity: outward })
  expect piece.force != zero
  piece.stir(Motion { place: piece.setup.home + outward * (edge + 73.0), velocity: outward })
  expect piece.force == zero
}

test "the force that's shown is the one that slows the magnet, even on a piece that has turned" {
  var piece = Piece { ..plate_on(:axle), travel: 0.7 }
  var magnet = Motion { ..passing_center(), place: vector(125.0, 110.0) }
  piece.stir(magnet)
  _ = piece.brake(edit magnet, mass, 1e-6)
  newtons = (magnet.velocity - passing_center().velocity) / 1000.0 * mass / 1e-6
  expect newtons.x < -1.0 and (newtons - piece.force).length() < 0.001
}

test "a trolley bounces back from its buffer" {
  var piece = Piece { ..plate_on(:trolley(-50.0, 50.0)), speed: 1000.0 }
  for _ in 0..10 { piece.coast(0.01) }

  expect 30.0 < piece.travel < 50.0 and piece.speed < 0.0
}
