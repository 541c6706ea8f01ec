import ./metal { Metal }
import ./piece { Setup }
import ./plane { vector }

fn wall_of(metal: Metal) -> Bench {
  setup = Setup {
    name: "Wall",
    home: vector(260.0, 175.0),
    mount: :clamp,
    grips: [vector(-100.0, 150.0)],
  }

  Bench(:free, vector(260.0, 80.0), [
    Piece(setup, Stock { metal, sheet: Sheet.plate(200.0, 320.0) }),
  ])
}

// By the formula in circuit.tests, a wide plate of copper drags with 6.47 N for each meter a
// second. That bears the magnet's weight of 2.16 N at 334 mm a second.
test "a magnet sinks past copper at the speed where the drag bears its weight" {
  var bench = wall_of(:copper)
  bench.advance(0.3)
  expect bench.magnet.speed().is_near(334.0, 10.0)
  expect bench.force().y.is_near(-2.16, 0.01)
}

test "the height that the magnet loses turns into speed and heat" {
  var bench = wall_of(:aluminum)
  bench.advance(0.3)
  lost = magnet.mass * 9.81 * (bench.magnet.motion.place.y - 80.0) / 1000.0
  kinetic = magnet.mass * (bench.magnet.speed() / 1000.0).powi(2) / 2.0
  expect ((kinetic + bench.heat) / lost).is_near(1.0, 0.03)
}

test "a magnet that's held still over copper stirs nothing, and doesn't cling when it's let go" {
  var bench = wall_of(:copper)
  bench.pull_toward(vector(280.0, 150.0))
  bench.advance(0.1)
  expect bench.strongest_eddy() > 50.0
  bench.advance(2.0)
  expect bench.strongest_eddy() == 0.0 and bench.force() == zero
  bench.let_go()
  bench.advance(2.0)
  expect bench.magnet.motion.place.y == 336.0
}

// The plate hangs from one side, so it begins to swing by its own weight.
fn lopsided_plate_behind(place: Vector) -> Bench {
  setup = Setup {
    name: "Plate",
    home: vector(100.0, 200.0),
    mount: :strings(vector(20.0, -120.0)),
    grips: [zero],
  }

  var bench =
    Bench(:free, place, [Piece(setup, Stock { metal: :copper, sheet: Sheet.plate(80.0, 80.0) })])
  bench.pull_toward(place)
  bench
}

test "a magnet that's held still brakes a plate that swings past it" {
  var near = lopsided_plate_behind(vector(100.0, 200.0))
  var far = lopsided_plate_behind(vector(400.0, 200.0))
  near.advance(0.1)
  far.advance(0.1)
  expect near.heat > 0.0 and far.heat == 0.0
  expect near.pieces[0].speed.abs() < 0.8 * far.pieces[0].speed.abs()
}

test "a plate that swings past a magnet at true rest carries current, and pulls it along" {
  var bench = lopsided_plate_behind(vector(100.0, 200.0))
  bench.pieces[0].coast(0.05)
  bench.advance(0.0)
  expect bench.magnet.speed() == 0.0 and bench.strongest_eddy() > 10.0 and bench.force().x > 0.1
}

test "a launch finds every piece at home and at rest" {
  var bench = lopsided_plate_behind(vector(100.0, 200.0))
  bench.advance(0.1)
  bench.launch(Motion { place: vector(100.0, 200.0) })
  bench.advance(0.0)
  expect bench.pieces[0].travel == 0.0
    and bench.pieces[0].speed == 0.0
    and bench.strongest_eddy() == 0.0
}

test "sawing under a moving magnet frees it at once" {
  var bench = wall_of(:copper)
  bench.advance(0.1)
  _ = bench.saw([Line { from: vector(180.0, 0.0), to: vector(180.0, 350.0) }])
  bench.advance(0.1)
  expect bench.magnet.speed() > 1200.0
}

test "no time changes nothing" {
  var bench = wall_of(:copper)
  bench.advance(0.0)
  expect bench.magnet.motion == Motion { place: vector(260.0, 80.0) } and bench.heat == 0.0
}

test "the heat is counted afresh when the magnet is picked up, but not while it's held" {
  var bench = wall_of(:copper)
  bench.advance(0.1)
  bench.pull_toward(vector(300.0, 100.0))
  expect bench.heat == 0.0
  bench.advance(0.1)
  bench.pull_toward(vector(200.0, 100.0))
  expect bench.heat > 0.0
}
