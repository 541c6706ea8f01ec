import ./physics/plane { vector }

// Moves the magnet through these places, and takes a second over each move.
fn timed(places: [(F64, F64)]) -> List<F64?> {
  var stopwatch = Stopwatch(), times: List<F64?> = List.filled(4, none)
  for i in 1..places.size {
    (from, to) = (places[i - 1], places[i])
    move = Move { from: vector(from.0, from.1), to: vector(to.0, to.1), seconds: 1.0 }
    if stopwatch.follow(move) is some(fall) { times[fall.lane] = fall.seconds }
  }

  times
}

test "a fall is timed from 64 mm down to 304, even between frames" {
  expect timed([(200.0, 54.0), (200.0, 94.0), (200.0, 294.0), (200.0, 314.0)])
    == [none, 2.25, none, none]
  expect timed([(440.0, 24.0), (440.0, 344.0)]) == [none, none, none, 0.75]
}

test "a fall gets no time if it begins partway down, misses the strips or changes lanes" {
  expect timed([(74.0, 70.0), (74.0, 200.0), (74.0, 330.0)]).all(time => time is none)
  expect timed([(136.0, 40.0), (136.0, 200.0), (136.0, 330.0)]).all(time => time is none)
  expect timed([(74.0, 40.0), (74.0, 200.0), (200.0, 330.0)]).all(time => time is none)
}
