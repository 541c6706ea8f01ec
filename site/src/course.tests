import ./physics/plane { Line, vector }
import ./station { Station }

fn course_of(station: Station, start: Size = 0) -> Course {
  Course(station.experiment, start, station.bench)
}

// Runs the course to its end, with frames of these lengths in turn.
fn end_of(take course: Course, frames: [F64]) -> Course {
  while not course.is_over() {
    for seconds in frames { course.advance(seconds) }
  }

  course
}

fn results(end: Course) -> (List<F64>?, List<F64>) { (end.gauge.figures(), end.speeds) }

fn time_of(end: Course) -> F64? {
  if end.gauge is :timed(fall) { fall.seconds } else { none }
}

test "a launch gives exactly the same figures and speeds, however its time is cut into frames" {
  set_time_limit(120s)
  course = course_of(Station(Experiment.all[each(0..5)]))
  in_one_go = results(end_of(course, [2.0]))
  paces: List<List<F64>> = [[0.025], [0.1 / 144.0], [0.0083, 0.0, 0.0171, 0.0004]]
  for frames in paces { expect results(end_of(course, frames)) == in_one_go }
}

test "a course lasts as long as the chart, but a drop's ends at the bottom of its strip" {
  var swing = course_of(Station(:swing))
  swing.advance(1.199)
  expect not swing.is_over()
  swing.advance(0.001)
  expect swing.is_over() and swing.speeds.size == 61
  drop = end_of(course_of(Station(:drop), start: 3), [2.0])
  expect time_of(drop) is some(seconds) and seconds.to_fixed(2) == "0.18"
  expect 304.0 < drop.bench.magnet.motion.place.y < 310.0
}

test "the magnet moves at every frame, even if frames are shorter than steps" {
  var station = Station(:wheel)
  station.launch(:opening)
  for _ in 0..30 {
    before = station.bench.magnet.motion.place.y
    station.advance(0.1 / 144.0)
    expect station.bench.magnet.motion.place.y > before
  }
}

// The second strip is copper, with slots that slope down to the right, from this height on.
fn steered_drop(first_slot: Int) -> Station {
  var station = Station(:drop)
  station.set_metal(1, :copper)
  for y in first_slot..230 by 28 {
    _ = station.saw([Line { from: vector(186.0, F64(y)), to: vector(238.0, F64(y) + 40.0) }])
  }

  station
}

test "a drop that's steered toward the next strip takes the same time, whatever that's made of" {
  var station = steered_drop(180)
  beside_brass = end_of(course_of(station, start: 1), [2.0])
  expect time_of(beside_brass) is not none and beside_brass.bench.magnet.motion.place.x > 210.0
  station.set_metal(2, :copper)
  expect results(end_of(course_of(station, start: 1), [2.0])) == results(beside_brass)
}

test "a drop that's steered off its strip ends there, with no time" {
  end = end_of(course_of(steered_drop(40), start: 1), [2.0])
  expect time_of(end) is none and 242.0 < end.bench.magnet.motion.place.x < 245.0
}

test "a strip gets its launch's exact time, at any frame rate" {
  frame = each(0.025, 0.0083, 0.0007)
  var station = Station(:drop)
  exact = time_of(end_of(course_of(station), [2.0]))
  station.launch(:opening)
  while station.run.seconds < 0.8 { station.advance(frame) }

  expect station.times[0]?.fall.seconds == exact
}

test "a trial that gets no time has nothing to write" {
  var station = steered_drop(40)
  station.launch(:by_player)
  station.advance(1.0)
  expect station.trial == :untimed and station.times[1] is none
}
