import ./physics/plane { vector }
import ./station { Station }

fn advance_to(edit station: Station, seconds: F64, frame: F64) {
  while station.run.seconds < seconds { station.advance(frame) }
}

// Copper's time is within half a millisecond of being shown as 0.59 s.
test "a drop that's disturbed by a change to another strip is timed from the top of its own" {
  (frame, when) = (each(0.025, 0.5 / 60.0), each(0.0, 0.14, 0.6))
  var station = Station(:drop)
  station.launch(:by_player)
  advance_to(edit station, when, frame)
  station.set_metal(3, :copper)
  advance_to(edit station, 0.8, frame)
  expect station.times[0] is some(time)
    and time.fall.seconds.to_fixed(2) == "0.60"
    and time.launch is none
}

// A short frame can show the magnet past the bottom before the course's next step gets there.
test "a drop that's seen to pass the bottom has its time, whatever is done next" {
  var station = Station(:drop)
  station.launch_from(3, :by_player)
  while station.bench.magnet.motion.place.y <= 304.0 { station.advance(0.0001) }
  expect station.trial is :running
  match each(0..3) {
    0 => station.pull_toward(vector(200.0, 200.0))
    1 => station.set_metal(0, :lead)
    else => station.launch(:by_player)
  }

  expect station.times[3] is some(time)
    and time.fall.seconds.to_fixed(2) == "0.18"
    and time.launch == Launch.by_player
}
