import ./physics/plane { vector }

// The magnet keeps to 100 mm a second, which its ghost doesn't.
fn steady_at(seconds: F64) -> Motion {
  Motion { place: vector(50.0, 20.0 + 100.0 * seconds), velocity: vector(0.0, 100.0) }
}

test "samples are evenly spaced in time, however long the frames are" {
  frame = each(0.001, 0.007, 0.025)
  var run = Run(Magnet { tether: :free, motion: steady_at(0.0) })
  while run.seconds < 2.0 {
    run.extend(steady_at(run.seconds), steady_at(run.seconds), 0.0)
    run.extend(steady_at(run.seconds), steady_at(run.seconds + frame), frame)
  }

  expect run.samples.size == 61
  expect every i in 0..61 { run.samples[i].place.y.is_near(20.0 + 2.0 * F64(i), 1e-6) }
  expect run.samples[5].speed.is_near(100.0, 1e-6)
    and run.samples[5].ghost_speed.is_near(1081.0, 1e-6)
}
