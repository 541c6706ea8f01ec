// The record of the magnet's flight since it was last let go, beside that of a ghost. The ghost set
// off in just the same way, and feels no metal.
import ./physics/bench { Bench }
import ./physics/magnet { Magnet }
import ./physics/plane { Motion, Vector }

// A run is sampled like a strobe photograph, at this many seconds apart.
pub const interval = 0.02
pub const most_samples = 61
pub const duration = interval * F64(most_samples - 1)

pub data Sample { place: Vector, speed: F64, ghost_speed: F64 }

pub type Run {
  pub readonly seconds: F64 = 0.0,
  pub readonly samples: List<Sample>,
  // Those of the run before, for the chart to compare with.
  pub readonly earlier_samples: List<Sample> = [],
  ghost: Bench,
}

pub fn Run.new(magnet: Magnet) -> Run {
  var ghost = Bench(magnet.tether, magnet.motion.place, [])
  ghost.launch(magnet.motion)
  Run { samples: [sample_of(magnet.motion, magnet.motion)], ghost }
}

// A run with fewer samples than this had hardly begun, and isn't worth comparing with.
const fewest_samples = 6

pub fn Run.begin_again(edit self, magnet: Magnet) {
  earlier_samples = if @samples.size >= fewest_samples { @samples } else { @earlier_samples }
  self = Run { ..Run(magnet), earlier_samples }
}

pub fn Run.ghost_place(self) -> Vector { @ghost.magnet.motion.place }

// Adds a stretch of time, in which the magnet went from one motion to another.
pub fn Run.extend(edit self, from: Motion, to: Motion, seconds: F64) {
  ghost_from = @ghost.magnet.motion
  @ghost.advance(seconds)
  while @samples.size < most_samples and @next_sample_time() <= @seconds + seconds {
    share = (@next_sample_time() - @seconds) / seconds
    @samples.push(sample_of(from.mix(to, share), ghost_from.mix(@ghost.magnet.motion, share)))
  }

  @seconds += seconds
}

fn Run.next_sample_time(self) -> F64 { F64(@samples.size) * interval }

fn sample_of(real: Motion, ghost: Motion) -> Sample {
  Sample { place: real.place, speed: real.velocity.length(), ghost_speed: ghost.velocity.length() }
}
