// The course of a launch, up to the end of the chart, and what's measured on the way. It's worked
// out in equal steps, whatever the frames are, so the same pieces always give the same figures.
import math { tau }
import ./experiments { Experiment }
import ./physics/bench { Bench }
import ./run
import ./stopwatch { Stopwatch, lane_at }

const steps_a_sample = 10
const step_seconds = run.interval / F64(steps_a_sample)
const last_step = steps_a_sample * (run.most_samples - 1)

// All that's known after some whole steps.
pub data Progress {
  experiment: Experiment,
  start: Size,
  bench: Bench,
  steps: Int = 0,
  // The greatest that each of the experiment's measures has been.
  peaks: List<F64>,
  // The magnet's, at each of the chart's samples.
  speeds: List<F64>,
  stopwatch: Stopwatch = Stopwatch(),
}

// In degrees, centimeters a second or turns a minute. A drop is timed instead.
fn measures(experiment: Experiment, bench: Bench) -> List<F64> {
  match experiment {
    :swing => {
      :rope(anchor, _) = bench.magnet.tether else panic("a swing is on a rope")
      rope = bench.magnet.motion.place - anchor
      [rope.x.atan2(rope.y).to_degrees()]
    }
    :drop => []
    :slide => [bench.pieces[0].speed.abs() / 10.0]
    :rings => bench.pieces.map(ring => ring.travel.abs().to_degrees())
    :wheel => [bench.pieces[0].speed.abs() / tau * 60.0]
  }
}

// A drop feels only its own strip, so that its time can't depend on the others.
fn Progress.take_step(edit self) {
  from = @bench.magnet.motion.place
  @bench.take_step(step_seconds, @start, experiments.pieces_passed(@experiment))
  @steps += 1
  for i, measure in measures(@experiment, @bench) { @peaks[i] = max(@peaks[i], measure) }

  if @steps % steps_a_sample == 0 { @speeds.push(@bench.magnet.speed()) }
  if @experiment == :drop {
    @stopwatch.follow(from, @bench.magnet.motion.place, step_seconds, true)
  }
}

// A drop's time, once it has been taken.
pub fn Progress.time(self) -> F64? { @stopwatch.times[@start]?.seconds }

// Slanting cuts can steer a drop off the side of its strip, and then it gets no time.
pub fn Progress.is_over(self) -> Bool {
  has_left_lane = lane_at(@bench.magnet.motion.place.x) != @start
  @steps >= last_step or (@experiment == :drop and (@time() is not none or has_left_lane))
}

pub type Course { pub readonly progress: Progress, spare_seconds: F64 = 0.0 }

// The bench has just been launched, from the start that has this number.
pub fn Course.new(experiment: Experiment, start: Size, bench: Bench) -> Course {
  peaks = measures(experiment, bench)
  Course { progress: Progress { experiment, start, bench, peaks, speeds: [bench.magnet.speed()] } }
}

// Rounding mustn't put off a step that's due.
const nearly_a_step = step_seconds - 1e-9

pub fn Course.advance(edit self, seconds: F64) {
  @spare_seconds += seconds
  while @spare_seconds >= nearly_a_step and not @progress.is_over() {
    @progress.take_step()
    @spare_seconds -= step_seconds
  }
}

// The bench to show, which goes on from the last whole step so that slow motion is smooth.
pub fn Course.bench_now(self) -> Bench {
  var bench = @progress.bench
  bench.advance(@spare_seconds)
  bench
}
