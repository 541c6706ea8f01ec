// The course of a launch, up to the end of the chart, and what's measured on the way. It's worked
// out in equal steps, whatever the frames are, so the same pieces always give the same figures.
import ./experiments { Experiment }
import ./gauge { Gauge }
import ./physics/bench { Bench }
import ./run
import ./stopwatch { Move }

const steps_a_sample = 10
const step_seconds = run.interval / F64(steps_a_sample)
const last_step = steps_a_sample * (run.most_samples - 1)

pub type Course {
  pub readonly experiment: Experiment,
  pub readonly start: Size,
  // As it was after the last whole step.
  pub readonly bench: Bench,
  pub readonly gauge: Gauge,
  // The magnet's, at each of the chart's samples.
  pub readonly speeds: List<F64>,
  steps: Int = 0,
  spare_seconds: F64 = 0.0,
}

// Launches the bench from the start that has this number.
pub fn Course.new(experiment: Experiment, start: Size, take bench: Bench) -> Course {
  bench.launch(experiments.starts(experiment)[start])
  gauge = Gauge(experiment, start, bench)
  speed = bench.magnet.speed()
  Course { experiment, start, bench, gauge, speeds: [speed] }
}

pub fn Course.is_over(self) -> Bool { @steps >= last_step or @gauge.has_stopped() }

// Rounding mustn't put off a step that's due.
const nearly_a_step = step_seconds - 1e-9

pub fn Course.advance(edit self, seconds: F64) {
  @spare_seconds += seconds
  while @spare_seconds >= nearly_a_step and not @is_over() {
    @take_step()
    @spare_seconds -= step_seconds
  }
}

// A drop feels only its own strip, so that its time can't depend on the others.
fn Course.take_step(edit self) {
  from = @bench.magnet.motion.place
  @bench.take_step(step_seconds, @start, experiments.pieces_passed(@experiment))
  @steps += 1
  @gauge.follow(Move { from, to: @bench.magnet.motion.place, seconds: step_seconds }, @bench)
  if @steps % steps_a_sample == 0 { @speeds.push(@bench.magnet.speed()) }
}

// The bench to show, which goes on from the last whole step so that slow motion is smooth.
pub fn Course.bench_now(self) -> Bench {
  var bench = @bench
  bench.advance(@spare_seconds)
  bench
}
