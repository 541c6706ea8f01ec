// What each experiment measures of a launch, to give the figures of its entry.
import ./experiments { Experiment }
import ./physics/bench { Bench }
import ./stopwatch { Fall, Move, Stopwatch, lane_at }

// The trolley's speed, the wheel's and the rings' swings count either way.
type Measure = rope_angle | trolley_speed | ring_swings | wheel_speed

// In degrees, centimeters a second or turns a minute, with one for each piece.
fn Measure.of(self, bench: Bench) -> List<F64> {
  match self {
    :rope_angle => {
      :rope(anchor, _) = bench.magnet.tether else panic("a swing is on a rope")
      rope = bench.magnet.motion.place - anchor
      [rope.x.atan2(rope.y).to_degrees()]
    }
    :trolley_speed => [bench.pieces[0].speed.abs() / 10.0]
    :ring_swings => bench.pieces.map(ring => ring.degrees())
    :wheel_speed => [bench.pieces[0].rpm()]
  }
}

pub type Gauge =
  // The greatest that a measure has been.
  | peaks(Measure, List<F64>)
  | falling(lane: Size, stopwatch: Stopwatch)
  | timed(Fall)
  // Slanting cuts can steer a drop off the side of its strip, and then it gets no time.
  | strayed

// The bench has just been launched, from the start that has this number.
pub fn Gauge.new(experiment: Experiment, start: Size, bench: Bench) -> Gauge {
  match experiment {
    :swing => peaks_of(:rope_angle, bench)
    :drop => :falling(start, Stopwatch())
    :slide => peaks_of(:trolley_speed, bench)
    :rings => peaks_of(:ring_swings, bench)
    :wheel => peaks_of(:wheel_speed, bench)
  }
}

fn peaks_of(measure: Measure, bench: Bench) -> Gauge { :peaks(measure, measure.of(bench)) }

// The magnet has just made this move on the bench.
pub fn Gauge.follow(edit self, move: Move, bench: Bench) {
  match edit self {
    :peaks(measure, peaks) => for i, now in measure.of(bench) { peaks[i] = max(peaks[i], now) }
    :falling(lane, stopwatch) => if stopwatch.follow(move) is some(fall) {
      self = :timed(fall)
    } else if lane_at(move.to.x) != lane {
      self = :strayed
    }
    :timed(_) | :strayed => {}
  }
}

// Whether there's nothing more to measure.
pub fn Gauge.has_stopped(self) -> Bool { self is :timed(_) | :strayed }

// It's none for a drop that has no time.
pub fn Gauge.figures(self) -> List<F64>? {
  match self {
    :peaks(_, peaks) => peaks
    :timed(fall) => [fall.seconds]
    :falling(_, _) | :strayed => none
  }
}
