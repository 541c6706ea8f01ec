// Times the magnet's fall from the top of each strip to its bottom.
import ./physics/plane { Vector }
import ./pieces { strip_bottom, strip_count, strip_middle, strip_top, strip_width }

// A fall that's under way, and the seconds since it passed the top.
data Fall { lane: Size, seconds: F64 }

// Only launched drops are all alike. By hand, the magnet can be thrown, or dropped down an edge.
pub data Timing { seconds: F64, was_launched: Bool }

pub type Stopwatch {
  pub readonly times: List<Timing?> = List.filled(strip_count, none),
  fall: Fall? = none,
}

pub fn Stopwatch.new() -> Stopwatch { Stopwatch {} }

// Follows the loose magnet from one place to the next.
pub fn Stopwatch.follow(edit self, from: Vector, to: Vector, seconds: F64, was_launched: Bool) {
  lane = lane_at(to.x)
  if @fall?.lane != lane { @fall = none }
  if edit @fall is some(fall) { fall.seconds += seconds }
  if lane is some(entered) and share_below(strip_top, from, to) is some(share) {
    @fall = Fall { lane: entered, seconds: seconds * share }
  }

  if @fall is some(fall) and share_below(strip_bottom, from, to) is some(share) {
    @times[fall.lane] = Timing { seconds: fall.seconds - seconds * share, was_launched }
    @fall = none
  }
}

pub fn lane_at(x: F64) -> Size? {
  for lane in 0..strip_count {
    if (x - strip_middle(lane)).abs() <= strip_width / 2.0 { return lane }
  }

  none
}

// If a move goes down through a height, this is the share of it that's below there.
fn share_below(height: F64, from: Vector, to: Vector) -> F64? {
  if from.y <= height < to.y { (to.y - height) / (to.y - from.y) } else { none }
}

// Puts an exact time in the place of the one that was taken between frames.
pub fn Stopwatch.correct(edit self, lane: Size, timing: Timing) { @times[lane] = timing }

// A fall that has been meddled with gets no time.
pub fn Stopwatch.abandon(edit self) { @fall = none }

// A time is no longer true once its strip has changed.
pub fn Stopwatch.forget(edit self, lane: Size) {
  @times[lane] = none
  if @fall?.lane == lane { @abandon() }
}
