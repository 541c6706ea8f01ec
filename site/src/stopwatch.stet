// Times the magnet's fall from the top of each strip to its bottom.
import ./physics/plane { Vector }
import ./pieces { strip_bottom, strip_count, strip_middle, strip_top, strip_width }

// The magnet's move in one frame, or in one step of a course.
pub data Move { from: Vector, to: Vector, seconds: F64 }

// A fall past a strip, and the seconds that it has taken since the top.
pub data Fall { lane: Size, seconds: F64 }

pub type Stopwatch { fall: Fall? = none }

pub fn Stopwatch.new() -> Stopwatch { Stopwatch {} }

// It returns the fall that this move has brought to the bottom of its strip, if there is one.
pub fn Stopwatch.follow(edit self, move: Move) -> Fall? {
  lane = lane_at(move.to.x)
  if @fall?.lane != lane { @fall = none }
  if edit @fall is some(fall) { fall.seconds += move.seconds }
  if lane is some(entered) and move.seconds_below(strip_top) is some(seconds) {
    @fall = Fall { lane: entered, seconds }
  }

  beyond = try move.seconds_below(strip_bottom)
  @fall.take().map(fall => Fall { ..fall, seconds: fall.seconds - beyond })
}

// A fall gets no time if its strip is changed on the way.
pub fn Stopwatch.abandon(edit self, lane: Size) {
  if @fall?.lane == lane { @fall = none }
}

pub fn lane_at(x: F64) -> Size? {
  for lane in 0..strip_count {
    if (x - strip_middle(lane)).abs() <= strip_width / 2.0 { return lane }
  }

  none
}

// If the move goes down through a height, this is how long it spends below there.
fn Move.seconds_below(self, height: F64) -> F64? {
  if @from.y <= height < @to.y { @seconds * ((@to.y - height) / (@to.y - @from.y)) } else { none }
}
