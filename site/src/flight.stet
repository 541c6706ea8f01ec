// How the magnet came to be moving as it is, which decides what that counts for.
import ./course { Course }
import ./experiments { stopwatch_for }
import ./hold { Hold }
import ./physics/bench { Bench }
import ./stopwatch { Fall, Move, Stopwatch }

pub table Launch | is_trial: Bool | counts_for_goals: Bool {
  // By the orange button, its key or Saw for me. Only a trial writes an entry.
  by_player      | true           | true
  // The page's own, as an experiment is first opened.
  opening        | false          | true
  // The demo's, or a link's.
  for_show       | false          | false
}

// Each drop is timed once: by its course if it keeps to that, and otherwise frame by frame.
pub type Flight =
  | launched(Launched)
  | held(Hold)
  // By the demo's hand.
  | held_for_show
  | let_go(Stopwatch?)
  // The metal has been changed since the magnet set off.
  | disturbed(Stopwatch?)

// The frames are those that have been shown of the course.
pub data Launched { kind: Launch, course: Course, frames: List<Move> = [] }

// Only launched drops are all alike. By hand, the magnet can be thrown, or dropped down an edge. So
// a time names its launch, if it had one that was undisturbed.
pub data Timing { fall: Fall, launch: Launch? = none }

pub fn Flight.counts_for_goals(self) -> Bool {
  match self {
    :launched(launched) => launched.kind.counts_for_goals
    :held_for_show => false
    :held(_) | :let_go(_) | :disturbed(_) => true
  }
}

// Whether the magnet is loose, and nothing has changed since it set off.
pub fn Flight.is_undisturbed(self) -> Bool { self is :launched(_) | :let_go(_) }

// Moves the bench on by one frame. It returns a drop's time, if that has just been taken.
pub fn Flight.advance(edit self, edit bench: Bench, seconds: F64) -> Timing? {
  if edit self is :launched(launched) and not launched.course.is_over() {
    return launched.keep_to_course(edit bench, seconds)
  }

  from = bench.magnet.motion.place
  bench.advance(seconds)
  if edit self is :let_go(some(stopwatch)) | :disturbed(some(stopwatch)) {
    return Timing {
      fall: try stopwatch.follow(Move { from, to: bench.magnet.motion.place, seconds }),
    }
  }

  none
}

fn Launched.keep_to_course(edit self, edit bench: Bench, seconds: F64) -> Timing? {
  from = bench.magnet.motion.place
  @course.advance(seconds)
  bench = @course.bench_now()

  // While time is frozen, frames go on coming for as long as the player likes.
  if seconds > 0.0 {
    @frames.push(Move { from, to: bench.magnet.motion.place, seconds })
  }

  :timed(fall) = @course.gauge else return none
  Timing { fall, launch: @kind }
}

// A launch leaves its course, but a hold goes on. It returns a drop's time, as `advance` does.
pub fn Flight.disturb(edit self) -> Timing? {
  match self {
    :launched(launched) => {
      (stopwatch, timing) = launched.time_by_frames()
      self = :disturbed(stopwatch)
      return timing
    }
    :let_go(stopwatch) => self = :disturbed(stopwatch)
    :held(_) | :held_for_show | :disturbed(_) => {}
  }

  none
}

// Starts a stopwatch on the frames so far. They're up to a step ahead of the course, so the last
// of them may have reached the bottom already.
fn Launched.time_by_frames(self) -> (Stopwatch?, Timing?) {
  if @course.is_over() { return (none, none) }
  var stopwatch = stopwatch_for(@course.experiment) else return (none, none)
  for frame in @frames {
    if stopwatch.follow(frame) is some(fall) { return (none, Timing { fall, launch: @kind }) }
  }

  (stopwatch, none)
}

pub fn Flight.abandon_fall(edit self, lane: Size) {
  if edit self is :disturbed(some(stopwatch)) { stopwatch.abandon(lane) }
}
