// The things to try in each experiment, and how to tell that one has been done.
import ./course { Course }
import ./experiments { Experiment }
import ./flight { Timing }
import ./physics/metal { Metal }
import ./physics/piece { Piece }
import ./run
import ./station { Station }

// The figures that the goals' own texts give.
const sparing_centimeters = 30
const ring_degrees = 20
const wheel_rpm = 120

// The names are saved in the browser, so they mustn't change.
pub table Goal     | experiment: Experiment | text: Str {
  feel_the_drag    | :swing                 | "Drag the magnet across the sheet, and feel it lag behind your hand."
  saw_slots        | :swing                 | "Saw slots in the copper until a swing rings the bell."
  saw_sparingly    | :swing                 | "Get “Swing it” to ring it with at most {sparing_centimeters} cm sawn, and no copper dropped. Where does the current crowd?"
  time_every_strip | :drop                  | "Time a drop past all four strips."
  outrun_brass     | :drop                  | "Saw the copper until its time with “Drop it” beats whole brass."
  tow_the_trolley  | :slide                 | "Tow the trolley to its left buffer, by hand."
  slip_through     | :slide                 | "Find a metal that lets “Slide it” ring the bell with no sawing."
  swing_a_ring     | :rings                 | "Wave the magnet past a ring until it swings out by {ring_degrees}°. A light one is easiest."
  open_every_ring  | :rings                 | "Slit both whole rings, and swing past them."
  spin_the_wheel   | :wheel                 | "Stir the magnet round and round until the wheel reaches {wheel_rpm} rpm, with no metal dropped."
}

// What the player is told on meeting a goal.
pub table lesson(goal: Goal) -> Str {
  :feel_the_drag    => "That’s the syrup. Go twice as fast and it drags twice as hard. Stop, and it’s gone."
  :saw_slots        => "Ding! The slots leave room only for small, weak eddies."
  :saw_sparingly    => "Neatly done. The current crowds across the magnet’s path, so a cut along the path blocks the most."
  :time_every_strip => "The better the conductor, the stronger the eddies and the slower the fall."
  :outrun_brass     => "It’s still copper, and as good a conductor as ever. Its shape made the difference."
  :tow_the_trolley  => "Towed with no rope. The metal always tries to keep up with the magnet."
  :slip_through     => "A poor conductor makes thin syrup."
  :swing_a_ring     => "Pushed without a touch, and with no magnetism of its own but its current’s."
  :open_every_ring  => "With no way round, only little eddies are left, and the rings swing only about half as far."
  :spin_the_wheel   => "You’ve made an induction motor. Now hold the magnet still on the wheel, and it’s a brake."
}

pub fn Goal.is_met(self, station: Station) -> Bool {
  if station.experiment != @experiment or not station.flight.counts_for_goals() { return false }
  pieces = station.bench.pieces
  first = pieces[0]
  match self {
    :feel_the_drag => is_dragging(station) and station.bench.force().length() >= noticeable_drag
    :saw_slots => has_swung_to_bell(station) and first.metal == :copper and station.is_sawn()
    :saw_sparingly => has_launched_to_bell(station) and is_sparingly_sawn(station)
    :time_every_strip => station.times.all(time => time is not none)
    :outrun_brass => has_outrun_brass(station)
    :tow_the_trolley => is_dragging(station) and is_at_left_buffer(first)
    :slip_through => has_launched_to_bell(station) and not station.is_sawn()
    :swing_a_ring => is_dragging(station) and pieces.any(is_dragged_aside)
    :open_every_ring => has_swung_past_rings(station) and pieces.all(is_open_ring)
    :spin_the_wheel => is_driving_wheel(station) and first.rpm() >= F64(wheel_rpm)
  }
}

// In newtons. It's enough to make the magnet lag well behind the hand.
const noticeable_drag = 1.5

// A click jerks the magnet too, and may find a piece already where a goal wants it.
fn is_dragging(station: Station) -> Bool { station.flight is :held(hold) and hold.has_dragged }

fn has_launched_to_bell(station: Station) -> Bool {
  station.flight is :launched(_) and station.has_rung()
}

// In millimeters a second. A magnet that's let go any faster has been thrown, and might fly right
// over the sheet.
const gentle_speed = 500.0

// In millimeters across the picture. Left of this, the magnet's middle is clear of the sheet.
const left_of_sheet = 160.0

// A swing by hand counts too, if it began gently, on the far side of the sheet.
fn has_swung_to_bell(station: Station) -> Bool {
  start = station.run.samples[0]
  station.has_rung()
    and station.flight.is_undisturbed()
    and start.place.x < left_of_sheet
    and start.speed <= gentle_speed
}

fn is_sparingly_sawn(station: Station) -> Bool {
  piece = station.bench.pieces[0]
  piece.metal == :copper
    and piece.circuit.sheet.sawn_length() <= 10.0 * F64(sparing_centimeters)
    and station.has_dropped_nothing()
}

// The brass's caption may hold a time by hand, so it only shows that the brass has been timed.
fn has_outrun_brass(station: Station) -> Bool {
  not times_for(station, :brass, is_sawn: false).is_empty()
    and times_for(station, :copper, is_sawn: true).any(
      copper => copper.launch?.counts_for_goals == true and copper.fall.seconds < brass_seconds
    )
}

// What Drop it gives whole brass, in any lane. It's worked out as the page is built.
const brass_seconds = time_whole_brass()

fn time_whole_brass() -> F64 {
  bench = experiments.new_bench(:drop)
  lane = bench.pieces.find_where(strip => strip.metal == :brass) else panic("a strip is brass")
  var course = Course(:drop, lane, bench)
  course.advance(run.duration)
  :timed(fall) = course.gauge else panic("a drop past a whole strip is timed")
  fall.seconds
}

fn times_for(station: Station, metal: Metal, is_sawn: Bool = false) -> List<Timing> {
  var times = List<Timing>()
  for lane, strip in station.bench.pieces {
    if strip.metal == metal and strip.is_sawn() == is_sawn and station.times[lane] is some(time) {
      times.push(time)
    }
  }

  times
}

// In millimeters. The trolley bounces off its buffer, so it may never be seen right there.
const near_buffer = 6.0

fn is_at_left_buffer(piece: Piece) -> Bool {
  piece.setup.mount is :trolley(least, _) and piece.travel <= least + near_buffer
}

// In newtons. A ring that's pushed any less is too far from the magnet to feel it.
const faintest_push = 0.01

fn is_dragged_aside(ring: Piece) -> Bool {
  ring.degrees() >= F64(ring_degrees) and ring.force.length() > faintest_push
}

// In millimeters across the picture. A swing has to get from one to the other.
const left_of_middle_ring = 200.0
const inside_right_ring = 380.0

fn has_swung_past_rings(station: Station) -> Bool {
  across = station.run.samples.map(sample => sample.place.x)
  station.flight.is_undisturbed()
    and across.any(x => x < left_of_middle_ring)
    and across.any(x => x > inside_right_ring)
}

// A lopsided wheel turns by its own weight, and keeps that speed if it's mended. So this hold has
// to have gone right round it, with all its metal on, and the magnet has to be pushing it on.
fn is_driving_wheel(station: Station) -> Bool {
  wheel = station.bench.pieces[0]
  torque = (station.bench.magnet.motion.place - wheel.setup.home).cross(-wheel.force)
  station.flight is :held(hold)
    and hold.has_circled
    and station.has_dropped_nothing()
    and torque * wheel.speed > 0.0
}

fn is_open_ring(ring: Piece) -> Bool { not ring.circuit.can_circle(ring.circuit.sheet.center()) }
