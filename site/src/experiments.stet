// How each experiment is set up.
import ./physics/bench { Bench }
import ./physics/magnet { Tether }
import ./physics/piece { Piece }
import ./physics/plane { Line, Motion, Vector, turned, vector }
import ./pieces { Blank, beam_height, hanging_ring, strip, strip_count, strip_middle, wheel_center }
import ./stopwatch { Stopwatch }

pub table Experiment | title: Str | launch_label: Str {
  swing              | "Swing"    | "Swing it"
  drop               | "Drop"     | "Drop it"
  slide              | "Slide"    | "Slide it"
  rings              | "Rings"    | "Swing it"
  wheel              | "Wheel"    | "Drop it"
}

pub table story(experiment: Experiment) -> Str {
  :swing => "You fish a sheet of copper from the canal. The magnet won’t stick to it at all, and yet it can’t swing past."
  :drop  => "Four strips, and none is magnetic. The better one conducts, the thicker its syrup, and the slower the magnet sinks."
  :slide => "The copper pushes back on the magnet, so the magnet pushes on the copper. On wheels, it comes along."
  :rings => "Current races all the way round a whole ring, and the ring is dragged along. One small gap spoils that."
  :wheel => "Nothing touches this wheel, but you can turn it. Only the slip between magnet and metal makes a current."
}

const anchor = vector(260.0, beam_height)
const rope_length = 240.0

// Where the magnet is when its rope is that many radians left of straight down.
fn on_rope(angle: F64) -> Vector { anchor + turned(vector(0.0, rope_length), angle) }

const rail_height = 228.0

table tether(experiment: Experiment) -> Tether {
  :swing or :rings => :rope(anchor, rope_length)
  :slide           => :rail(rail_height)
  :drop or :wheel  => :free
}

// The ways that the magnet can be launched, which are taken in turn.
pub table starts(experiment: Experiment) -> List<Motion> {
  :swing or :rings => [Motion { place: on_rope(1.3) }]
  :drop            => List.filled_by(strip_count, lane => Motion { place: vector(strip_middle(lane), 40.0) })
  :slide           => [Motion { place: vector(20.0, rail_height), velocity: vector(1100.0, 0.0) }]
  :wheel           => [Motion { place: vector(338.0, 40.0) }]
}

// How many pieces a launch goes past. They begin at the piece that has the number of its start.
pub table pieces_passed(experiment: Experiment) -> Size {
  :rings => 3
  else   => 1
}

pub table bell_place(experiment: Experiment) -> Vector? {
  :swing => on_rope(-0.72)
  :slide => vector(486.0, rail_height - 16.0)
  else   => none
}

// For the falls that aren't on a launch's course, such as those by hand.
pub table stopwatch_for(experiment: Experiment) -> Stopwatch? {
  :drop => Stopwatch()
  else  => none
}

// The experiment as it's first found, with the magnet at its start.
pub fn new_bench(experiment: Experiment) -> Bench {
  found = blanks(experiment).map(blank => Piece(blank.setup, blank.stock))
  Bench(tether(experiment), starts(experiment)[0].place, found)
}

pub table blanks(experiment: Experiment) -> List<Blank> {
  :swing => [pieces.clamped_sheet()]
  :drop  => [strip(0, :copper), strip(1, :aluminum), strip(2, :brass), strip(3, :lead)]
  :slide => [pieces.sheet_on_trolley()]
  :rings => three_rings()
  :wheel => [pieces.wheel()]
}

fn three_rings() -> List<Blank> {
  [
    hanging_ring("Left ring", on_rope(0.62), :copper, is_broken: true),
    hanging_ring("Middle ring", on_rope(0.0), :copper),
    hanging_ring("Right ring", on_rope(-0.62), :aluminum),
  ]
}

// The cuts that the page will make if it's asked, while the pieces are at home.
pub table ready_cuts(experiment: Experiment) -> List<Line> {
  :swing => comb(172.0, 150.0, 304.0, 11)
  :drop  => comb(50.0, 50.0, 284.0, 5)
  :slide => comb(152.0, 300.0, 176.0, 11)
  :rings => [Line { from: on_rope(0.0), to: on_rope(0.0) + vector(0.0, 60.0) }]
  :wheel => combs_round_wheel()
}

// A row of upright slots, 12 mm apart.
fn comb(left: F64, from_height: F64, to_height: F64, count: Size) -> List<Line> {
  List.filled_by(count, i => {
    x = left + 12.0 * F64(i)
    Line { from: vector(x, from_height), to: vector(x, to_height) }
  })
}

// Four combs that reach in from the rim. Their outer slots are shorter, so that no two meet.
fn combs_round_wheel() -> List<Line> {
  var slots = List<Line>()
  for outward in [vector(1.0, 0.0), vector(0.0, 1.0), vector(-1.0, 0.0), vector(0.0, -1.0)] {
    for offset in -72..=72 by 12 {
      base = wheel_center + outward.perpendicular() * F64(offset)
      inner_end = base + outward * F64(max(52, offset.abs() + 4))
      slots.push(Line { from: inner_end, to: base + outward * 120.0 })
    }
  }

  slots
}
