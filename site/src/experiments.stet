// How each experiment is set up.
import ./physics/bench { Bench }
import ./physics/magnet { Tether }
import ./physics/piece { Piece, Setup, Stock }
import ./physics/plane { Motion, turned, vector }
import ./physics/saw { Line }
import ./physics/sheet { Sheet }

pub table Experiment | title: Str | launch_label: Str {
  swing              | "Swing"    | "Swing it"
}

pub table story(experiment: Experiment) -> Str {
  :swing => "You fish a sheet of copper from the canal. The magnet won’t stick to it at all, and yet it can’t swing past."
}

const swing_anchor = vector(260.0, 12.0)
const swing_length = 240.0

table tether(experiment: Experiment) -> Tether { :swing => :rope(swing_anchor, swing_length) }

// How the magnet sets off when it's launched.
pub table start(experiment: Experiment) -> Motion {
  :swing => Motion { place: swing_anchor + turned(vector(0.0, swing_length), 1.2) }
}

// The experiment as it's first found, with the magnet at its start.
pub fn new_bench(experiment: Experiment) -> Bench {
  Bench(tether(experiment), start(experiment).place, pieces(experiment))
}

table pieces(experiment: Experiment) -> List<Piece> { :swing => [clamped_sheet()] }

fn clamped_sheet() -> Piece {
  grips = [vector(-68.0, 74.0), vector(68.0, 74.0)]
  setup = Setup { name: "Sheet", home: vector(260.0, 244.0), mount: :clamp, grips }
  Piece(setup, Stock { metal: :copper, sheet: scrap(176.0, 160.0) })
}

// A plate that has lost its top corners in the canal.
fn scrap(width: F64, height: F64) -> Sheet {
  Sheet.shaped(width, height, place => {
    (from_side, from_top) = (width / 2.0 - place.x.abs(), height / 2.0 + place.y)
    from_side + from_top > if place.x < 0.0 { 10.0 } else { 22.0 }
  })
}

// The cuts that the page will make if it's asked, while the pieces are at home.
pub table ready_cuts(experiment: Experiment) -> List<Line> {
  :swing => comb(Line { from: vector(188.0, 150.0), to: vector(188.0, 304.0) }, 13)
}

// A row of slots that are 12 mm apart, and begin with that one.
fn comb(first: Line, count: Size) -> List<Line> {
  List.filled_by(count, i => {
    shift = vector(12.0 * F64(i), 0.0)
    Line { from: first.from + shift, to: first.to + shift }
  })
}
