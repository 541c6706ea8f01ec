import random
import ./physics/plane { Line }
import ./physics/shapes { Strokes, line, lines_of }
import ./station { Station }

fn design_of(station: Station, start: Size = 0) -> Design {
  Design.of(station.experiment, start, station.bench.stocks())
}

fn sawn_sheet(lines: [Line]) -> Station {
  var station = Station(:swing)
  for stroke in lines { _ = station.saw([stroke]) }

  station
}

// The bench's pieces, as their designs would put them back.
fn stocks_by_design(station: Station) -> List<Stock> {
  starts = experiments.starts(station.experiment).size
  designs = List.filled_by(starts, start => design_of(station, start: start))
  designs.flat_map(design => design.stocks())
}

test "a design gives back exactly the pieces that were sawn, offcuts and all" (
  experiment: Experiment,
  strokes: Strokes,
  metal: Metal,
) {
  var station = Station(experiment)
  station.set_metal(0, metal)
  for stroke in lines_of(strokes) { _ = station.saw([stroke]) }

  expect stocks_by_design(station) == station.bench.stocks()
}

test "a design gives back exactly the pieces that were soldered, even along an offcut's edge" (
  experiment: Experiment,
  strokes: Strokes,
  soldered: Strokes,
) {
  set_time_limit(120s)
  var station = Station(experiment)
  _ = station.saw(lines_of(strokes))
  for stroke in lines_of(soldered) { station.solder(stroke) }

  if lines_of(strokes).first() is some(cut) { station.solder(cut) }
  expect stocks_by_design(station) == station.bench.stocks()
}

test "the same strokes make like designs in either order" (strokes: Strokes) {
  lines = lines_of(strokes)
  expect design_of(sawn_sheet(lines)).is_like(design_of(sawn_sheet(lines.reversed())))
}

test "the order doesn't matter even if it changes how much is sawn, but a seam or a metal does" {
  (slot, top) = (line(220.0, 150.0, 220.0, 280.0), line(150.0, 240.0, 320.0, 240.0))
  design = design_of(sawn_sheet([slot, top]))
  var other = sawn_sheet([top, slot])
  expect design != design_of(other) and design.is_like(design_of(other))
  expect not design.is_like(design_of(sawn_sheet([top, line(220.0, 150.0, 220.0, 284.0)])))
  expect not design.is_like(design_of(sawn_sheet([slot, line(150.0, 244.0, 320.0, 244.0)])))
  other.set_metal(0, :brass)
  expect not design.is_like(design_of(other))
}

test "two strips aren't alike, even if they're made alike" {
  var station = Station(:drop)
  station.set_metal(1, :copper)
  expect not design_of(station).is_like(design_of(station, start: 1))
}

test "there's room for every seam of every piece" {
  experiment = Experiment.all[each(0..5)]
  passed = Station(experiment).changes.blanks[..experiments.pieces_passed(experiment)]
  expect passed.sum(sheet => packed(sheet.seams()).size) <= most_bytes
}

// The bits are spread over the whole grid and past its end, and most are cleared by `thinning`.
test "any bits at all leave pieces that the bench can run" (
  experiment: Experiment,
  seed: u64,
  thinning: u8,
) {
  set_time_limit(120s)
  var rng = random.new(seed)
  cuts = List.filled_by(
    most_bytes / experiments.pieces_passed(experiment),
    _ => if rng.below(8) >= thinning % 8 { u8(rng.below(256)) } else { u8(0) },
  )
  patterns = List.filled(experiments.pieces_passed(experiment), Pattern { metal: :copper, cuts })
  var station = Station(experiment)
  station.put_back(Design { experiment, patterns })
  station.launch(:opening)
  station.advance(0.25)
  expect station.bench.heat >= 0.0 and station.bench.force().length() < 1000.0

  // Nothing is left that a stroke of the saw would drop.
  expect station.saw([]).all(offcut => offcut.metal_cells().is_empty())
}

test "putting a strip back is one step, changes no other, and gives it the next drop" {
  var station = Station(:drop)
  station.set_metal(2, :steel)
  _ = station.saw([line(322.0, 50.0, 322.0, 200.0)])
  (design, strip) = (design_of(station, start: 2), station.bench.stocks()[2])
  station.mend()
  station.set_metal(2, :copper)
  station.set_metal(0, :lead)
  before = station.bench.stocks()
  for _ in 0..2 {
    station.put_back(design)
    expect station.bench.stocks() == [before[0], before[1], strip, before[3]]
    station.launch(:opening)
    expect station.bench.magnet.motion.place.x == 322.0
  }

  station.undo()
  expect station.bench.stocks() == before
}
