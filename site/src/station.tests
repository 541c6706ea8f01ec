import ./goals
import ./physics/offcuts { drop_loose_metal, sawn_from }
import ./physics/piece { Piece }
import ./physics/plane { vector }
import ./physics/saw
import ./physics/shapes { Spot, distance_from, place_at }
import ./physics/sheet { Seam }

fn slot_at(x: F64) -> Line { Line { from: vector(x, 0.0), to: vector(x, 264.0) } }

fn sawn_length(station: Station) -> F64 { station.bench.pieces[0].circuit.sheet.sawn_length() }

test "undo takes back one change at a time, and skips those that changed nothing" {
  var station = Station(:swing)
  _ = station.saw([slot_at(20.0)])
  station.mend()
  station.set_metal(0, :copper)
  expect not station.can_undo()
  _ = station.saw([slot_at(212.0), slot_at(252.0)])
  station.set_metal(0, :brass)
  station.mend()
  expect not station.is_sawn() and station.bench.pieces[0].metal == :brass
  station.undo()
  expect sawn_length(station) == 200.0
  station.undo()
  expect sawn_length(station) == 200.0 and station.bench.pieces[0].metal == :copper
  station.undo()
  expect station.bench.stocks() == Station(:swing).bench.stocks() and not station.can_undo()
}

test "mending brings back metal that fell off" {
  var station = Station(:swing)
  offcuts = station.saw([Line { from: vector(0.0, 284.0), to: vector(520.0, 284.0) }])
  expect not offcuts[0].metal_cells().is_empty()
  expect station.bench.pieces[0].circuit.sheet.metal_cells().size == 34 * 10
  station.mend()
  expect station.bench.stocks() == Station(:swing).bench.stocks()
}

// How far to the right the magnet gets in one swing.
fn furthest_reach(take station: Station) -> F64 {
  var furthest = 0.0
  station.launch(:opening)
  for _ in 0..70 {
    station.advance(0.01)
    furthest = max(furthest, station.bench.magnet.motion.place.x)
  }

  furthest
}

test "whole copper stops the magnet before the bottom of its swing, and slots let it swing out the far side" {
  var station = Station(:swing)
  expect 230.0 < furthest_reach(station) < 255.0
  _ = station.saw(experiments.ready_cuts(:swing))
  expect furthest_reach(station) > 450.0
}

fn after_launch(take station: Station, seconds: F64) -> Station {
  station.launch_from(0, :opening)
  station.advance(seconds)
  station
}

test "the ready cuts drop no metal, and leave the magnet going half as fast again" {
  // By these times the magnet is well into the metal, and hasn't hit anything.
  (experiment, seconds) = each(
    (Experiment.swing, 0.3),
    (Experiment.drop, 0.2),
    (Experiment.slide, 0.2),
    (Experiment.wheel, 0.2),
  )
  whole = Station(experiment)
  var sawn = whole
  expect sawn.saw(experiments.ready_cuts(experiment)).all(offcut => offcut.metal_cells().is_empty())
  expect after_launch(sawn, seconds).bench.magnet.speed()
    > 1.5 * after_launch(whole, seconds).bench.magnet.speed()
}

test "a sliding magnet carries the trolley along with it" {
  bench = after_launch(Station(:slide), 0.5).bench
  expect bench.pieces[0].travel > 60.0
  expect bench.magnet.motion.velocity.x.is_near(bench.pieces[0].speed, 15.0)
}

// In radians, for each piece.
fn widest_swings(take station: Station, hundredths: Int = 55) -> List<F64> {
  var widest = [0.0, 0.0, 0.0]
  station.launch(:opening)
  for _ in 0..hundredths {
    station.advance(0.01)
    for i, piece in station.bench.pieces { widest[i] = max(widest[i], piece.travel.abs()) }
  }

  widest
}

test "a whole ring swings much further than a broken one, until it's slit too" {
  var station = Station(:rings)
  before = widest_swings(station)
  expect before[1] > 2.0 * before[0]
  _ = station.saw(experiments.ready_cuts(:rings))
  expect widest_swings(station)[1] < before[1] / 2.0
}

test "slit rings swing about half as far as whole ones, as the lesson says" {
  var station = Station(:rings)
  whole = widest_swings(station, hundredths: 120)
  _ = station.saw(station.bench.pieces.map(ring => {
    Line { from: ring.setup.home, to: ring.setup.home + vector(0.0, 60.0) }
  }))

  slit = widest_swings(station, hundredths: 120)
  for ring in [1, 2] { expect 0.4 < slit[ring] / whole[ring] < 0.62 }

  expect goals.lesson(:open_every_ring).contains("about half as far")
}

test "a magnet that falls past the right of the wheel turns it clockwise" {
  expect after_launch(Station(:wheel), 1.0).bench.pieces[0].speed > 3.0
}

// The magnet has dropped past the wheel and set it turning.
test "a magnet that's held on the turning wheel is a brake" {
  var left_alone = after_launch(Station(:wheel), 1.0)
  var braked = copy left_alone
  braked.pull_toward(vector(260.0, 270.0))
  braked.advance(1.0)
  left_alone.advance(1.0)
  expect left_alone.bench.pieces[0].speed > 3.0 and braked.bench.pieces[0].speed.abs() < 0.1
}

type Move =
  | saw(Spot, Spot, Spot, Spot)
  | solder(Spot, Spot, Spot, Spot)
  | set_metal(u8, Metal)
  | mend
  | undo
  | launch
  | pull(Spot, Spot)
  | let_go

type Moves = List<Move> where it.size <= 10

// It measures in the picture, and allows for its own rounding.
fn is_under_solder(piece: Piece, seam: Seam, line: Line) -> Bool {
  sheet = piece.circuit.sheet
  cells = [Int(seam.cell), seam.neighbor(sheet.columns)]
  middle = piece.pose().to_world(sheet.middle_of(cells[0]).mix(sheet.middle_of(cells[1]), 0.5))
  cells.all(cell => sheet.is_metal(cell)) and distance_from(line, middle) <= 5.0 + 1e-9
}

// It keeps every set of stocks that the bench has had, with the present one last.
fn play(edit station: Station, edit model: List<List<Stock>>, move: Move) {
  var stocks = copy model[model.size - 1]
  match move {
    :saw(x1, y1, x2, y2) => {
      (from, to) = (place_at(x1, y1), place_at(x2, y2))
      for i, piece in station.bench.pieces {
        line = Line { from: piece.pose().to_sheet(from), to: piece.pose().to_sheet(to) }
        saw.cut_along(edit stocks[i].sheet, line)
        _ = drop_loose_metal(edit stocks[i].sheet, piece.setup.grips)
      }

      _ = station.saw([Line { from, to }])
    }
    :solder(x1, y1, x2, y2) => {
      line = Line { from: place_at(x1, y1), to: place_at(x2, y2) }
      for i, piece in station.bench.pieces {
        // The piece is sawn afresh, with only the cuts that the solder missed.
        left = stocks[i].sheet.cuts.keys().filter(seam => not is_under_solder(piece, seam, line))
        stocks[i].sheet = sawn_from(model[0][i].sheet, piece.setup.grips, left)
      }

      station.solder(line)
    }
    :set_metal(number, metal) => {
      stocks[number % stocks.size].metal = metal
      station.set_metal(number % stocks.size, metal)
    }
    :mend => {
      for i, edit stock in stocks { stock.sheet = model[0][i].sheet }

      station.mend()
    }
    :undo => {
      if model.size > 1 { _ = model.pop() }
      station.undo()
      return
    }
    :launch => station.launch(:opening)
    :pull(x, y) => station.pull_toward(place_at(x, y))
    :let_go => station.let_go()
  }

  if stocks != model[model.size - 1] { model.push(stocks) }
}

test "however it's played, each piece is what the changes that stand have made it" (
  experiment: Experiment,
  moves: Moves,
) {
  var station = after_launch(Station(experiment), 0.2)
  var model: List<List<Stock>> = [station.bench.stocks()]
  for move in moves {
    play(edit station, edit model, move)
    expect station.bench.stocks() == model[model.size - 1]
    expect station.can_undo() == (model.size > 1)
    station.advance(0.03)
    expect station.bench.heat >= 0.0 and station.bench.force().length() < 1000.0
  }
}

test "a stroke of solder closes cuts in every piece under it, and is one step" {
  var station = Station(:drop)
  _ = station.saw([slot_at(74.0), slot_at(198.0), slot_at(446.0)])
  before = station.bench.stocks()
  station.solder(Line { from: vector(0.0, 200.0), to: vector(400.0, 200.0) })
  expect station.bench.stocks().map(stock => stock.sheet.sawn_length())
    == [192.0, 192.0, 0.0, 200.0]
  station.undo()
  expect station.bench.stocks() == before
}

test "the left ring's gap and the wheel's holes stay open, and leave nothing to undo" {
  (experiment, from, to) = each(
    (Experiment.rings, vector(100.0, 246.0), vector(140.0, 246.0)),
    (Experiment.wheel, vector(200.0, 196.0), vector(320.0, 196.0)),
  )
  var station = Station(experiment)
  station.solder(Line { from, to })
  expect station.bench.stocks() == Station(experiment).bench.stocks() and not station.can_undo()
}

test "solder takes back any cut that dropped nothing, wherever the pieces have got to" (
  experiment: Experiment,
  ends: (Spot, Spot, Spot, Spot),
) {
  var station = after_launch(Station(experiment), 0.4)
  line = Line { from: place_at(ends.0, ends.1), to: place_at(ends.2, ends.3) }
  offcuts = station.saw([line])
  station.solder(line)
  for i, stock in station.bench.stocks() {
    expect (stock.sheet == station.changes.blanks[i]) == offcuts[i].metal_cells().is_empty()
  }
}
