import ./physics/metal { Metal }
import ./physics/plane { Line, vector }
import ./physics/shapes { Strokes, lines_of }
import ./station { Station }

fn run_trial(edit station: Station, frame: F64 = 0.05) -> Reading {
  station.launch(:by_player)
  while station.trial is :running { station.advance(frame) }
  :finished(reading) = station.trial else panic("the trial finishes")
  reading
}

fn figures_of(experiment: Experiment, metal: Metal? = none, lines: [Line] = []) -> List<F64> {
  var station = Station(experiment)
  if metal is some(chosen) { station.set_metal(0, chosen) }
  _ = station.saw(lines)
  run_trial(edit station).figures.map(figure => F64(figure) / 10.0)
}

const top_off = Line { from: vector(150.0, 240.0), to: vector(320.0, 240.0) }

// The figures that the next three tests expect weren't read off the page. They came from a separate
// model, which solves for voltages where the page solves for loops of current. So they'd show up a
// mistake in the physics that the page's own figures would only repeat.
test "swings give a separate model's angles, to within a degree" {
  found = figures_of(:swing)
    + figures_of(:swing, metal: :brass)
    + figures_of(:swing, lines: experiments.ready_cuts(:swing))
    + figures_of(:swing, lines: [top_off])
    + figures_of(:rings)
    + [figures_of(:rings, lines: experiments.ready_cuts(:rings))[1]]
  for i, degrees in [-1.4, 35.3, 60.4, 17.0, 4.9, 25.9, 25.3, 11.0] {
    expect found[i].is_near(degrees, 1.0)
  }
}

test "ready cuts that are partly soldered give a separate model's angles, to within a degree" {
  (experiment, from, to, degrees) = each(
    (Experiment.swing, vector(232.0, 150.0), vector(232.0, 310.0), 54.9),
    (Experiment.swing, vector(150.0, 252.0), vector(320.0, 252.0), 44.5),
    (Experiment.rings, vector(260.0, 284.0), vector(260.0, 284.0), 25.6),
  )
  var station = Station(experiment)
  _ = station.saw(experiments.ready_cuts(experiment))
  station.solder(Line { from, to })
  reading = run_trial(edit station)
  expect (F64(reading.figures[reading.main_piece()]) / 10.0).is_near(degrees, 1.0)
}

test "the trolley and the wheel give a separate model's speeds, to within 3%" {
  found = figures_of(:slide)
    + figures_of(:slide, lines: experiments.ready_cuts(:slide))
    + figures_of(:wheel)
    + figures_of(:wheel, metal: :copper)
  for i, speed in [24.2, 8.9, 69.3, 37.4] { expect (found[i] / speed).is_near(1.0, 0.03) }
}

test "a figure is rounded as a caption is, and is never minus zero" {
  expect [0.185, 0.285, 0.125, 0.595].map(seconds => digits_of(seconds, 2)) == [18, 28, 13, 59]
  var station = Station(:swing)
  reading = run_trial(edit station)
  expect [-0.04, -1.36, 60.0].map(
    degrees => Reading { ..reading, figures: [digits_of(degrees, 1)] }.figure_text(0)
  ) == ["0.0°", "−1.4°", "60.0°"]
}

// The first bench is sawn while it's moving, and the second has been played with.
test "a design that's put back on another bench reads the same, at another frame rate" (
  experiment: Experiment,
  strokes: Strokes,
  metal: Metal,
) {
  set_time_limit(120s)
  var first = Station(experiment), second = Station(experiment)
  first.launch(:opening)
  first.advance(0.2)
  first.set_metal(0, metal)
  for stroke in lines_of(strokes) { _ = first.saw([stroke]) }

  reading = run_trial(edit first)
  second.pull_toward(vector(250.0, 230.0))
  second.advance(0.1)
  second.put_back(reading.design)
  expect run_trial(edit second, frame: 0.0313) == reading
}

test "catching the magnet or changing a piece spoils a trial, but a change of nothing doesn't" {
  var station = Station(:swing)
  whole = run_trial(edit station)
  _ = station.saw([top_off])
  reading = run_trial(edit station)
  station.launch(:by_player)
  station.advance(1.1)
  var left_alone = copy station
  _ = left_alone.saw([top_off])
  left_alone.set_metal(0, :copper)
  left_alone.put_back(reading.design)
  left_alone.let_go()
  left_alone.advance(0.2)
  expect left_alone.trial == :finished(reading)
  for meddling in 0..6 {
    var spoiled = copy station
    match meddling {
      0 => spoiled.pull_toward(vector(200.0, 200.0))
      1 => spoiled.set_metal(0, :lead)
      2 => _ = spoiled.saw(experiments.ready_cuts(:swing))
      3 => spoiled.mend()
      4 => spoiled.undo()
      else => spoiled.put_back(whole.design)
    }

    spoiled.let_go()
    spoiled.advance(1.3)
    expect spoiled.trial == :spoiled
  }
}

test "the page's own launch isn't a trial, and puts an end to one" {
  var station = Station(:swing)
  station.launch(:by_player)
  station.advance(1.1)
  station.launch(:opening)
  station.advance(1.3)
  expect station.trial == :absent
}
