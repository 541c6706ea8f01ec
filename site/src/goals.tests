import math { tau }
import ./flight { Launch }
import ./physics/plane { Line, Vector, turned, vector }
import ./physics/shapes { Spot, line, place_at }

// Runs the bench, with the hand wherever `aim` says at each time, and lists the goals that are met.
fn goals_met(edit station: Station, seconds: F64, aim: fn(F64) -> Vector?) -> List<Goal> {
  var met = List<Goal>()
  for frame in 0..(seconds * 100.0).to_int_clamped() {
    if aim(F64(frame) / 100.0) is some(place) { station.pull_toward(place) }
    station.advance(0.01)
    for goal in Goal.all {
      if goal.is_met(station) and not met.has(goal) { met.push(goal) }
    }
  }

  met
}

fn by_launching(edit station: Station) -> List<Goal> {
  station.launch(:by_player)
  goals_met(edit station, 1.0, _ => none)
}

const hub = vector(260.0, 196.0)

// Takes the pointer right round the picture in no time, so that the hold counts as a drag and a
// stir, and only a goal's other conditions can refuse it.
fn flourish(edit station: Station) {
  for quarter in 0..=5 {
    station.pull_toward(hub + turned(vector(150.0, 0.0), tau * F64(quarter) / 4.0))
  }
}

expect Goal.saw_sparingly.text.contains("at most 30 cm sawn")
expect Goal.swing_a_ring.text.contains("swings out by 20°.")
expect Goal.spin_the_wheel.text.contains("reaches 120 rpm,")

test "no goal is met just by watching" {
  var station = Station(Experiment.all[each(0..5)])
  station.launch(:opening)
  expect goals_met(edit station, 3.0, _ => none).is_empty()
}

test "only the player's launch is a trial, and only one that's for show meets no goal" {
  (launch, is_trial, is_met) = each(
    (Launch.by_player, true, true),
    (Launch.opening, false, true),
    (Launch.for_show, false, false),
  )
  var station = Station(:slide)
  station.set_metal(0, :lead)
  station.launch(launch)
  expect goals_met(edit station, 1.3, _ => none).has(:slip_through) == is_met and station.has_rung()
  expect (station.trial is :finished(_)) == is_trial
}

test "a drag that meets a goal for the player meets none for the demo" {
  is_demo = each(true, false)
  var station = Station(:swing)
  station.advance(2.0)
  if is_demo { station.hold_for_show(vector(260.0, 220.0)) }
  expect goals_met(edit station, 0.5, t => vector(260.0 - 500.0 * t, 220.0)).is_empty() == is_demo
}

test "six slots ring the bell, and three don't" {
  var station = Station(:swing)
  _ = station.saw([184.0, 224.0, 264.0].map(x => line(x, 150.0, x, 300.0)))
  expect by_launching(edit station).is_empty()
  _ = station.saw([204.0, 244.0, 284.0].map(x => line(x, 150.0, x, 300.0)))
  expect by_launching(edit station) == [Goal.saw_slots]
}

test "two cuts along the magnet's path are sparing, and chopping the top off isn't" {
  var station = Station(:swing)
  _ = station.saw([line(150.0, 240.0, 288.0, 240.0), line(150.0, 256.0, 288.0, 256.0)])
  expect by_launching(edit station) == [Goal.saw_slots, Goal.saw_sparingly]
  station.mend()
  _ = station.saw([line(150.0, 280.0, 340.0, 280.0)])
  expect by_launching(edit station) == [Goal.saw_slots]
}

test "a cut that's soldered shut no longer counts against sawing sparingly" {
  var station = Station(:swing)
  spare = line(232.0, 150.0, 232.0, 200.0)
  _ = station.saw([line(150.0, 240.0, 288.0, 240.0), line(150.0, 256.0, 288.0, 256.0)])
  _ = station.saw([spare, line(244.0, 150.0, 244.0, 200.0)])
  expect by_launching(edit station) == [Goal.saw_slots]
  station.solder(spare)
  expect by_launching(edit station) == [Goal.saw_slots, Goal.saw_sparingly]
}

test "the bell doesn't count if the metal is swapped on the way, or the magnet is carried to it" {
  var station = Station(:swing)
  station.set_metal(0, :lead)
  _ = station.saw([line(260.0, 150.0, 260.0, 200.0)])
  station.launch(:opening)
  station.advance(0.36)
  station.set_metal(0, :copper)
  expect goals_met(edit station, 0.5, _ => none).is_empty() and station.has_rung()
  station.launch(:opening)
  expect goals_met(edit station, 1.0, _ => vector(430.0, 180.0)).is_empty() and station.has_rung()
}

test "the drag is felt by pulling the magnet across the sheet, and not by holding it there" {
  var station = Station(:swing)
  station.advance(2.0)
  flourish(edit station)
  expect goals_met(edit station, 0.5, _ => vector(260.0, 252.0)).is_empty()
  expect goals_met(edit station, 0.5, t => vector(260.0 - 500.0 * t, 220.0)) == [Goal.feel_the_drag]
}

test "the strips can all be timed, and sawn copper can beat brass" {
  var station = Station(:drop)
  for _ in 0..3 { expect by_launching(edit station).is_empty() }

  expect by_launching(edit station) == [Goal.time_every_strip]
  _ = station.saw([line(74.0, 50.0, 74.0, 100.0)])
  expect by_launching(edit station) == [Goal.time_every_strip]
  _ = station.saw(experiments.ready_cuts(:drop))
  expect by_launching(edit station) == [Goal.time_every_strip, Goal.outrun_brass]
}

test "the trolley can be towed, and lead lets the magnet through within a second, unlike brass" {
  var station = Station(:slide)
  station.launch(:opening)
  station.advance(2.0)
  flourish(edit station)
  expect goals_met(edit station, 1.0, _ => vector(410.0, 0.0)).is_empty()
  expect goals_met(edit station, 2.0, t => vector(410.0 - 250.0 * t, 0.0)) == [Goal.tow_the_trolley]
  station.set_metal(0, :brass)
  expect by_launching(edit station).is_empty()
  station.set_metal(0, :lead)
  expect by_launching(edit station) == [Goal.slip_through]
}

test "a ring can be swung by waving the magnet past it" {
  var station = Station(:rings)
  met = goals_met(
    edit station,
    4.0,
    t => vector(400.0, 207.0) + vector(110.0 * (7.0 * t).sin(), 0.0),
  )
  expect met == [Goal.swing_a_ring]
}

test "both whole rings have to be slit right through" {
  var station = Station(:rings)
  _ = station.saw([line(260.0, 252.0, 260.0, 320.0), line(399.0, 207.0, 399.0, 246.0)])
  expect by_launching(edit station).is_empty()
  station.launch(:opening)
  _ = station.saw([line(399.0, 207.0, 399.0, 280.0)])
  expect by_launching(edit station) == [Goal.open_every_ring]

  // Letting go of a magnet that hangs still isn't a swing.
  _ = goals_met(edit station, 1.0, _ => vector(260.0, 252.0))
  station.let_go()
  expect goals_met(edit station, 1.0, _ => none).is_empty()
}

// That's less than one and a half circles a second for the player, since time runs at half speed.
test "the wheel can be stirred up to speed, either way round" {
  pace = each(16.0, -16.0)
  var station = Station(:wheel)
  met = goals_met(
    edit station,
    2.5,
    t => vector(260.0, 196.0) + turned(vector(80.0, 0.0), pace * t),
  )
  expect met == [Goal.spin_the_wheel]
}

test "a bell that one run rang doesn't count for the next" {
  var station = Station(:slide)
  station.set_metal(0, :lead)
  expect by_launching(edit station) == [Goal.slip_through]
  station.set_metal(0, :copper)
  expect by_launching(edit station).is_empty()
}

// One seam is cut at the top of the copper, which makes next to no difference. Among the strips,
// the brass has been timed.
fn nicked(experiment: Experiment) -> Station {
  var station = Station(experiment)
  sheet = station.changes.blanks[0]
  top = station.bench.pieces[0].pose().to_world(sheet.place_of(sheet.columns / 2))
  _ = station.saw([Line { from: top, to: top + vector(0.0, 8.0) }])
  if experiment == :drop {
    station.launch_from(2, :opening)
    _ = goals_met(edit station, 0.35, _ => none)
    expect station.times[2] is not none
  }

  station
}

// The hand takes the magnet to a place, moves off with it for a tenth of a second, and lets go.
fn by_throwing(edit station: Station, place: Vector, velocity: Vector) -> List<Goal> {
  station.pull_toward(place)
  station.advance(0.6)
  _ = goals_met(edit station, 0.1, t => place + velocity * t)
  station.let_go()
  goals_met(edit station, 0.8, _ => none)
}

test "throwing the magnet over the copper to the bell isn't sawing slots" {
  var station = nicked(:swing)
  expect by_throwing(edit station, vector(30.0, 40.0), vector(1500.0, 0.0)).is_empty()
  expect station.has_rung()
}

test "a swing by hand through the ready cuts counts, even if the hand was still moving" {
  var station = Station(:swing)
  _ = station.saw(experiments.ready_cuts(:swing))
  expect by_throwing(edit station, vector(40.0, 80.0), vector(200.0, 200.0)) == [Goal.saw_slots]
}

test "dropping the magnet down the copper's edge isn't sawing it until it beats brass" {
  var station = nicked(:drop)
  expect by_throwing(edit station, vector(110.0, 40.0), vector(0.0, 0.0)).is_empty()
  expect station.times[0] is some(time) and time.fall.seconds < 0.22
}

// Where a throw begins, in tens of millimeters, and its pace, in half meters a second.
type ThrowColumn = Int where 2 <= it <= 16
type ThrowRow = Int where 2 <= it <= 8
type Pace = Int where -2 <= it <= 6

test "no way of letting go meets a goal for sawing, if the saw has made no difference" (
  place: (ThrowColumn, ThrowRow),
  velocity: (Pace, Pace),
) {
  set_time_limit(120s)
  var station = nicked(each(Experiment.swing, Experiment.drop))
  met = by_throwing(
    edit station,
    vector(F64(place.0), F64(place.1)) * 10.0,
    vector(F64(velocity.0), F64(velocity.1)) * 500.0,
  )
  expect met.is_empty()
}

test "a wheel that's sawn lopsided, and turns by its own weight, hasn't been stirred" {
  var station = Station(:wheel)
  flourish(edit station)
  _ = goals_met(edit station, 1.0, _ => vector(30.0, 330.0))
  _ = station.saw([line(100.0, 150.0, 420.0, 270.0)])
  expect goals_met(edit station, 3.0, _ => vector(30.0, 330.0)).is_empty()
}

test "a lopsided wheel that's given one shove as it topples hasn't been stirred" {
  var station = Station(:wheel)
  flourish(edit station)
  _ = goals_met(edit station, 1.0, _ => vector(338.0, 336.0))
  _ = station.saw([line(100.0, 150.0, 420.0, 270.0)])
  for _ in 0..20 {
    station.advance(0.05)
    var shoved = copy station
    expect goals_met(edit shoved, 0.2, _ => vector(260.0, 60.0)).is_empty()
  }
}

// In tens of millimeters. These cover the middle of the picture, where the metal is.
type Column = Int where 16 <= it <= 42
type Row = Int where 12 <= it <= 28

// A piece that's sawn lopsided moves by itself, and goes on moving if it's mended.
test "no goal is met by holding the magnet still, however the metal is sawn and mended" (
  hand: (Column, Row),
  cut: (Row, Row),
) {
  set_time_limit(120s)
  var station = Station(each(Experiment.wheel, Experiment.rings))
  place = vector(F64(hand.0), F64(hand.1)) * 10.0
  flourish(edit station)
  station.pull_toward(place)
  station.advance(1.0)
  _ = station.saw([line(100.0, 10.0 * F64(cut.0), 420.0, 10.0 * F64(cut.1))])
  for _ in 0..6 {
    var mended = copy station
    mended.mend()
    expect goals_met(edit mended, 0.02, _ => place).is_empty()
    expect goals_met(edit station, 0.2, _ => place).is_empty()
  }
}

// An earlier hold has brought the trolley to its buffer. It's steel while the magnet gets to its
// middle, so that it isn't pushed away first.
fn towed() -> Station {
  var station = Station(:slide)
  station.set_metal(0, :steel)
  station.pull_toward(vector(212.0, 228.0))
  station.advance(0.2)
  station.undo()
  expect goals_met(edit station, 0.6, t => vector(212.0 - 300.0 * t, 228.0)).has(:tow_the_trolley)
  station.let_go()
  station
}

// The magnet is in the copper, the trolley is at its buffer, or a ring is 24° out.
fn ripe_for_a_goal(experiment: Experiment) -> Station {
  if experiment == :slide { return towed() }
  var station = Station(experiment)
  station.launch(:opening)
  station.advance(if experiment == :swing { 0.3 } else { 0.9 })
  station
}

// In millimeters across and down, so that it's less than 40 in all.
type Slip = Int where -28 <= it <= 28
type Slips = List<(Slip, Slip)> where it.size <= 3

test "no goal is met by a hold that stays within 40 mm of where it began" (
  spot: (Spot, Spot),
  slips: Slips,
) {
  set_time_limit(120s)
  var station = ripe_for_a_goal(each(Experiment.swing, Experiment.slide, Experiment.rings))
  start = place_at(spot.0, spot.1)
  for (x, y) in [(0, 0)] + slips {
    expect goals_met(edit station, 0.05, _ => start + vector(F64(x), F64(y))).is_empty()
  }
}

// The magnet is on a rail, so going up or down doesn't move it, and only the pointer counts.
test "a hold counts once it has got 40 mm from where it began, even if it then comes back" {
  way = each(1.0, -1.0)
  var station = towed()
  for (away, is_met) in [(0.0, false), (39.9, false), (-39.9, false), (40.0, true), (0.0, true)] {
    met = goals_met(edit station, 0.01, _ => vector(60.0, 228.0 + way * away))
    expect met.has(:tow_the_trolley) == is_met
  }
}

fn time_by_launching(edit station: Station, lane: Size) -> F64 {
  station.launch_from(lane, :opening)
  station.advance(0.8)
  station.times[lane]?.fall.seconds else panic("a straight drop is timed")
}

// Copper with one slot loses to brass, and with two or three it depends on their length.
type Slots = Int where 1 <= it <= 3
type SlotEnd = Int where 18 <= it <= 28

test "copper beats brass just if it does with Drop it, however the brass is then dropped by hand" (
  slots: Slots,
  end: SlotEnd,
  aside: Slip,
  height: ThrowRow,
  pace: Pace,
) {
  set_time_limit(120s)
  var station = Station(:drop)
  var twin = copy station
  _ = station.saw(List.filled_by(slots, i => {
    line(58.0 + 16.0 * F64(i), 50.0, 58.0 + 16.0 * F64(i), 10.0 * F64(end))
  }))

  is_faster = time_by_launching(edit station, 0) < time_by_launching(edit twin, 2)
  if each(true, false) { _ = time_by_launching(edit station, 2) }
  place = vector(322.0 + F64(aside), 20.0 + 5.0 * F64(height))
  velocity = vector(0.0, 300.0 * F64(pace))
  _ = by_throwing(edit station, place - velocity * 0.1, velocity)
  is_brass_timed = station.times[2] is not none
  expect Goal.outrun_brass.is_met(station) == (is_faster and is_brass_timed)
}

// The wheel is past 120 rpm, and the magnet, which has just been let go, is still pushing it on. So
// while no time passes, the goal hangs on the next hold alone.
fn spinning() -> Station {
  var station = Station(:wheel)
  for frame in 0..100 {
    station.pull_toward(hub + turned(vector(70.0, 0.0), 0.25 * F64(frame)))
    station.advance(0.01)
    if frame > 30 and Goal.spin_the_wheel.is_met(station) { break }
  }

  expect Goal.spin_the_wheel.is_met(station)
  station.let_go()
  station
}

// In twelfths of a circle, and in tens of millimeters from the hub.
type Turn = Int where -5 <= it <= 5
type Radius = Int where 5 <= it <= 18
type Stirring = go_round(Turn, Radius) | let_go | drop_metal | mend

// Plays the steps, and expects the goal just when the hold has gone right round a whole wheel.
fn stir(take station: Station, steps: [Stirring]) -> Bool {
  var hour = 0, hours = List<Int>(), is_whole = true, has_gone_round = false
  for step in steps {
    match step {
      :go_round(turn, radius) => {
        hour += turn
        station.pull_toward(hub + turned(vector(10.0 * F64(radius), 0.0), tau * F64(hour) / 12.0))
        if not is_whole { hours.clear() }
        hours.push(hour)
        if hours.any(earlier => (hour - earlier).abs() >= 12) { has_gone_round = true }
      }
      :let_go => {
        station.let_go()
        hours.clear()
        has_gone_round = false
      }
      :drop_metal => {
        _ = station.saw([line(100.0, 290.0, 420.0, 290.0)])
        station.advance(0.0)
        is_whole = false
      }
      :mend => {
        station.mend()
        station.advance(0.0)
        is_whole = true
      }
    }

    expect Goal.spin_the_wheel.is_met(station) == (has_gone_round and is_whole)
  }

  has_gone_round
}

type Stirrings = List<Stirring> where it.size <= 8

// Each begins three quarters of the way round, so that many get all the way.
test "the wheel is stirred just when one hold has gone right round it, with all its metal on" (
  steps: Stirrings,
  is_clockwise: Bool,
) {
  set_time_limit(120s)
  _ = stir(
    spinning(),
    List.filled(4, Stirring.go_round(if is_clockwise { 3 } else { -3 }, 8)) + steps,
  )
}

test "a circle counts after a false start the other way, but not if it began on a lopsided wheel" {
  station = spinning()
  quarters = List.filled(4, Stirring.go_round(3, 8))
  expect stir(station, List.filled(3, Stirring.go_round(-3, 8)) + quarters)
  expect not stir(station, [Stirring.drop_metal] + quarters + [:mend] + quarters[..3])
  expect stir(station, [Stirring.drop_metal] + quarters + [:mend] + quarters)
}

test "a pointer that trembles on the hub, or goes to and fro across it, hasn't gone round it" {
  (across, down) = each((1.0, 1.0), (5.0, 5.0), (80.0, 0.0), (80.0, 2.0))
  var station = spinning()
  for _ in 0..3 {
    for (x, y) in [(across, down), (-across, down), (-across, -down), (across, -down)] {
      station.pull_toward(hub + vector(x, y))
      expect not Goal.spin_the_wheel.is_met(station)
    }
  }
}
