// An experiment as the player has left it. Each part has its own rules, and a station passes on to
// the parts what the player does, and what that means for the others.
import ./bell { Bell }
import ./changes { Changes }
import ./course { Course }
import ./design { Design }
import ./experiments { Experiment, stopwatch_for }
import ./flight { Flight, Launch, Launched, Timing }
import ./hold { Hold }
import ./physics/bench { Bench }
import ./physics/metal { Metal }
import ./physics/piece { Stock }
import ./physics/plane { Line, Vector }
import ./physics/sheet { Sheet }
import ./run { Run }
import ./trial { Trial }

pub type Station {
  pub readonly experiment: Experiment,
  pub readonly bench: Bench,
  pub readonly flight: Flight,
  pub readonly trial: Trial = :absent,
  pub readonly run: Run,
  pub readonly bell: Bell?,
  // The last drop that was timed past each piece, unless the piece has changed since.
  pub readonly times: List<Timing?>,
  pub readonly changes: Changes,
  next_start: Size = 0,
}

pub fn Station.new(experiment: Experiment) -> Station {
  bench = experiments.new_bench(experiment)
  Station {
    experiment,
    bench,
    flight: :let_go(stopwatch_for(experiment)),
    run: Run(bench.magnet),
    bell: experiments.bell_place(experiment).map(place => Bell { place }),
    times: List.filled(bench.pieces.size, none),
    changes: Changes(bench.stocks()),
  }
}

pub fn Station.launch(edit self, kind: Launch) { @launch_from(@next_start, kind) }

pub fn Station.launch_from(edit self, start: Size, kind: Launch) {
  @disturb()
  course = Course(@experiment, start, @bench)
  @bench = course.bench
  @set_off(:launched(Launched { kind, course }))
  @trial = Trial.of(kind)
  @next_start = (start + 1) % experiments.starts(@experiment).size
}

pub fn Station.is_held(self) -> Bool { @bench.magnet.hand is not none }

pub fn Station.pull_toward(edit self, place: Vector) {
  if not @is_held() { return @take_hold(place, :held(Hold(place))) }
  has_all_metal = @has_dropped_nothing()
  if edit @flight is :held(hold) { hold.move_to(place, has_all_metal) }
  @bench.pull_toward(place)
}

pub fn Station.hold_for_show(edit self, place: Vector) { @take_hold(place, :held_for_show) }

fn Station.take_hold(edit self, place: Vector, take held: Flight) {
  @disturb()
  @flight = held
  @bench.pull_toward(place)
}

pub fn Station.let_go(edit self) {
  if not @is_held() { return }
  @bench.let_go()
  @set_off(:let_go(stopwatch_for(@experiment)))
}

fn Station.set_off(edit self, take flight: Flight) {
  @flight = flight
  @run.begin_again(@bench.magnet)
  if edit @bell is some(bell) { bell.has_rung = false }
}

fn Station.disturb(edit self) {
  if @flight.disturb() is some(timing) { @times[timing.fall.lane] = timing }
  @trial.spoil()
}

// It returns true if the bell was struck.
pub fn Station.advance(edit self, seconds: F64) -> ignorable Bool {
  from = @bench.magnet.motion
  if @flight.advance(edit @bench, seconds) is some(timing) { @times[timing.fall.lane] = timing }
  @trial.follow(@flight)
  to = @bench.magnet.motion
  if not @is_held() { @run.extend(from, to, seconds) }
  if edit @bell is some(bell) { bell.follow(from.place, to.place, seconds) } else { false }
}

pub fn Station.has_rung(self) -> Bool { @bell?.has_rung == true }

// A trial goes on only if every piece is as it was.
spec fn Station.spoils_if_changed(self, before: Station) -> Bool {
  if @trial is :running {
    every i, piece in @bench.pieces { piece.stock() == before.bench.pieces[i].stock() }
  }
}

// Saws along the lines as one step. It returns what fell off each piece, in the pieces' order.
pub fn Station.saw(edit self, lines: [Line]) -> List<Sheet> {
  claim @bench.moves_like(old @bench)
  claim @spoils_if_changed(old self)

  before = @bench.stocks()
  offcuts = @bench.saw(lines)
  @record(before)
  offcuts
}

// Solders every piece that's under the line, as one step.
pub fn Station.solder(edit self, line: Line) {
  claim @bench.moves_like(old @bench)
  claim @spoils_if_changed(old self)
  claim every i, piece in (old @bench).pieces {
    piece.is_soldered_in(@bench.pieces[i].stock(), line)
  }

  // A stroke that closes nothing spoils no trial, clears no time and leaves nothing to undo.
  claim if @bench.stocks() == (old @bench).stocks() { identical(self, old self) }

  @restock(@bench.pieces.map(piece => piece.soldered(line)))
}

pub fn Station.set_metal(edit self, piece: Size, metal: Metal) {
  claim @bench.moves_like(old @bench)
  claim @spoils_if_changed(old self)

  var stocks = @bench.stocks()
  stocks[piece].metal = metal
  @restock(stocks)
}

pub fn Station.mend(edit self) {
  claim @bench.moves_like(old @bench)
  claim @spoils_if_changed(old self)

  @restock(@changes.mended(@bench.stocks()))
}

// Gives the design's pieces its metals and cuts, as one step, and the next launch goes past them.
pub fn Station.put_back(edit self, design: Design) {
  require design.experiment == @experiment

  claim @bench.moves_like(old @bench)
  claim @spoils_if_changed(old self)
  claim every i, stock in design.stocks() { @bench.pieces[design.start + i].stock() == stock }
  claim every i, piece in @bench.pieces {
    design.start <= i < design.start + design.patterns.size
      or piece.stock() == (old @bench).pieces[i].stock()
  }

  var stocks = @bench.stocks()
  for i, stock in design.stocks() { stocks[design.start + i] = stock }

  @restock(stocks)
  @next_start = design.start
}

pub fn Station.is_sawn(self) -> Bool { @bench.pieces.any(piece => piece.is_sawn()) }

pub fn Station.has_dropped_nothing(self) -> Bool { @changes.have_dropped_nothing(@bench.pieces) }

pub fn Station.can_undo(self) -> Bool { @changes.can_undo() }

pub fn Station.undo(edit self) {
  claim @bench.moves_like(old @bench)
  claim @spoils_if_changed(old self)

  var stocks = @bench.stocks()
  before = stocks
  if not @changes.undo(edit stocks) { return }
  @bench.restock(stocks)
  @forget_results(before)
}

fn Station.restock(edit self, stocks: [Stock]) {
  claim @spoils_if_changed(old self)
  claim if @bench.stocks() == (old @bench).stocks() { identical(self, old self) }

  before = @bench.stocks()
  @bench.restock(stocks)
  @record(before)
}

// A stroke that missed the metal isn't a step to undo.
fn Station.record(edit self, take before: List<Stock>) {
  claim identical(@bench, old @bench)
  claim if @trial is :running { before == @bench.stocks() }

  if before == @bench.stocks() { return }
  @forget_results(before)
  @changes.record(before)
}

// A piece that has changed has to be tried again, so it's where the next launch goes.
fn Station.forget_results(edit self, before: [Stock]) {
  @disturb()
  for i, stock in reverse @bench.stocks() {
    if stock != before[i] {
      @times[i] = none
      @flight.abandon_fall(i)
      @next_start = i % experiments.starts(@experiment).size
    }
  }
}
