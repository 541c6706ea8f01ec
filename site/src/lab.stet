// The page's state, and all that the player can do to it.
import ./debris { Debris }
import ./experiments { Experiment }
import ./physics/metal { Metal }
import ./physics/plane { Vector }
import ./physics/saw { Line }
import ./station { Station }

// Real magnets are too quick to follow, so time runs slower than life.
const pace = 0.5

pub type Tool = hand | saw

pub var station = launched(:swing)

// The experiments that the player has left, which wait as they were.
var shelf = Map<Experiment, Station>()
pub var tool = Tool.hand

// The line that's being marked out for the saw.
pub var marked: Line? = none
pub var debris: List<Debris> = []

// The seconds that have passed on the bench, which the drawings move by.
pub var clock = 0.0

pub fn advance(real_seconds: F64) {
  @station.advance(real_seconds * pace)
  @clock += real_seconds * pace
  now = @clock
  @debris.retain(mess => not mess.is_gone(now))
}

fn launched(experiment: Experiment) -> Station {
  var fresh = Station(experiment)
  fresh.launch()
  fresh
}

pub fn visit(experiment: Experiment) {
  cancel()
  @debris = []
  @shelf[@station.experiment] = @station
  @station = @shelf.swap_remove(experiment) else launched(experiment)
}

pub fn launch() { @station.launch() }

pub fn choose_tool(chosen: Tool) {
  cancel()
  @tool = chosen
}

// A gesture is a press, some moves, and then a release or a cancel.
pub fn press(place: Vector) {
  match @tool {
    :hand => @station.pull_toward(place)
    :saw => @marked = Line { from: place, to: place }
  }
}

pub fn move(place: Vector) {
  if @station.is_held() { @station.pull_toward(place) }
  if @marked is some(line) { @marked = Line { from: line.from, to: place }.straightened() }
}

pub fn release() {
  if @marked is some(line) { saw_along([line]) }
  cancel()
}

pub fn cancel() {
  @marked = none
  @station.let_go()
}

// The launch comes first, since it puts the pieces where the cuts expect them.
pub fn saw_ready_cuts() {
  @station.launch_from(0)
  saw_along(experiments.ready_cuts(@station.experiment))
}

fn saw_along(lines: [Line]) {
  before = @station.bench.pieces
  offcuts = @station.saw(lines)
  for i, piece in @station.bench.pieces {
    @debris.push(Debris.of(before[i], piece.circuit.sheet, offcuts[i], @clock))
  }
}

pub fn set_metal(piece: Size, metal: Metal) { @station.set_metal(piece, metal) }
pub fn mend() { @station.mend() }
pub fn undo() { @station.undo() }
