// The page's state, and all that the player can do to it.
import ./debris { Debris, lifetime }
import ./design { Design }
import ./experiments { Experiment }
import ./flight { Launch }
import ./notebook_saving
import ./physics/metal { Metal }
import ./physics/plane { Line, Vector }
import ./sound
import ./station { Station }

// Real magnets are too quick to follow, so time always runs slower than life.
const usual_pace = 0.5
const slow_pace = 0.1

pub type Tool = hand | saw | solder

pub var station = launched(:swing)

// What reads these isn't worked out again at every frame.
pub live experiment = @station.experiment
pub live open_notebook = notebook_saving.notebook_of(@experiment)

// The experiments that the player has left, which wait as they were.
var shelf = Map<Experiment, Station>()
pub var tool = Tool.hand

// The line that's being marked out for the saw or the solder.
pub var marked: Line? = none
pub live is_in_gesture = @station.is_held() or @marked is not none

pub var debris: List<Debris> = []

pub var is_slow = false
pub var is_frozen = false

live pace = if @is_frozen { 0.0 } else if @is_slow { slow_pace } else { usual_pace }

// The real seconds that the page has been running, which the decorations move by.
pub var clock = 0.0

pub fn advance(real_seconds: F64) {
  was_running = @station.trial is :running
  if @station.advance(real_seconds * @pace) { sound.ding() }
  if was_running and @station.trial is :finished(reading) { notebook_saving.write(reading) }
  if not @is_frozen { sound.hum(@station.bench.strongest_eddy()) }
  @clock += real_seconds
  for edit mess in @debris { mess.age += real_seconds }

  @debris.retain(mess => mess.age < lifetime)
}

pub fn toggle_slow() { @is_slow = not @is_slow }

pub fn toggle_frozen() {
  cancel()
  @is_frozen = not @is_frozen
}

fn launched(experiment: Experiment) -> Station {
  var fresh = Station(experiment)
  fresh.launch(:opening)
  fresh
}

pub fn visit(experiment: Experiment) {
  cancel()
  @debris = []
  @is_frozen = false
  @shelf[@station.experiment] = @station
  @station = @shelf.swap_remove(experiment) else launched(experiment)
}

pub fn launch(kind: Launch) {
  @is_frozen = false
  @station.launch(kind)
}

pub fn choose_tool(chosen: Tool) {
  cancel()
  @tool = chosen
}

// A gesture is a press, some moves, and then a release or a cancel.
pub fn press(place: Vector) {
  match @tool {
    :hand => {
      @is_frozen = false
      @station.pull_toward(place)
    }
    :saw | :solder => @marked = Line { from: place, to: place }
  }
}

// The demo's gesture begins with this in place of a press.
pub fn hold_for_show(place: Vector) { @station.hold_for_show(place) }

pub fn move(place: Vector) {
  if @station.is_held() { @station.pull_toward(place) }
  if @marked is some(line) { @marked = Line { from: line.from, to: place }.straightened() }
}

pub fn release() {
  if @marked is some(line) {
    if @tool == :solder { @station.solder(line) } else { saw_along([line]) }
  }

  cancel()
}

pub fn cancel() {
  @marked = none
  @station.let_go()
}

// The first launch puts the pieces where the cuts expect them, and the second tries the result.
pub fn saw_ready_cuts() {
  launch(:for_show)
  saw_along(experiments.ready_cuts(@station.experiment))
  @station.launch_from(0, :by_player)
}

fn saw_along(lines: [Line]) {
  before = @station.bench.pieces
  offcuts = @station.saw(lines)
  for i, piece in @station.bench.pieces {
    mess = Debris.of(before[i], piece.circuit.sheet, offcuts[i])
    if mess.sparks.is_empty() { continue }
    @debris.push(mess)
    sound.rasp()
  }
}

pub fn set_metal(piece: Size, metal: Metal) { @station.set_metal(piece, metal) }
pub fn mend() { @station.mend() }
pub fn undo() { @station.undo() }

pub fn put_back(design: Design) {
  if design.experiment != @experiment { visit(design.experiment) }
  @station.put_back(design)
}

pub fn show(design: Design) {
  put_back(design)
  @station.launch(:for_show)
}
