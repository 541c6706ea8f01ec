// The page's state, and all that the player can do to it.
import ./experiments { Experiment }
import ./physics/plane { Vector }

// Real magnets are too quick to follow, so time runs slower than life.
const pace = 0.5

pub var experiment = Experiment.swing
pub var bench = experiments.new_bench(:swing)

// The seconds that have passed on the bench, which the drawings move by.
pub var clock = 0.0

pub fn advance(real_seconds: F64) {
  @bench.advance(real_seconds * pace)
  @clock += real_seconds * pace
}

pub fn launch() { @bench.launch(experiments.start(@experiment)) }

pub fn press(place: Vector) { @bench.pull_toward(place) }

pub fn move(place: Vector) {
  if @bench.magnet.hand is not none { @bench.pull_toward(place) }
}

pub fn release() { @bench.let_go() }
