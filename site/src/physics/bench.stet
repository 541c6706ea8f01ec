// One magnet and the pieces of metal round it, moving together through time.
import ./magnet { Magnet, Tether }
import ./piece { Braking, Piece, Stock }
import ./plane { Motion, Vector, zero }
import ./saw { Line }
import ./sheet { Sheet }

// In seconds. A fast magnet moves about one cell in this time.
const longest_step = 0.0021

pub type Bench {
  pub readonly magnet: Magnet,
  pub readonly pieces: List<Piece>,
  // The force on the magnet just now, and all the heat since it was last taken up or launched.
  pub readonly braking: Braking = Braking {},
}
  // A magnet at rest starts no current. Only a piece that's moving past it can have any.
  claim if @magnet.motion.velocity == zero {
    every piece in @pieces { piece.speed != 0.0 or piece.flow.is_still() }
  }

pub fn Bench.new(tether: Tether, place: Vector, take pieces: List<Piece>) -> Bench {
  for edit piece in pieces { piece.send_home() }

  Bench { magnet: Magnet { tether, motion: Motion { place } }, pieces }
}

pub fn Bench.advance(edit self, seconds: F64) {
  steps = (seconds / longest_step).ceil().to_int_clamped(low: 0)
  for _ in 0..steps {
    braking = step(edit @magnet, edit @pieces, seconds / F64(steps))
    @braking = Braking { ..braking, heat: @braking.heat + braking.heat }
  }

  for edit piece in @pieces { piece.stir(@magnet.motion) }
}

fn step(edit moving: Magnet, edit pieces: [Piece], seconds: F64) -> Braking {
  var braking = Braking {}
  moving.accelerate(seconds)
  for edit piece in pieces {
    braking += piece.brake(edit moving.motion, magnet.mass, seconds)
    piece.coast(seconds)
  }

  moving.coast(seconds)
  braking
}

// Puts every piece back at its home, and sets the magnet off.
pub fn Bench.launch(edit self, start: Motion) {
  for edit piece in @pieces { piece.send_home() }

  @magnet = Magnet { tether: @magnet.tether, motion: start }
  @braking = Braking {}
}

pub fn Bench.pull_toward(edit self, place: Vector) {
  if @magnet.hand is none { @braking.heat = 0.0 }
  @magnet.pull_toward(place)
}

pub fn Bench.let_go(edit self) { @magnet.hand = none }

// Saws every piece that the lines cross. It returns what fell off each, in the pieces' order.
pub fn Bench.saw(edit self, lines: [Line]) -> List<Sheet> {
  var offcuts = List<Sheet>()
  for edit piece in @pieces { offcuts.push(piece.saw(lines)) }

  offcuts
}

pub fn Bench.stocks(self) -> List<Stock> { @pieces.map(piece => piece.stock()) }

pub fn Bench.restock(edit self, stocks: [Stock]) {
  require stocks.size == @pieces.size

  for i, edit piece in @pieces {
    if piece.stock() != stocks[i] { piece.restock(stocks[i]) }
  }
}

// In amps.
pub fn Bench.strongest_eddy(self) -> F64 {
  @pieces.map(piece => piece.flow.strongest_eddy()).max() else 0.0
}
