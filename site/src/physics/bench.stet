// One magnet and the pieces of metal round it, moving together through time.
import ./magnet { Magnet, Tether }
import ./piece { Piece, Stock }
import ./plane { Line, Motion, Vector, zero }
import ./sheet { Sheet }

// In seconds. A fast magnet moves about one cell in this time.
const longest_step = 0.0021

pub type Bench {
  pub readonly magnet: Magnet,
  pub readonly pieces: List<Piece>,
  // The joules that have been made since the magnet was last picked up or launched.
  pub readonly heat: F64 = 0.0,
}
  // A magnet at rest starts no current. Only a piece that's moving past it can have any.
  claim if @magnet.motion.velocity == zero {
    every piece in @pieces { piece.speed != 0.0 or piece.flow.is_still() }
  }

pub fn Bench.new(tether: Tether, place: Vector, take pieces: List<Piece>) -> Bench {
  for edit piece in pieces { piece.send_home() }

  Bench { magnet: Magnet { tether, motion: Motion { place } }, pieces }
}

// Even if no time passes, this brings the currents up to date.
pub fn Bench.advance(edit self, seconds: F64) {
  claim every piece in @pieces { piece.is_stirred_by(@magnet.motion) }

  steps = (seconds / longest_step).ceil().to_int_clamped(low: 0)
  for _ in 0..steps {
    @heat += step(edit @magnet, edit @pieces, seconds / F64(steps))
  }

  for done, edit piece in @pieces {
    invariant if @magnet.motion.velocity == zero {
      every i in 0..done { @pieces[i].speed != 0.0 or @pieces[i].flow.is_still() }
    }

    piece.stir(@magnet.motion)
  }
}

// Takes a single step, in which only `count` of the pieces play a part. It leaves no currents to
// show, since the motion doesn't need them.
pub fn Bench.take_step(edit self, seconds: F64, first: Size, count: Size) {
  @heat += step(edit @magnet, edit @pieces[first..first + count], seconds)
  for edit piece in @pieces { piece.calm() }
}

// It returns the heat that was made.
fn step(edit moving: Magnet, edit pieces: [Piece], seconds: F64) -> F64 {
  var heat = 0.0
  moving.accelerate(seconds)
  for edit piece in pieces {
    heat += piece.brake(edit moving.motion, magnet.mass, seconds)
    piece.coast(seconds)
  }

  moving.coast(seconds)
  heat
}

// Puts every piece back at its home, and sets the magnet off.
pub fn Bench.launch(edit self, start: Motion) {
  for edit piece in @pieces { piece.send_home() }

  @magnet = Magnet { tether: @magnet.tether, motion: start }
  @heat = 0.0
}

pub fn Bench.pull_toward(edit self, place: Vector) {
  if @magnet.hand is none { @heat = 0.0 }
  @magnet.pull_toward(place)
}

pub fn Bench.let_go(edit self) { @magnet.hand = none }

// Whether the magnet and every piece are where they are on the other bench, and going as fast.
pub spec fn Bench.moves_like(self, other: Bench) -> Bool {
  identical(@magnet, other.magnet)
    and @pieces.size == other.pieces.size
    and every i, piece in @pieces { piece.moves_like(other.pieces[i]) }
}

// Saws every piece that the lines cross. It returns what fell off each, in the pieces' order.
pub fn Bench.saw(edit self, lines: [Line]) -> List<Sheet> {
  claim @moves_like(old self)

  var offcuts = List<Sheet>()
  for edit piece in @pieces { offcuts.push(piece.saw(lines)) }

  offcuts
}

pub fn Bench.stocks(self) -> List<Stock> { @pieces.map(piece => piece.stock()) }

pub fn Bench.restock(edit self, stocks: [Stock]) {
  require stocks.size == @pieces.size

  claim @moves_like(old self)
  claim every i, piece in @pieces { piece.stock() == stocks[i] }
  claim if old @stocks() == stocks { identical(self, old self) }

  for i, edit piece in @pieces {
    if piece.stock() != stocks[i] { piece.restock(stocks[i]) }
  }
}

// The newtons with which all the currents push on the magnet.
pub fn Bench.force(self) -> Vector {
  var total = zero
  for piece in @pieces { total += piece.force }

  total
}

// In amps.
pub fn Bench.strongest_eddy(self) -> F64 {
  @pieces.map(piece => piece.flow.strongest_eddy()).max() else 0.0
}
