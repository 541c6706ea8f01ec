// A piece of metal on its mount, which a passing magnet stirs and drags along.
import math { tau }
import ./circuit { Circuit }
import ./field
import ./flow { Flow }
import ./metal { Metal }
import ./mount { Mount, Pose, friction, own_inertia }
import ./offcuts
import ./plane { Line, Motion, Vector, gravity, turned, vector, zero }
import ./saw
import ./sheet { Seam, Sheet }
import ./solder

// How a piece is set up. The mount holds it at its `grips`, which are places on the sheet.
pub data Setup { name: Text, home: Vector, mount: Mount, grips: List<Vector> }

// What a piece is made of.
pub data Stock { metal: Metal, sheet: Sheet }

pub type Piece {
  pub readonly setup: Setup,
  pub readonly metal: Metal,
  pub readonly circuit: Frozen<Circuit>,
  pub readonly flow: Flow,
  // The newtons with which that flow pushes on the magnet.
  pub readonly force: Vector = zero,
  pub readonly travel: F64 = 0.0,
  pub readonly speed: F64 = 0.0,
  weight: Weight,
}
  // Current never crosses a cut, even one that has only just been made.
  claim @flow.keeps_to(@circuit.sheet)
  // It's as heavy as the metal that it has now.
  claim identical(@weight, Weight.of(@circuit.sheet, @metal, @setup.mount))

// How hard a piece is to set moving, and the sum of its cells' levers, each times its mass.
type Weight { inertia: F64, leverage: Vector }

fn Weight.of(sheet: Sheet, metal: Metal, mount: Mount) -> Weight {
  var weight = Weight { inertia: own_inertia(mount), leverage: zero }
  for cell in sheet.metal_cells() {
    lever = mount.lever(sheet.middle_of(cell))
    weight.inertia += lever.length_squared() * metal.cell_mass()
    weight.leverage += lever * metal.cell_mass()
  }

  weight
}

pub fn Piece.new(take setup: Setup, stock: Stock) -> Piece {
  claim identical(result.circuit.sheet, stock.sheet) and result.flow.is_still()

  Piece {
    setup,
    metal: stock.metal,
    circuit: Frozen.of(Circuit(stock.sheet)),
    flow: Flow.still(stock.sheet.columns),
    weight: Weight.of(stock.sheet, stock.metal, setup.mount),
  }
}

pub fn Piece.stock(self) -> Stock { Stock { metal: @metal, sheet: @circuit.sheet } }
pub fn Piece.is_sawn(self) -> Bool { @circuit.sheet.sawn_length() > 0.0 }
pub fn Piece.pose(self) -> Pose { @setup.mount.pose(@setup.home, @travel) }

// For a piece that turns, how far it is from home and how fast it's going, either way round.
pub fn Piece.degrees(self) -> F64 { @travel.abs().to_degrees() }
pub fn Piece.rpm(self) -> F64 { @speed.abs() / tau * 60.0 }

// Whether it's on the same mount as the other, in the same place, and going as fast.
pub spec fn Piece.moves_like(self, other: Piece) -> Bool {
  identical(@setup, other.setup)
    and identical(@travel, other.travel)
    and identical(@speed, other.speed)
}

// Changes the piece's metal or its shape, and lets it go on moving.
pub fn Piece.restock(edit self, stock: Stock) {
  claim identical(@circuit.sheet, stock.sheet) and @metal == stock.metal
  claim @moves_like(old self)

  self = Piece { ..Piece(@setup, stock), travel: @travel, speed: @speed }
}

// Where a line in the world lies on the sheet, as the piece is now.
fn Piece.on_sheet(self, line: Line) -> Line {
  Line { from: @pose().to_sheet(line.from), to: @pose().to_sheet(line.to) }
}

// Saws along lines in the world, and returns the part of the sheet that falls off.
pub fn Piece.saw(edit self, lines: [Line]) -> Sheet {
  claim @moves_like(old self) and @metal == old @metal

  // The saw never mends an earlier cut, even when metal falls away.
  claim every seam: Seam {
    if @circuit.sheet.conducts(seam) { (old self).circuit.sheet.conducts(seam) }
  }

  var stock = @stock()
  for line in lines { saw.cut_along(edit stock.sheet, @on_sheet(line)) }

  offcut = offcuts.drop_loose_metal(edit stock.sheet, @setup.grips)
  if stock != @stock() { @restock(stock) }
  offcut
}

// Whether the stock is this piece's, soldered along a line in the world.
pub spec fn Piece.is_soldered_in(self, stock: Stock, line: Line) -> Bool {
  stock.metal == @metal and solder.is_soldered(stock.sheet, @circuit.sheet, @on_sheet(line))
}

// What the piece would be made of once it had been soldered along a line in the world.
pub fn Piece.soldered(self, line: Line) -> Stock {
  claim @is_soldered_in(result, line)

  var stock = @stock()
  solder.close_along(edit stock.sheet, @on_sheet(line))
  stock
}

pub fn Piece.send_home(edit self) {
  @travel = 0.0
  @speed = 0.0
  @calm()
}

// Forgets the currents, until it's next stirred.
pub fn Piece.calm(edit self) {
  claim @flow.is_still()

  @flow = Flow.still(@circuit.sheet.columns)
  @force = zero
}

// The magnet's place on the sheet, and its velocity past the metal there. A magnet that's out of
// reach counts as still.
fn Piece.view_of(self, magnet: Motion) -> Motion {
  claim if magnet.velocity == zero and @speed == 0.0 { result.velocity == zero }

  // If either of them is moving, and it's within reach, all that counts is the slip between them.
  claim if (magnet.velocity != zero or @speed != 0.0)
      and @circuit.sheet.distance_to(result.place) <= field.reach {
    identical(
      result.velocity,
      turned(magnet.velocity, -@pose().angle) - @setup.mount.lever(result.place) * @speed,
    )
  }

  pose = @pose()
  place = pose.to_sheet(magnet.place)
  is_still = magnet.velocity == zero and @speed == 0.0
  if is_still or @circuit.sheet.distance_to(place) > field.reach { return Motion { place } }
  Motion {
    place,
    velocity: turned(magnet.velocity, -pose.angle) - @setup.mount.lever(place) * @speed,
  }
}

// Whether its currents are those that its circuit gives for the slip between it and the magnet.
pub spec fn Piece.is_stirred_by(self, magnet: Motion) -> Bool {
  seen = @view_of(magnet)
  identical(@flow, @circuit.flow(seen.place, seen.velocity, @metal.conductance()))
}

// Works out the currents that the magnet's motion makes, and how they push back.
pub fn Piece.stir(edit self, magnet: Motion) {
  claim identical(self, Piece { ..old self, flow: @flow, force: @force })
  claim @is_stirred_by(magnet)
  claim if magnet.velocity == zero and @speed == 0.0 { @flow.is_still() and @force == zero }

  seen = @view_of(magnet)
  @flow = @circuit.flow(seen.place, seen.velocity, @metal.conductance())
  @force = @force_on(seen)
}

fn Piece.force_on(self, seen: Motion) -> Vector {
  if seen.velocity == zero { return zero }
  drag = @circuit.drag(seen.place, @metal.conductance())
  turned(drag.force_against(seen.velocity / 1000.0), @pose().angle)
}

// Lets the currents slow the magnet for a moment, and push the piece as hard the other way. It
// returns the joules that they turned into heat.
pub fn Piece.brake(edit self, edit magnet: Motion, mass: F64, seconds: F64) -> F64 {
  // The magnet never clings: while both are at rest, neither is pushed and no heat is made.
  claim if (old magnet).velocity == zero and old @speed == 0.0 {
    identical(magnet, old magnet) and identical(self, old self) and result == 0.0
  }

  seen = @view_of(magnet)
  if seen.velocity == zero { return 0.0 }
  drag = @circuit.drag(seen.place, @metal.conductance())
  lever = @setup.mount.lever(seen.place)
  inertia = @weight.inertia

  // The push is worked out from the velocity that it leaves, so it can never overshoot, however
  // light the piece is.
  slip = solve(seen.velocity, after => {
    push = drag.force_against(after) * seconds
    after - push / mass - lever * (lever.dot(push) / inertia)
  })

  impulse = drag.force_against(slip) * seconds
  magnet.velocity += turned(impulse, @pose().angle) / mass
  @speed -= lever.dot(impulse) / inertia
  -impulse.dot(seen.velocity + slip) / 2e6
}

// Finds the vector that a linear function turns into `target`, by Cramer's rule.
fn solve(target: Vector, linear: fn(Vector) -> Vector) -> Vector {
  (first, second) = (linear(vector(1.0, 0.0)), linear(vector(0.0, 1.0)))
  vector(target.cross(second), first.cross(target)) / first.cross(second)
}

// Moves the piece on by its own weight and momentum.
pub fn Piece.coast(edit self, seconds: F64) {
  pull = @weight.leverage.dot(turned(gravity, -@pose().angle))
  @speed += pull / @weight.inertia * seconds
  @speed *= (-friction(@setup.mount) * seconds).exp()
  @travel += @speed * seconds
  if @setup.mount is :trolley(least, most) and not (least <= @travel <= most) {
    @travel = @travel.clamp(least, most)
    @speed *= -0.3
  }
}
