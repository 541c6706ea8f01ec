// The figures that are written on the water, under the pieces.
import ./lab
import ./physics/metal { Metal }
import ./physics/piece { Piece }
import ./picture/scenery

pub view Captions() {
  <ul class="captions">
    for i, piece in lab.station.bench.pieces key i {
      <li style.left="{piece.setup.home.x / scenery.size.x * 100.0}%">
        "{name_of(piece.metal)} " <b>{figure_for(i, piece)}</b>
      </li>
    }
  </ul>
}

// On a small phone, steel's full name is as wide as a strip and the gap beside it.
fn name_of(metal: Metal) -> Str {
  if metal == :steel { "Steel" } else { metal.label }
}

fn figure_for(lane: Size, piece: Piece) -> Text {
  match lab.station.experiment {
    :swing | :slide => ""
    :drop => lab.station.times[lane].map(it => "{it.fall.seconds.to_fixed(2)} s") else "–"
    :rings => "{piece.degrees().to_fixed(0)}°"
    :wheel => "{piece.rpm().to_fixed(0)} rpm"
  }
}
