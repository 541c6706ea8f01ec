// What Undo and Mend go back to.
import extra/undo
import ./physics/piece { Piece, Stock }
import ./physics/sheet { Sheet }

const most_undos = 200

pub type Changes {
  // Each piece's sheet before any sawing.
  pub readonly blanks: List<Sheet>,
  history: undo.History<List<Stock>>,
}

pub fn Changes.new(first: [Stock]) -> Changes {
  Changes {
    blanks: first.map(stock => stock.sheet),
    history: undo.History.new(max_steps: most_undos),
  }
}

pub fn Changes.record(edit self, take before: List<Stock>) { @history.record(before) }
pub fn Changes.can_undo(self) -> Bool { @history.can_undo() }

// It returns false if there's nothing to undo.
pub fn Changes.undo(edit self, edit stocks: List<Stock>) -> Bool { @history.undo(edit stocks) }

// Makes every piece whole again, and leaves it the metal that it is.
pub fn Changes.mended(self, take stocks: List<Stock>) -> List<Stock> {
  for i, edit stock in stocks { stock.sheet = @blanks[i] }

  stocks
}

pub fn Changes.have_dropped_nothing(self, pieces: [Piece]) -> Bool {
  every i, piece in pieces { piece.circuit.sheet.metal == @blanks[i].metal }
}
