// The metals and cuts that a launch goes past, in the form that's saved and shared. It holds no
// shapes, which are always sawn afresh from the experiment's blanks.
import bytes { Bytes }
import ./experiments { Experiment }
import ./physics/metal { Metal }
import ./physics/offcuts
import ./physics/piece { Stock }
import ./physics/sheet { Seam }
import ./pieces { strip_count }

// The cuts have a bit for each seam of the grid, in the order of `Sheet.seams`.
pub data Pattern { metal: Metal, cuts: List<u8> = [] }

// The wheel has the most seams, on a grid that's 58 cells square.
const most_bytes = 841

// `start` numbers the launch, and the first of the pieces that it passes.
pub data Design { experiment: Experiment, start: Size = 0, patterns: List<Pattern> }
  where patterns.size == experiments.pieces_passed(experiment)
    and (start == 0 or (experiment == :drop and start < strip_count))
    and patterns.sum(pattern => pattern.cuts.size) <= most_bytes

pub Design is Bytes

// `stocks` are those of the whole bench.
pub fn Design.of(experiment: Experiment, start: Size, stocks: [Stock]) -> Design {
  passed = stocks[start..start + experiments.pieces_passed(experiment)]
  patterns =
    passed.map(stock => Pattern { metal: stock.metal, cuts: packed(stock.sheet.cuts.keys()) })
  Design { experiment, start, patterns }
}

fn packed(seams: [Seam]) -> List<u8> {
  var cuts = List<u8>()
  for seam in seams {
    bit = 2 * seam.cell + Int(seam.side)
    while cuts.size <= bit / 8 { cuts.push(0) }
    cuts[bit / 8] |= u8(1) << (bit % 8)
  }

  cuts
}

fn Pattern.seams(self) -> List<Seam> {
  var seams = List<Seam>()
  for bit in 0..8 * @cuts.size {
    if ((@cuts[bit / 8] >> (bit % 8)) & 1) == 1 {
      seams.push(Seam { cell: bit / 2, side: if bit % 2 == 0 { :top } else { :left } })
    }
  }

  seams
}

pub fn Design.stocks(self) -> List<Stock> {
  claim result.size == @patterns.size
  claim every i, stock in result {
    blank = experiments.blanks(@experiment)[@start + i]
    stock.metal == @patterns[i].metal
      and offcuts.could_be_left(stock.sheet, blank.stock.sheet, blank.setup.grips)
  }

  blanks = experiments.blanks(@experiment)
  List.filled_by(@patterns.size, i => {
    blank = blanks[@start + i]
    Stock {
      metal: @patterns[i].metal,
      sheet: offcuts.sawn_from(blank.stock.sheet, blank.setup.grips, @patterns[i].seams()),
    }
  })
}

pub fn Pattern.cut_count(self) -> Int { @cuts.sum(byte => Int(byte.count_ones())) }

// Whether they leave the same pieces. A cut that fell away with an offcut doesn't count, since
// there'd have been nothing there to saw if the strokes had come in another order.
pub fn Design.is_like(self, other: Design) -> Bool {
  @without_fallen_cuts() == other.without_fallen_cuts()
}

fn Design.without_fallen_cuts(self) -> Design {
  patterns = @stocks().map(stock => {
    sheet = stock.sheet
    left = sheet.cuts.keys()
      .filter(seam => sheet.is_metal(seam.cell) or sheet.is_metal(seam.neighbor(sheet.columns)))
    Pattern { metal: stock.metal, cuts: packed(left) }
  })

  Design { ..self, patterns }
}
