// Finds the loops that current can go round in a sheet.
//
// In solid metal, current can circle any corner. A seam that doesn't conduct ties its two corners
// together, since current then has to go round both or neither. So a slot, or the hole in a ring,
// is one loop, and whatever reaches the edge is part of the outside, which nothing can circle.
import ./sheet { Seam, Sheet }

// The loops are numbered from 0, in the order of their last corners. The outside is number `count`.
pub data Loops { at_corner: List<Size>, count: Size }

// Both ends of a seam that doesn't conduct are in the same loop.
pub spec fn are_tied(loops: [Size], sheet: Sheet) -> Bool {
  loops.size == sheet.corner_count() and every seam: Seam {
    if seam.cell < sheet.cell_count() and not sheet.conducts(seam) {
      loops[seam.start(sheet.columns)] == loops[seam.end()]
    }
  }
}

pub fn Loops.of(sheet: Sheet) -> Loops {
  claim are_tied(result.at_corner, sheet)

  last_corners = last_tied_corners(sheet)
  var numbers = List<Size>(), count: Size = 0
  for corner, last in last_corners {
    numbers.push(count)
    if last == corner { count += 1 }
  }

  Loops { at_corner: last_corners.map(last => numbers[last]), count: count - 1 }
}

// For each corner, the last of those that it's tied to.
fn last_tied_corners(sheet: Sheet) -> List<Size> {
  claim are_tied(result, sheet)

  var lasts: List<Size> = List.filled_by(sheet.corner_count(), corner => corner)
  seams = sheet.seams()
  for done, seam in seams {
    invariant every earlier in seams[..done] {
      sheet.conducts(earlier) or lasts[earlier.start(sheet.columns)] == lasts[earlier.end()]
    }

    if not sheet.conducts(seam) {
      (a, b) = (lasts[seam.start(sheet.columns)], lasts[seam.end()])
      if a != b { rename(edit lasts, min(a, b), max(a, b)) }
    }
  }

  lasts
}

fn rename(edit names: [Size], from: Size, to: Size) {
  claim every i in 0..names.size {
    names[i] == if (old names)[i] == from { to } else { (old names)[i] }
  }

  for edit name in names {
    if name == from { name = to }
  }
}
