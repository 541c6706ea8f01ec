// Finding the metal that cuts have set loose, and so the shapes that sawing can leave.
import ./plane { Vector, distance }
import ./sheet { Seam, Sheet }

// A clamp or a string holds the cells whose middles are this near it.
const grip_radius = 6.0

// Takes out whatever is no longer joined to a grip, and returns it.
pub fn drop_loose_metal(edit sheet: Sheet, grips: [Vector]) -> Sheet {
  spec is_held = held_cells(old sheet, grips)
  claim every cell in 0..(old sheet).cell_count() {
    sheet.is_metal(cell) == ((old sheet).is_metal(cell) and is_held[cell])
      and result.is_metal(cell) == ((old sheet).is_metal(cell) and not is_held[cell])
  }

  sheet.split_off(held_cells(sheet, grips))
}

// Whether sawing could leave this sheet of a blank.
pub spec fn could_be_left(sheet: Sheet, blank: Sheet, grips: [Vector]) -> Bool {
  sheet.columns == blank.columns
    and sheet.cell_count() == blank.cell_count()
    // No metal is added, and only the blank's metal is cut.
    and every cell in 0..blank.cell_count() { blank.is_metal(cell) or not sheet.is_metal(cell) }
    and every seam: Seam {
      if sheet.cuts.has(seam) { blank.conducts(seam) or blank.cuts.has(seam) }
    }
    // Metal goes only if it's cut free, and none stays that's loose.
    and holds_together(sheet.metal, sheet, blank, grips)
    and every stays: List<Bool> {
      if holds_together(stays, sheet, blank, grips) {
        every cell in 0..stays.size { stays[cell] or not sheet.is_metal(cell) }
      }
    }
}

// Whether these cells of a blank could stay while the rest fell, if it had the sheet's cuts.
spec fn holds_together(stays: [Bool], sheet: Sheet, blank: Sheet, grips: [Vector]) -> Bool {
  stays.size == blank.cell_count()
    and every cell in 0..stays.size { stays[cell] or not is_gripped(blank, cell, grips) }
    and every seam: Seam {
      if blank.conducts(seam) and not sheet.cuts.has(seam) {
        stays[seam.cell] == stays[seam.neighbor(blank.columns)]
      }
    }
}

// What's left of a blank once these seams have been sawn, whichever they are.
pub fn sawn_from(blank: Sheet, grips: [Vector], seams: [Seam]) -> Sheet {
  claim could_be_left(result, blank, grips)
  claim every seam in seams { not result.conducts(seam) }

  var sheet = blank
  for done, seam in seams {
    invariant every other: Seam {
      sheet.cuts.has(other)
        == (blank.cuts.has(other) or (blank.conducts(other) and seams[..done].has(other)))
    }

    sheet.cut(seam)
  }

  spec cut = sheet
  prove every stays: List<Bool> {
    holds_together(stays, cut, blank, grips) == could_stay(stays, cut, grips)
  }

  _ = drop_loose_metal(edit sheet, grips)
  sheet
}

fn is_gripped(sheet: Sheet, cell: Int, grips: [Vector]) -> Bool {
  sheet.is_metal(cell) and grips.any(grip => distance(grip, sheet.middle_of(cell)) <= grip_radius)
}

// Whether these cells could stay while the rest fell, with no grip letting go and no metal tearing.
spec fn could_stay(stays: [Bool], sheet: Sheet, grips: [Vector]) -> Bool {
  stays.size == sheet.cell_count()
    and every cell in 0..stays.size { stays[cell] or not is_gripped(sheet, cell, grips) }
    and every seam: Seam {
      if sheet.conducts(seam) { stays[seam.cell] == stays[seam.neighbor(sheet.columns)] }
    }
}

fn held_cells(sheet: Sheet, grips: [Vector]) -> List<Bool> {
  claim could_stay(result, sheet, grips)

  // No cell stays that could have fallen.
  claim every stays: List<Bool> {
    if could_stay(stays, sheet, grips) {
      every cell, is_held in result { stays[cell] or not is_held }
    }
  }

  var is_held = List.filled(sheet.cell_count(), false)
  var waiting = sheet.metal_cells().filter(cell => is_gripped(sheet, cell, grips))
  while waiting.pop() is some(cell) {
    invariant every cell in 0..is_held.size {
      if is_gripped(sheet, cell, grips) { is_held[cell] or waiting.has(cell) }
    }

    invariant every seam: Seam {
      if sheet.conducts(seam) {
        (a, b) = (seam.cell, seam.neighbor(sheet.columns))
        is_held[a] == is_held[b] or waiting.has(if is_held[a] { b } else { a })
      }
    }

    invariant every stays: List<Bool> {
      if could_stay(stays, sheet, grips) {
        every cell in 0..is_held.size { stays[cell] or not (is_held[cell] or waiting.has(cell)) }
      }
    }

    if is_held[cell] { continue }
    is_held[cell] = true
    for (seam, beyond) in sheet.sides_of(cell) {
      if sheet.conducts(seam) { waiting.push(beyond) }
    }
  }

  is_held
}
