// A plate of 4 by 4 cells, which has 6 columns with its border. Its middle corner is number 21.
fn small_plate() -> Sheet { Sheet.plate(16.0, 16.0) }

test "current can circle each inner corner of a whole plate" {
  loops = Loops.of(small_plate())
  expect loops.count == 9
  expect loops.at_corner[21] == 4 and loops.at_corner[0] == 9
}

test "a slot in the middle joins two loops into one" {
  var sheet = small_plate()
  sheet.cut(Seam { cell: 21, side: :top })
  loops = Loops.of(sheet)
  expect loops.count == 8 and loops.at_corner[21] == loops.at_corner[22]
  expect loops.at_corner[21] != loops.count
}

test "nothing can circle a slot that reaches the edge" {
  var sheet = small_plate()
  sheet.cut(Seam { cell: 21, side: :top })
  sheet.cut(Seam { cell: 22, side: :top })
  loops = Loops.of(sheet)
  expect loops.count == 7 and loops.at_corner[21] == loops.count
}

test "a ring one cell wide has just the loop round its hole, until it's slit" {
  var frame = Sheet.shaped(16.0, 16.0, place => place.max_abs_component() > 4.0)
  expect Loops.of(frame).count == 1
  frame.cut(Seam { cell: 9, side: :left })
  expect Loops.of(frame).count == 0
}
