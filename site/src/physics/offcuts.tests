import ./plane { vector }
import ./saw { cut_along }
import ./shapes { line, plate }

const top_left = vector(-20.0, -20.0)

test "a slot leaves the plate whole, and a cut right across drops the far part" {
  var sheet = plate()
  cut_along(edit sheet, line(8.0, -30.0, 8.0, 16.0))
  expect drop_loose_metal(edit sheet, [top_left]).metal_cells().is_empty()
  cut_along(edit sheet, line(8.0, 16.0, 8.0, 30.0))
  expect drop_loose_metal(edit sheet, [top_left]).metal_cells().size == 30
  expect sheet.metal_cells().size == 70
}

test "each grip holds its own part" {
  var sheet = plate()
  cut_along(edit sheet, line(0.0, -30.0, 0.0, 30.0))
  expect drop_loose_metal(edit sheet, [top_left, -top_left]).metal_cells().is_empty()
}

test "a part that's sawn out of the middle falls once its last side is cut" {
  var sheet = plate()
  for side in [line(-8.0, -8.0, 0.0, -8.0), line(0.0, -8.0, 0.0, 0.0), line(0.0, 0.0, -8.0, 0.0)] {
    cut_along(edit sheet, side)
  }

  expect drop_loose_metal(edit sheet, [top_left]).metal_cells().is_empty()
  cut_along(edit sheet, line(-8.0, 0.0, -8.0, -8.0))
  expect drop_loose_metal(edit sheet, [top_left]).metal_cells() == [52, 53, 64, 65]
}

test "a grip holds the metal that's within 6 mm of it, and no other" {
  var near = plate(), far = plate()
  expect drop_loose_metal(edit near, [vector(-23.9, 2.0)]).metal_cells().is_empty()
  expect drop_loose_metal(edit far, [vector(-24.1, 2.0)]).metal_cells().size == 100
}
