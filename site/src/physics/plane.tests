import ./shapes { line }

test "a line that's nearly upright or level is straightened, and a slanting one isn't" {
  expect line(0.0, 0.0, 9.0, 100.0).straightened() == line(0.0, 0.0, 0.0, 100.0)
  expect line(0.0, 0.0, -100.0, 9.0).straightened() == line(0.0, 0.0, -100.0, 0.0)
  expect line(0.0, 0.0, 30.0, 100.0).straightened() == line(0.0, 0.0, 30.0, 100.0)
}
