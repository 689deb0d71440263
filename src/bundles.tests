import ./geometry { first_line }

test "a pixel's line is in its own lane of its cell's bundle" {
  frame = Frame { width: each(1, 5, 6, 7), height: each(1, 4, 5) }
  direction = Direction.of(each(-9, -3, 0, 3, 6), each(1, 2, 7)) else return
  expect Grid(frame, [direction, Direction { p: 3, q: 1 }]).lanes
    == if frame.width == 1 { 1 } else { 3 }
  grid = Grid { frame, lanes: 3 }
  expect grid.bundle_start(direction, grid.bundle_count(direction)) == line_count(frame, direction)
  for y in 0..frame.height {
    for x in 0..frame.width {
      bundle = first_line(grid.cells(), grid.slope(direction), y) + x / 3
      line = first_line(frame, direction, y) + x
      expect line == grid.bundle_start(direction, bundle) + x % 3
      expect line < grid.bundle_start(direction, bundle + 1)
    }
  }
}
