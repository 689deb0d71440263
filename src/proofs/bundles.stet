part of bundles

// Counted in cells, all but the frame's width is just `lanes` times smaller.
proof fn sizes_scale(grid: Grid, direction: Direction) {
  require grid.suits(direction)
  claim grid.frame.width == (grid.cells().width - 1) * grid.lanes + grid.long_lanes()
  claim family_size(grid.frame, direction)
    == (grid.per_family(direction) - 1) * grid.lanes + grid.long_lanes()
}

// The bundles of a family are `lanes` lines apart, and the next family starts where they end.
pub proof fn bundles_follow(grid: Grid, direction: Direction, bundle: Int, count: Int) {
  require grid.suits(direction), 0 <= bundle, 1 <= count
  require bundle % grid.per_family(direction) + count <= grid.per_family(direction)

  spec last = bundle + count - 1
  claim grid.lines_before(direction, last)
    == grid.lines_before(direction, bundle) + (count - 1) * grid.lanes
  claim grid.lines_before(direction, bundle + count)
    == grid.lines_before(direction, last) + grid.bundle_size(direction, last)
  claim last % grid.per_family(direction) == bundle % grid.per_family(direction) + count - 1

  size = grid.per_family(direction)
  (family, place) = (bundle / size, bundle % size)
  sizes_scale(grid, direction)
  division_is_unique(last, size, family, place + count - 1)
  if place + count < size {
    division_is_unique(bundle + count, size, family, place + count)
  } else {
    division_is_unique(bundle + count, size, family + 1, 0)
  }
}

pub proof fn bundles_are_in_order(grid: Grid, direction: Direction, start: Int, end: Int) {
  require grid.suits(direction), 0 <= start <= end
  decreases end - start
  claim 0
    <= grid.lines_before(direction, end) - grid.lines_before(direction, start)
    <= (end - start) * grid.lanes

  if start < end {
    bundles_are_in_order(grid, direction, start, end - 1)
    bundles_follow(grid, direction, end - 1, 1)
  }
}

pub proof fn bundles_hold_every_line(grid: Grid, direction: Direction) {
  require grid.suits(direction)
  claim grid.lines_before(direction, 0) == 0
  claim grid.lines_before(direction, grid.bundle_count(direction))
    == line_count(grid.frame, direction)

  index_splits(min(direction.q, grid.frame.height), 0, grid.per_family(direction))
}

// In each row, a bundle's line has the pixel that's in its own lane of the bundle's cell.
pub proof fn lines_keep_their_lane(
  grid: Grid,
  direction: Direction,
  bundle: Int,
  lane: Int,
  y: Int,
) {
  require grid.suits(direction), 0 <= bundle, 0 <= y < grid.frame.height
  require 0 <= lane < grid.bundle_size(direction, bundle)

  spec x = grid.lines_before(direction, bundle) + lane - line_start(grid.frame, direction, y)
  spec column = bundle - line_start(grid.cells(), grid.slope(direction), y)
  claim grid.frame.has(x, y) == grid.has(column, y, lane)
  claim if grid.frame.has(x, y) { x == column * grid.lanes + lane }

  (frame, cells, slope) = (grid.frame, grid.cells(), grid.slope(direction))
  size = grid.per_family(direction)
  (family, place) = (bundle / size, bundle % size)
  line = place * grid.lanes + lane
  sizes_scale(grid, direction)

  geometry.meets_by_shift(frame, direction, family, line, line + 1, y)
  geometry.meets_by_shift(cells, slope, family, place, place + 1, y)
  if y % direction.q == family {
    prove shift(frame, direction, y) == shift(cells, slope, y) * grid.lanes
    prove column == place - shift(cells, slope, y)
    lanes_make_pixels(grid, column, y, lane)
  }
}

pub proof fn pixel_is_on_its_bundle(
  grid: Grid,
  direction: Direction,
  column: Int,
  y: Int,
  lane: Int,
) {
  require grid.suits(direction), 0 <= lane < grid.lanes, grid.has(column, y, lane)

  spec bundle = line_start(grid.cells(), grid.slope(direction), y) + column
  spec line = grid.lines_before(direction, bundle) + lane
  claim 0 <= bundle and lane < grid.bundle_size(direction, bundle)
  claim line == line_start(grid.frame, direction, y) + column * grid.lanes + lane
  claim 0 <= line < line_count(grid.frame, direction)

  (cells, slope) = (grid.cells(), grid.slope(direction))
  index_splits(y % direction.q, shift(cells, slope, y) + column, grid.per_family(direction))
  lines_keep_their_lane(grid, direction, bundle, lane, y)
  prove first_line(grid.frame, direction, y) == line_start(grid.frame, direction, y)
}

pub proof fn lanes_make_pixels(grid: Grid, column: Int, y: Int, lane: Int) {
  require 0 <= lane < grid.lanes
  claim grid.has(column, y, lane) == grid.frame.has(column * grid.lanes + lane, y)
}

pub proof fn bundle_has_a_family(grid: Grid, direction: Direction, bundle: Int) {
  require grid.suits(direction), 0 <= bundle < grid.bundle_count(direction)
  claim bundle / grid.per_family(direction) < min(direction.q, grid.frame.height)

  quotient_bound(bundle, grid.per_family(direction), min(direction.q, grid.frame.height))
}
