// Lets one step of peeling do the work of many.
//
// Say that every direction's p is a multiple of `lanes`, as it is when they all have the same |p|.
// Then a line only joins pixels whose `x % lanes` is the same, and the picture falls apart into
// that many narrow ones, which all peel in the same order. So we cut each row into *cells* of
// `lanes` pixels. A line through the cells stands for a *bundle* of that many neighboring lines,
// whose sums are next to each other in the shadow. If the directions have no common factor, or one
// that would leave a cell mostly empty, a cell is a pixel.
part proofs/bundles

import ./geometry {
  Crossing, Direction, Frame, Side, crossing, family_size, first_line, line_count, line_start,
  shift,
}

pub data Grid { frame: Frame, lanes: Side }

pub fn Grid.new(frame: Frame, directions: [Direction]) -> Grid {
  claim never panics
  claim result.frame == frame and every direction in directions { result.suits(direction) }

  // Whatever directions the files name, a row of cells takes less than twice the room of its
  // pixels.
  claim result.cells().width * result.lanes < 2 * frame.width

  var factor = 0
  for done, direction in directions {
    invariant 0 <= factor <= geometry.max_side
    invariant every earlier in directions[..done] {
      if factor == 0 { earlier.p == 0 } else { earlier.p % factor == 0 }
    }

    factor = factor.gcd(direction.p)
  }

  if factor == 0 { return Grid { frame, lanes: frame.width } }
  Grid { frame, lanes: if factor < 2 * frame.width { factor } else { 1 } }
}

pub spec fn Grid.suits(self, direction: Direction) -> Bool { direction.p % @lanes == 0 }

// The frame, measured in cells.
pub fn Grid.cells(self) -> Frame {
  Frame { width: @frame.width.ceil_div(@lanes), height: @frame.height }
}

// A row's last cell may be short, and has just this many pixels. So these first lanes are *long*,
// and the rest are *short*, by one pixel in each row.
pub fn Grid.long_lanes(self) -> Side { (@frame.width - 1) % @lanes + 1 }

// Cells are numbered row by row.
pub spec fn Grid.cell(self, column: Int, y: Int) -> Int { y * @cells().width + column }

// Whether the cell in this column and row has a pixel in this lane.
pub spec fn Grid.has(self, column: Int, y: Int, lane: Int) -> Bool {
  @cells().has(column, y) and (lane < @long_lanes() or column < @cells().width - 1)
}

// The direction, measured in cells.
pub fn Grid.slope(self, direction: Direction) -> Direction {
  require direction.p % @lanes == 0
  claim never panics
  claim result.p * @lanes == direction.p and result.q == direction.q

  Direction { p: direction.p / @lanes, q: direction.q }
}

// A shadow's bundles are numbered as the lines of its `slope` through the `cells` are.
pub fn Grid.bundle_count(self, direction: Direction) -> Size {
  require direction.p % @lanes == 0
  claim never panics

  line_count(@cells(), @slope(direction))
}

pub spec fn Grid.per_family(self, direction: Direction) -> Int {
  require @suits(direction)

  family_size(@cells(), @slope(direction))
}

// How many lines a bundle has.
pub spec fn Grid.bundle_size(self, direction: Direction, bundle: Int) -> Int {
  require @suits(direction)

  if bundle % @per_family(direction) == @per_family(direction) - 1 { @long_lanes() } else { @lanes }
}

// `bundle_start`, for claims.
pub spec fn Grid.lines_before(self, direction: Direction, bundle: Int) -> Int {
  opaque

  require @suits(direction)

  size = @per_family(direction)
  bundle / size * family_size(@frame, direction) + bundle % size * @lanes
}

// The number of a bundle's first line, which is also where the bundle before it ends. The last
// bundle of each family only crosses rows' last cells, and only has the long lanes.
pub fn Grid.bundle_start(self, direction: Direction, bundle: Size) -> Size {
  require direction.p % @lanes == 0, bundle <= @bundle_count(direction)
  claim never panics
  claim result == @lines_before(direction, bundle) and result <= line_count(@frame, direction)

  proof {
    bundles_hold_every_line(self, direction)
    bundles_are_in_order(self, direction, bundle, @bundle_count(direction))
  }

  per_family = family_size(@cells(), @slope(direction))
  prove 0 <= bundle / per_family * family_size(@frame, direction)
  prove 0 <= bundle % per_family * @lanes
  prove line_count(@frame, direction) <= 1 << 50
  bundle / per_family * family_size(@frame, direction) + bundle % per_family * @lanes
}

// The cells on a bundle's line: one in each of the `rows`, and `stride` apart.
pub data Track { first: Int, stride: Int, rows: Crossing }

pub inline fn track(grid: Grid, direction: Direction, bundle: Size) -> Track {
  proved require grid.suits(direction), bundle < grid.bundle_count(direction)
  claim never panics
  claim result.rows.covers(grid.cells(), grid.slope(direction), bundle, bundle + 1)
  claim result.rows.count <= grid.frame.height and result.stride.abs() < 1 << 34
  claim every step in 0..result.rows.count {
    y = result.rows.row(grid.cells(), grid.slope(direction), step)
    column = bundle - line_start(grid.cells(), grid.slope(direction), y)
    grid.cells().has(column, y) and result.first + step * result.stride == grid.cell(column, y)
  }

  (cells, slope) = (grid.cells(), grid.slope(direction))
  per_family = family_size(cells, slope)
  (family, line) = (bundle / per_family, bundle % per_family)
  proof bundle_has_a_family(grid, direction, bundle)
  rows = crossing(cells, slope, family, line, line + 1)
  stride = slope.q * cells.width + slope.p
  if rows.count == 0 { return Track { first: 0, stride, rows } }

  proof geometry.between_rows(cells, slope, bundle, bundle + 1, rows, 0)
  first = rows.top * cells.width + bundle - first_line(cells, slope, rows.top)
  prove every step in 0..rows.count {
    y = rows.row(cells, slope, step)
    column = bundle - line_start(cells, slope, y)
    cells.has(column, y) and first + step * stride == grid.cell(column, y)
  } by {
    geometry.steps_stay_on_a_line(cells, slope, rows.top, step)
  }

  Track { first, stride, rows }
}
