// Lets one step of peeling do the work of many.
//
// Say that every direction's p is a multiple of `lanes`, as it is when they all have the same |p|.
// Then a line only joins pixels whose `x % lanes` is the same, and the picture falls apart into
// that many narrow ones, which all peel in the same order. So we cut each row into *cells* of
// `lanes` pixels. A line through the cells stands for a *bundle* of that many neighboring lines,
// whose sums are next to each other in the shadow. If the directions have no common factor, a cell
// is a pixel.
import ./geometry {
  Crossing, Direction, Frame, Side, crossing, family_size, first_line, line_count,
}

pub data Grid { frame: Frame, lanes: Side }

pub fn Grid.new(frame: Frame, directions: [Direction]) -> Grid {
  var factor = 0
  for direction in directions { factor = factor.gcd(direction.p) }
  Grid { frame, lanes: if factor == 0 { frame.width } else { factor } }
}

// The frame, measured in cells.
pub fn Grid.cells(self) -> Frame {
  Frame { width: @frame.width.ceil_div(@lanes), height: @frame.height }
}

// A row's last cell may be short, and has just this many pixels. So these first lanes are *long*,
// and the rest are *short*, by one pixel in each row.
pub fn Grid.long_lanes(self) -> Side { (@frame.width - 1) % @lanes + 1 }

// The direction, measured in cells.
pub fn Grid.slope(self, direction: Direction) -> Direction {
  require direction.p % @lanes == 0

  Direction { p: direction.p / @lanes, q: direction.q }
}

// A shadow's bundles are numbered as the lines of its `slope` through the `cells` are.
pub fn Grid.bundle_count(self, direction: Direction) -> Size {
  line_count(@cells(), @slope(direction))
}

// The number of a bundle's first line, which is also where the bundle before it ends. The last
// bundle of each family only crosses rows' last cells, and only has the long lanes.
pub fn Grid.bundle_start(self, direction: Direction, bundle: Size) -> Size {
  per_family = family_size(@cells(), @slope(direction))
  bundle / per_family * family_size(@frame, direction) + bundle % per_family * @lanes
}

// The cells on a bundle's line: `count` of them, `stride` apart, as they're numbered row by row.
pub data Track { first: Int, stride: Int, count: Size }

pub inline fn track(cells: Frame, slope: Direction, bundle: Size) -> Track {
  per_family = family_size(cells, slope)
  (family, line) = (bundle / per_family, bundle % per_family)
  Crossing { top, count } = crossing(cells, slope, family, line, line + 1)
  first = if count == 0 { 0 } else { top * cells.width + bundle - first_line(cells, slope, top) }
  Track { first, stride: slope.q * cells.width + slope.p, count }
}
