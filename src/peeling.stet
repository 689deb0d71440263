// Brings a picture back from its shadows, by following a plan.
//
// Each pixel is read off from one sum, so first those sums are put where their pixels will go. A
// pixel is one byte, so the lowest byte of a sum is all that's needed. Then the plan's steps are
// taken in order. A known pixel is subtracted from a sum when that sum's turn comes, which is as
// it's read off or as it's checked, so no shadow has to be held in memory.
import ./bundles { Grid }
import ./geometry { Direction, crossing, family_size, first_line }
import ./mojette { most_short_terms }
import ./plan { Plan }
import ./view { Strip, View, strip_lanes }

// Sums are passed as a file has them, in four little-endian bytes each. They're followed by this
// many bytes of anything, so that a whole strip's worth can be loaded at any line.
pub const sums_padding = 4 * strip_lanes

// A cell that's read off from some shadow.
pub data Spot { x: u16, y: u16 }

// The first line of the cell's bundle.
pub fn Spot.line(self, grid: Grid, direction: Direction) -> Size {
  first_line(grid.frame, direction, @y) + @x * grid.lanes
}

// The cells that are read off from each of the plan's shadows, in the order of their bundles.
pub fn spots(plan: Plan) -> List<List<Spot>> {
  var found = List<List<Spot>>.filled(plan.directions.size, [])
  for step in plan.steps { found[step.shadow].push(Spot { x: step.x, y: step.y }) }
  found.parallel_each((shadow, edit list) => {
    list.sort_by_int(spot => spot.line(plan.grid, plan.directions[shadow]))
  })

  found
}

// Adds to `lowest` the lowest byte of each sum in the spots' bundles, with one for every lane.
// `sums` goes from the start of the first spot's bundle to the end of the last one's.
pub simd fn pick(
  grid: Grid,
  direction: Direction,
  picked: [Spot],
  sums: [u8],
  edit lowest: List<u8>,
) {
  first = picked[0].line(grid, direction)
  var at = lowest.size
  lowest.grow_by(picked.size * grid.lanes, 0)
  for spot in picked {
    start = spot.line(grid, direction) - first
    size = min(grid.lanes, sums.size / 4 - start)
    copy_lowest(sums[4 * start..4 * (start + size)], edit lowest[at..at + size])
    at += grid.lanes
  }
}

inline fn copy_lowest(sums: [u8], edit lowest: [u8]) {
  require sums.size == 4 * lowest.size

  for line in 0..lowest.size { lowest[line] = u8.wrap(sums.load_le32(4 * line)) }
}

// Puts what `pick` found in its cells.
pub simd fn place(plan: Plan, picked: [Spot], lowest: [u8], edit strips: [Strip]) {
  columns = plan.grid.cells().width
  cells = picked.map(spot => Int(spot.y) * columns + spot.x)
  for edit strip in strips {
    lanes = strip.lanes
    for index, cell in cells {
      if plan.known[cell] is :short_lanes and not strip.has_short_lanes() { continue }
      if cells.get(index + 8) is some(later) { strip.pixels.prefetch(later * lanes) }
      from = index * plan.grid.lanes + strip.first_lane
      store(edit strip.pixels[cell * lanes..(cell + 1) * lanes], lowest[from..from + lanes])
    }
  }
}

// Most strips are full, and a copy whose size is a constant needs no call.
inline fn store(edit cell: [u8], values: [u8]) {
  if cell.size == strip_lanes {
    cell[..strip_lanes].copy_from(values[..strip_lanes])
  } else {
    cell.copy_from(values[..cell.size])
  }
}

// Takes the plan's steps, once all of its spots have been placed in `strips`.
pub fn peel(take plan: Plan, take strips: List<Strip>) -> View {
  slopes = plan.directions.map(direction => plan.grid.slope(direction))
  var peeled = strips
  peeled.parallel_each((_, edit strip) => peel_strip(plan, slopes, edit strip))
  View { grid: plan.grid, known: plan.known, strips: peeled }
}

simd fn peel_strip(plan: Plan, slopes: [Direction], edit strip: Strip) {
  cells = plan.grid.cells()
  (lanes, long_lanes) = (strip.lanes, strip.long_lanes)
  step_count = if strip.has_short_lanes() { plan.steps.size } else { plan.shared_steps }
  edit pixels = strip.pixels[..]
  for index, step in plan.steps[..step_count] {
    (x, y) = (Int(step.x), Int(step.y))
    Direction { p, q } = slopes[step.shadow]
    at = (y * cells.width + x) * lanes
    var rest = load(pixels, at)

    // Subtract the line's other cells, below this one and then above it.
    for sign in [1, -1] {
      var other_x = x + sign * p, other_y = y + sign * q
      while 0 <= other_x < cells.width and 0 <= other_y < cells.height {
        other = load(pixels, (other_y * cells.width + other_x) * lanes)
        for k in 0..strip_lanes { rest[k] = rest[k] -% other[k] }
        (other_x, other_y) = (other_x + sign * p, other_y + sign * q)
      }
    }

    // A lane in which this cell has no pixel, or stays unknown, is left at 0.
    from = u8(if index < plan.shared_steps { 0 } else { long_lanes })
    to = u8(if x == cells.width - 1 { long_lanes } else { lanes })
    for k in 0..strip_lanes {
      rest[k] = if from <= u8(k) and u8(k) < to { rest[k] } else { 0 }
    }

    store(edit pixels[at..at + lanes], rest)
  }
}

inline fn load(pixels: [u8], at: Int) -> [u8; strip_lanes] {
  cell = pixels[at..at + strip_lanes]
  var loaded = [u8(0); strip_lanes]
  for k in 0..strip_lanes { loaded[k] = cell[k] }
  loaded
}

// Checks the view against the whole of each sum in the bundles from `start` up to `end`, since
// `peel` takes the shadows on trust. Once the known pixels are subtracted, what's left has to be
// something that the unknown ones could add up to. For a complete view, that's 0.
pub simd fn could_cast(
  view: View,
  direction: Direction,
  start: Size,
  end: Size,
  sums: [u8],
) -> Bool {
  grid = view.grid
  (cells, slope) = (grid.cells(), grid.slope(direction))
  per_family = family_size(cells, slope)
  var at = 0

  // A line's cells that those lanes know.
  var long_known = List<Size>(), short_known = List<Size>()
  for bundle in start..end {
    (family, line) = (bundle / per_family, bundle % per_family)
    rows = crossing(cells, slope, family, line, line + 1)
    long_known.clear()
    short_known.clear()
    if rows.count > 0 {
      var cell = rows.top * cells.width + bundle - first_line(cells, slope, rows.top)
      for _ in 0..rows.count {
        if view.known[cell] is :everything { long_known.push(cell) }
        if view.known[cell] is not :nothing { short_known.push(cell) }
        cell += slope.q * cells.width + slope.p
      }
    }

    long_most = u32(255 * (rows.count - long_known.size))
    short_most = u32(255 * (rows.count - short_known.size))
    lanes = if line == per_family - 1 { grid.long_lanes() } else { grid.lanes }
    for strip in view.strips {
      if strip.first_lane >= lanes { break }
      from = at + 4 * strip.first_lane
      known = if strip.has_short_lanes() { short_known[..] } else { long_known[..] }
      rest = subtract_cells(sums[from..from + sums_padding], strip, known)
      (long_lanes, real_lanes) =
        (u32(strip.long_lanes), u32(min(lanes - strip.first_lane, strip_lanes)))
      var too_large: u32 = 0
      for k in 0..strip_lanes {
        most = if u32(k) < long_lanes { long_most } else { short_most }
        too_large |= if u32(k) < real_lanes and rest[k] > most { 1 } else { 0 }
      }

      if too_large != 0 { return false }
    }

    at += 4 * lanes
  }

  true
}

// A line's pixels add up to less than 2^24. So if its sum is too small for them, what's left wraps
// around to far more than any pixels could make up.
inline fn subtract_cells(sums: [u8], strip: Strip, cells: [Size]) -> [u32; strip_lanes] {
  require sums.size == 4 * strip_lanes

  var rest = [u32(0); strip_lanes]
  for k in 0..strip_lanes { rest[k] = sums.load_le32(4 * k) }
  for batch in 0..cells.size by most_short_terms {
    var total = [u16(0); strip_lanes]
    for cell in cells[batch..min(batch + most_short_terms, cells.size)] {
      pixels = load(strip.pixels, cell * strip.lanes)
      for k in 0..strip_lanes { total[k] = total[k] +% u16(pixels[k]) }
    }

    for k in 0..strip_lanes { rest[k] = rest[k] -% u32(total[k]) }
  }

  rest
}
