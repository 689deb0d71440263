// Brings a picture back from its shadows, by following a plan.
//
// Each pixel is read off from one sum, so first those sums are put where their pixels will go. A
// pixel is one byte, so the lowest byte of a sum is all that's needed. Then the plan's steps are
// taken in order. A known pixel is subtracted from a sum when that sum's turn comes, which is as
// it's read off or as it's checked, so no shadow has to be held in memory.
import ./bundles { Grid }
import ./geometry { Direction, first_line }
import ./plan { Known, Plan }
import ./view { Strip, View, copy_cell, load, strip_lanes }

// A cell that's read off from some shadow.
pub data Spot { x: u16, y: u16 }

// The first line of the cell's bundle.
pub fn Spot.line(self, grid: Grid, direction: Direction) -> Size {
  first_line(grid.frame, direction, @y) + @x * grid.lanes
}

// The cells that are read off from each of the plan's shadows, in the order of their bundles.
pub fn spots(plan: Plan) -> List<List<Spot>> {
  var found = List<List<Spot>>.filled(plan.directions.size, [])
  for step in plan.steps { found[step.shadow].push(Spot { x: step.x, y: step.y }) }
  found.parallel_each((shadow, edit list) => {
    // The key is worked out once for each spot, since it takes several divisions.
    var keyed = list.map(spot => (spot.line(plan.grid, plan.directions[shadow]), spot))
    keyed.sort_by_int(pair => pair.0)
    list = keyed.map(pair => pair.1)
  })

  found
}

// Adds to `lowest` the lowest byte of each sum in the spots' bundles, with one for every lane.
// `sums` has four little-endian bytes for each, and goes from the start of the first spot's bundle
// to the end of the last one's.
pub simd fn add_lowest_bytes(
  grid: Grid,
  direction: Direction,
  wanted: [Spot],
  sums: [u8],
  edit lowest: List<u8>,
) {
  first = wanted[0].line(grid, direction)
  var at = lowest.size
  lowest.grow_by(wanted.size * grid.lanes, 0)
  for spot in wanted {
    start = spot.line(grid, direction) - first
    size = min(grid.lanes, sums.size / 4 - start)
    copy_lowest(sums[4 * start..4 * (start + size)], edit lowest[at..at + size])
    at += grid.lanes
  }
}

inline fn copy_lowest(sums: [u8], edit lowest: [u8]) {
  require sums.size == 4 * lowest.size

  for line in 0..lowest.size { lowest[line] = u8.wrap(sums.load_le32(4 * line)) }
}

// Some spots, and what `add_lowest_bytes` found for them.
pub data Fetched { spots: List<Spot>, lowest: List<u8> }

// Puts each spot's bytes in its cell.
pub fn place(found: [Fetched], edit view: View) {
  claim view.grid == old view.grid and view.known == old view.known

  grid = view.grid
  view.fill_strips((strip, known, edit pixels) => {
    for fetched in found { place_in_strip(fetched, grid, known, strip, edit pixels) }
  })
}

simd fn place_in_strip(
  fetched: Fetched,
  grid: Grid,
  known: [Known],
  strip: Strip,
  edit pixels: [u8],
) {
  (columns, lanes) = (grid.cells().width, strip.lanes)
  for index, spot in fetched.spots {
    cell = Int(spot.y) * columns + spot.x
    if known[cell] is :short_lanes and not strip.has_short_lanes() { continue }
    from = index * grid.lanes + strip.first_lane
    if fetched.spots.get(index + 8) is some(later) {
      pixels.prefetch((Int(later.y) * columns + later.x) * lanes)
      fetched.lowest.prefetch(from + 8 * grid.lanes)
    }

    copy_cell(fetched.lowest[from..from + lanes], edit pixels[cell * lanes..(cell + 1) * lanes])
  }
}

// Takes the plan's steps, once all of its spots have been placed in the view.
pub fn peel(plan: Plan, edit view: View) {
  claim view.grid == old view.grid and view.known == old view.known

  slopes = plan.directions.map(direction => plan.grid.slope(direction))
  view.fill_strips((strip, _, edit pixels) => {
    match strip.lanes {
      1 => peel_strip<1>(plan, slopes, strip, edit pixels)
      2..=8 => peel_strip<8>(plan, slopes, strip, edit pixels)
      else => peel_strip<strip_lanes>(plan, slopes, strip, edit pixels)
    }
  })
}

// Works on `n` lanes at once, of which only the strip's own are kept.
simd fn peel_strip<n>(plan: Plan, slopes: [Direction], strip: Strip, edit pixels: [u8]) {
  cells = plan.grid.cells()
  (lanes, long_lanes) = (strip.lanes, strip.long_lanes)
  step_count = if strip.has_short_lanes() { plan.steps.size } else { plan.shared_steps }
  for index, step in plan.steps[..step_count] {
    if plan.steps.get(index + 12) is some(later) {
      pixels.prefetch((Int(later.y) * cells.width + later.x) * lanes)
    }

    (x, y) = (Int(step.x), Int(step.y))
    Direction { p, q } = slopes[step.shadow]
    at = (y * cells.width + x) * lanes
    var rest = load<n>(pixels, at)

    // Subtract the line's other cells, below this one and then above it.
    for sign in [1, -1] {
      var other_x = x + sign * p, other_y = y + sign * q
      while 0 <= other_x < cells.width and 0 <= other_y < cells.height {
        other = load<n>(pixels, (other_y * cells.width + other_x) * lanes)
        for k in 0..n { rest[k] = rest[k] -% other[k] }
        (other_x, other_y) = (other_x + sign * p, other_y + sign * q)
      }
    }

    // A lane in which this cell has no pixel, or stays unknown, is left at 0.
    from = u8(if index < plan.shared_steps { 0 } else { long_lanes })
    to = u8(if x == cells.width - 1 { long_lanes } else { lanes })
    for k in 0..n {
      rest[k] = if from <= u8(k) and u8(k) < to { rest[k] } else { 0 }
    }

    if lanes == n {
      pixels[at..at + n].copy_from(rest)
    } else {
      pixels[at..at + lanes].copy_from(rest[..lanes])
    }
  }
}
