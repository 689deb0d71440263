// Brings a picture back from its shadows, by following a plan.
//
// Each pixel is read off from one sum, so first those sums are put where their pixels will go. A
// pixel is one byte, so the lowest byte of a sum is all that's needed. Then the plan's steps are
// taken in order. A known pixel is subtracted from a sum when that sum's turn comes, which is as
// it's read off or as it's checked, so no shadow has to be held in memory.
import parallel
import ./bundles { Grid, track }
import ./geometry { Direction, crossing, family_size, first_line }
import ./mojette { most_short_terms }
import ./plan { Known, Plan }
import ./view { Strip, View, copy_cell, strip_lanes }

// Sums are passed as a file has them, in four little-endian bytes each. They're followed by this
// many bytes of anything, so that a whole strip's worth can be loaded at any line.
pub const sums_padding = 4 * strip_lanes

// A cell that's read off from some shadow.
pub data Spot { x: u16, y: u16 }

// The first line of the cell's bundle.
pub fn Spot.line(self, grid: Grid, direction: Direction) -> Size {
  first_line(grid.frame, direction, @y) + @x * grid.lanes
}

// The cells that are read off from each of the plan's shadows, in the order of their bundles.
pub fn spots(plan: Plan) -> List<List<Spot>> {
  var found = List<List<Spot>>.filled(plan.directions.size, [])
  for step in plan.steps { found[step.shadow].push(Spot { x: step.x, y: step.y }) }
  found.parallel_each((shadow, edit list) => {
    // The key is worked out once for each spot, since it takes several divisions.
    var keyed = list.map(spot => (spot.line(plan.grid, plan.directions[shadow]), spot))
    keyed.sort_by_int(pair => pair.0)
    list = keyed.map(pair => pair.1)
  })

  found
}

// Adds to `lowest` the lowest byte of each sum in the spots' bundles, with one for every lane.
// `sums` goes from the start of the first spot's bundle to the end of the last one's.
pub simd fn pick(
  grid: Grid,
  direction: Direction,
  picked: [Spot],
  sums: [u8],
  edit lowest: List<u8>,
) {
  first = picked[0].line(grid, direction)
  var at = lowest.size
  lowest.grow_by(picked.size * grid.lanes, 0)
  for spot in picked {
    start = spot.line(grid, direction) - first
    size = min(grid.lanes, sums.size / 4 - start)
    copy_lowest(sums[4 * start..4 * (start + size)], edit lowest[at..at + size])
    at += grid.lanes
  }
}

inline fn copy_lowest(sums: [u8], edit lowest: [u8]) {
  require sums.size == 4 * lowest.size

  for line in 0..lowest.size { lowest[line] = u8.wrap(sums.load_le32(4 * line)) }
}

// Some spots, and what `pick` found for them.
pub data Picked { spots: List<Spot>, lowest: List<u8> }

// Puts each spot's bytes in its cell.
pub fn place(found: [Picked], edit view: View) {
  bounds = view.strip_bounds()
  parallel.parts(edit view.pixels, bounds, (index, edit pixels) => {
    for picked in found {
      place_in_strip(picked, view.grid, view.known, view.strips[index], edit pixels)
    }
  })
}

simd fn place_in_strip(
  picked: Picked,
  grid: Grid,
  known: [Known],
  strip: Strip,
  edit pixels: [u8],
) {
  (columns, lanes) = (grid.cells().width, strip.lanes)
  for index, spot in picked.spots {
    cell = Int(spot.y) * columns + spot.x
    if known[cell] is :short_lanes and not strip.has_short_lanes() { continue }
    from = index * grid.lanes + strip.first_lane
    if picked.spots.get(index + 8) is some(later) {
      pixels.prefetch((Int(later.y) * columns + later.x) * lanes)
      picked.lowest.prefetch(from + 8 * grid.lanes)
    }

    copy_cell(picked.lowest[from..from + lanes], edit pixels[cell * lanes..(cell + 1) * lanes])
  }
}

// Takes the plan's steps, once all of its spots have been placed in the view.
pub fn peel(plan: Plan, edit view: View) {
  slopes = plan.directions.map(direction => plan.grid.slope(direction))
  bounds = view.strip_bounds()
  parallel.parts(edit view.pixels, bounds, (index, edit pixels) => {
    strip = view.strips[index]
    match strip.lanes {
      1 => peel_strip<1>(plan, slopes, strip, edit pixels)
      2..=8 => peel_strip<8>(plan, slopes, strip, edit pixels)
      else => peel_strip<strip_lanes>(plan, slopes, strip, edit pixels)
    }
  })
}

// Works on `n` lanes at once, of which only the strip's own are kept.
simd fn peel_strip<n>(plan: Plan, slopes: [Direction], strip: Strip, edit pixels: [u8]) {
  cells = plan.grid.cells()
  (lanes, long_lanes) = (strip.lanes, strip.long_lanes)
  step_count = if strip.has_short_lanes() { plan.steps.size } else { plan.shared_steps }
  for index, step in plan.steps[..step_count] {
    if plan.steps.get(index + 12) is some(later) {
      pixels.prefetch((Int(later.y) * cells.width + later.x) * lanes)
    }

    (x, y) = (Int(step.x), Int(step.y))
    Direction { p, q } = slopes[step.shadow]
    at = (y * cells.width + x) * lanes
    var rest = load<n>(pixels, at)

    // Subtract the line's other cells, below this one and then above it.
    for sign in [1, -1] {
      var other_x = x + sign * p, other_y = y + sign * q
      while 0 <= other_x < cells.width and 0 <= other_y < cells.height {
        other = load<n>(pixels, (other_y * cells.width + other_x) * lanes)
        for k in 0..n { rest[k] = rest[k] -% other[k] }
        (other_x, other_y) = (other_x + sign * p, other_y + sign * q)
      }
    }

    // A lane in which this cell has no pixel, or stays unknown, is left at 0.
    from = u8(if index < plan.shared_steps { 0 } else { long_lanes })
    to = u8(if x == cells.width - 1 { long_lanes } else { lanes })
    for k in 0..n {
      rest[k] = if from <= u8(k) and u8(k) < to { rest[k] } else { 0 }
    }

    if lanes == n {
      pixels[at..at + n].copy_from(rest)
    } else {
      pixels[at..at + lanes].copy_from(rest[..lanes])
    }
  }
}

inline fn load<n>(pixels: [u8], at: Int) -> [u8; n] {
  cell = pixels[at..at + n]
  var loaded = [u8(0); n]
  for k in 0..n { loaded[k] = cell[k] }
  loaded
}

// Adds to `wanted` the cells that `could_cast` will load from every strip, for the same bundles.
pub fn foresee(view: View, direction: Direction, start: Size, end: Size, edit wanted: List<Size>) {
  if view.strips.size == 1 { return }  // The processor foresees whole rows by itself.
  (cells, slope) = (view.grid.cells(), view.grid.slope(direction))
  for bundle in start..end {
    line = track(cells, slope, bundle)
    for index in 0..line.count {
      cell = line.first + index * line.stride
      if view.known[cell] is :everything { wanted.push(cell) }
    }
  }
}

// Checks the view against the whole of each sum in the bundles from `start` up to `end`, since
// `peel` takes the shadows on trust. Once the known pixels are subtracted, what's left has to be
// something that the unknown ones could add up to. For a complete view, that's 0.
pub fn could_cast(view: View, direction: Direction, start: Size, end: Size, sums: [u8]) -> Bool {
  if view.strips.size == 1 {
    could_cast_by_rows(view, direction, start, end, sums)
  } else {
    could_cast_by_cells(view, direction, start, end, sums)
  }
}

// With one strip, the pixels are in plain rows. A cell may be far narrower than a vector, so this
// subtracts whole rows.
simd fn could_cast_by_rows(
  view: View,
  direction: Direction,
  start: Size,
  end: Size,
  sums: [u8],
) -> Bool {
  grid = view.grid
  (cells, slope, lanes) = (grid.cells(), grid.slope(direction), grid.lanes)
  per_family = family_size(cells, slope)
  var bundle = start, at = 0
  while bundle < end {
    (family, line) = (bundle / per_family, bundle % per_family)
    count = min(min(end - bundle, per_family - line), 4096 / lanes)
    size = grid.bundle_start(direction, bundle + count) - grid.bundle_start(direction, bundle)
    var rest = sums[at..at + 4 * size].load_le32s(sum => sum)
    rest.grow_to(count * lanes, 0)  // A family's last bundle may be short.
    var long_unknown = List.filled(count, u16(0)), short_unknown = List.filled(count, u16(0))
    rows = crossing(cells, slope, family, line, line + count)
    for step in 0..rows.count {
      y = rows.top + step * slope.q
      offset = first_line(cells, slope, y) - bundle
      (from, to) = (max(offset, 0), min(offset + cells.width, count))
      (first_cell, end_cell) = (y * cells.width + from - offset, y * cells.width + to - offset)
      subtract_row(
        view.pixels[first_cell * lanes..end_cell * lanes],
        edit rest[from * lanes..to * lanes],
      )
      count_unknown(
        view.known[first_cell..end_cell],
        edit long_unknown[from..to],
        edit short_unknown[from..to],
      )
    }

    for index in 0..count {
      for lane in 0..lanes {
        unknown = if lane < grid.long_lanes() { long_unknown[index] } else { short_unknown[index] }
        if rest[index * lanes + lane] > 255 * u32(unknown) { return false }
      }
    }

    (bundle, at) = (bundle + count, at + 4 * size)
  }

  true
}

inline fn subtract_row(pixels: [u8], edit rest: [u32]) {
  require pixels.size == rest.size

  for x in 0..rest.size { rest[x] = rest[x] -% u32(pixels[x]) }
}

// A line has fewer than 2^16 cells, and a guard for that would keep the loop from being vectorized.
inline fn count_unknown(known: [Known], edit long: [u16], edit short: [u16]) {
  require long.size == known.size, short.size == known.size

  for x in 0..known.size {
    long[x] = long[x] +% if known[x] is :everything { 0 } else { 1 }
    short[x] = short[x] +% if known[x] is :nothing { 1 } else { 0 }
  }
}

simd fn could_cast_by_cells(
  view: View,
  direction: Direction,
  start: Size,
  end: Size,
  sums: [u8],
) -> Bool {
  grid = view.grid
  (cells, slope) = (grid.cells(), grid.slope(direction))
  per_family = family_size(cells, slope)
  var at = 0

  // A line's cells that those lanes know.
  var long_known = List<Size>(), short_known = List<Size>()
  for bundle in start..end {
    line = track(cells, slope, bundle)
    long_known.clear()
    short_known.clear()
    for index in 0..line.count {
      cell = line.first + index * line.stride
      if view.known[cell] is :everything { long_known.push(cell) }
      if view.known[cell] is not :nothing { short_known.push(cell) }
    }

    long_most = u32(255 * (line.count - long_known.size))
    short_most = u32(255 * (line.count - short_known.size))
    lanes = if bundle % per_family == per_family - 1 { grid.long_lanes() } else { grid.lanes }
    var largest = [u32(0); strip_lanes]  // Of what's left in the strips that are all long lanes.
    for strip in view.strips {
      if strip.first_lane >= lanes { break }
      from = at + 4 * strip.first_lane
      known = if strip.has_short_lanes() { short_known[..] } else { long_known[..] }
      rest = subtract_cells(
        sums[from..from + sums_padding],
        view.pixels[strip.start..strip.end],
        strip.lanes,
        known,
      )
      if strip.long_lanes == strip_lanes {
        for k in 0..strip_lanes { largest[k] = max(largest[k], rest[k]) }
      } else if exceeds(rest, 0, strip.long_lanes, long_most)
          or exceeds(
            rest,
            strip.long_lanes,
            min(lanes - strip.first_lane, strip.lanes),
            short_most,
          ) {
        return false
      }
    }

    if exceeds(largest, 0, strip_lanes, long_most) { return false }
    at += 4 * lanes
  }

  true
}

// Whether any of the lanes from `start` up to `end` is above `most`.
inline fn exceeds(values: [u32; strip_lanes], start: Size, end: Size, most: u32) -> Bool {
  require start <= strip_lanes, end <= strip_lanes

  var above: u64 = 0
  for k in 0..strip_lanes {
    above |= if values[k] > most { u64(1) << k } else { 0 }
  }

  above & first_bits(end) & ~first_bits(start) != 0
}

inline fn first_bits(count: Size) -> u64 {
  if count < 64 { (u64(1) << count) - 1 } else { ~u64(0) }
}

// A line's pixels add up to less than 2^24. So if its sum is too small for them, what's left wraps
// around to far more than any pixels could make up.
inline fn subtract_cells(
  sums: [u8],
  strip: [u8],
  lanes: Size,
  cells: [Size],
) -> [u32; strip_lanes] {
  require sums.size == 4 * strip_lanes

  var rest = [u32(0); strip_lanes]
  for k in 0..strip_lanes { rest[k] = sums.load_le32(4 * k) }
  for batch in 0..cells.size by most_short_terms {
    var total = [u16(0); strip_lanes]
    for cell in cells[batch..min(batch + most_short_terms, cells.size)] {
      pixels = load<strip_lanes>(strip, cell * lanes)
      for k in 0..strip_lanes { total[k] = total[k] +% u16(pixels[k]) }
    }

    for k in 0..strip_lanes { rest[k] = rest[k] -% u32(total[k]) }
  }

  rest
}
