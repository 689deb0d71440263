// Checks a peeled view against a shadow's sums, a piece at a time.
part proofs/checking

import ./bundles { track }
import ./geometry { Crossing, Direction, crossing, family_size, first_line, line_start }
import ./layer { Layer }
import ./mojette { most_short_terms }
import ./plan { Known }
import ./view { Strip, View, cell_has_its_bytes, load, strip_lanes }

// Sums are passed as a file has them, in four little-endian bytes each. They're followed by this
// many bytes of anything, so that a whole strip's worth can be loaded at any line.
pub const sums_padding = 4 * strip_lanes

// `sums` starts with those of the lines from `first` up to `end`, and the view allows each of them.
pub spec fn allows_all(view: View, direction: Direction, first: Int, end: Int, sums: [u8]) -> Bool {
  4 * (end - first) <= sums.size and every line in first..end {
    view.allows(direction, line, sums.load_le32(4 * (line - first)))
  }
}

// Checks the view against the whole of each sum in the bundles from `start` up to `end`, since
// peeling takes the shadows on trust. Once the known pixels are subtracted, what's left has to be
// something that the unknown ones could add up to. For a complete view, that's 0.
pub fn could_cast(view: View, direction: Direction, start: Size, end: Size, sums: [u8]) -> Bool {
  proved require can_check(view, direction, start, end, sums)
  claim never panics
  claim if result {
    grid = view.grid
    allows_all(
      view,
      direction,
      grid.lines_before(direction, start),
      grid.lines_before(direction, end),
      sums,
    )
  }

  if view.strips.size == 1 {
    could_cast_by_rows(view, direction, start, end, sums)
  } else {
    could_cast_by_cells(view, direction, start, end, sums)
  }
}

pub spec fn can_check(view: View, direction: Direction, start: Int, end: Int, sums: [u8]) -> Bool {
  grid = view.grid
  has_clean_blanks(view)
    and grid.suits(direction)
    and 0 <= start <= end <= grid.bundle_count(direction)
    and 4 * (grid.lines_before(direction, end) - grid.lines_before(direction, start)) + sums_padding
      <= sums.size
}

// The check subtracts some bytes without asking whether they hold a known pixel, so those that
// don't have to be 0. It also takes it that no missing pixel is marked as unknown.
pub spec fn has_clean_blanks(view: View) -> Bool {
  opaque

  every lane in 0..view.grid.lanes {
    every y in 0..view.grid.frame.height {
      every column in 0..view.grid.cells().width { is_clean(view, column, y, lane) }
    }
  }
}

pub fn blanks_are_clean(view: View) -> Bool {
  claim if result { has_clean_blanks(view) }

  for index, strip in view.strips {
    invariant every lane in 0..min(index * strip_lanes, view.grid.lanes) {
      every y in 0..view.grid.frame.height {
        every column in 0..view.grid.cells().width { is_clean(view, column, y, lane) }
      }
    }

    if (view.strips.size == 1 or strip.has_short_lanes()) and not strip_is_clean(view, index) {
      return false
    }
  }

  true
}

simd fn strip_is_clean(view: View, index: Size) -> Bool {
  require index < view.strips.size
  claim if result {
    every y in 0..view.grid.frame.height {
      every column in 0..view.grid.cells().width { is_clean_in(view, column, y, index) }
    }
  }

  cells = view.grid.cells()
  for y in 0..cells.height {
    for column in 0..cells.width {
      if not cell_is_clean(view, column, y, index) { return false }
    }
  }

  true
}

inline fn cell_is_clean(view: View, column: Size, y: Size, index: Size) -> Bool {
  proved require view.grid.cells().has(column, y), index < view.strips.size
  claim if result { is_clean_in(view, column, y, index) }

  (strip, columns) = (view.strips[index], view.grid.cells().width)
  cell = y * columns + column
  unknown = (view.unknown_lanes(cell) - strip.first_lane).clamp(0, strip.lanes)
  present = if column == columns - 1 { strip.long_lanes } else { strip.lanes }
  at = strip.start + cell * strip.lanes
  bytes = view.pixels[at..at + strip.lanes]

  unknown <= present and are_zeros(bytes[..unknown]) and are_zeros(bytes[present..])
}

// It doesn't stop early, so that it's vectorized.
inline fn are_zeros(bytes: [u8]) -> Bool {
  claim result == every byte in bytes { byte == 0 }

  var largest: u8 = 0
  for byte in bytes { largest = max(largest, byte) }
  largest == 0
}

// With one strip, the pixels are in plain rows. A cell may be far narrower than a vector, so this
// subtracts whole rows.
simd fn could_cast_by_rows(
  view: View,
  direction: Direction,
  start: Size,
  end: Size,
  sums: [u8],
) -> Bool {
  proved require can_check(view, direction, start, end, sums), view.strips.size == 1

  spec first = view.grid.lines_before(direction, start)
  claim never panics
  claim if result {
    allows_all(view, direction, first, view.grid.lines_before(direction, end), sums)
  }

  grid = view.grid
  per_family = family_size(grid.cells(), grid.slope(direction))
  var bundle = start, at = 0
  while bundle < end {
    invariant start <= bundle <= end
      and 0 <= at == 4 * (grid.lines_before(direction, bundle) - first)
    invariant allows_all(view, direction, first, grid.lines_before(direction, bundle), sums)

    count = min(min(end - bundle, per_family - bundle % per_family), 4096 / grid.lanes)
    proof {
      bundles.bundles_follow(grid, direction, bundle, count)
      bundles.bundles_are_in_order(grid, direction, bundle, bundle + count)
      bundles.bundles_are_in_order(grid, direction, bundle + count, end)
    }

    size = grid.bundle_start(direction, bundle + count) - grid.bundle_start(direction, bundle)
    if not rows_could_cast(view, direction, bundle, count, sums[at..at + 4 * size]) { return false }
    proof allowed_lines_join(
      view,
      direction,
      first,
      grid.lines_before(direction, bundle),
      grid.lines_before(direction, bundle + count),
      sums,
      sums[at..at + 4 * size],
    )
    (bundle, at) = (bundle + count, at + 4 * size)
  }

  true
}

// Checks `count` bundles of one family, whose sums these are.
inline fn rows_could_cast(
  view: View,
  direction: Direction,
  bundle: Size,
  count: Size,
  sums: [u8],
) -> Bool {
  proved require is_stretch(view, direction, bundle, count)

  spec first = view.grid.lines_before(direction, bundle)
  spec end = view.grid.lines_before(direction, bundle + count)
  proved require sums.size == 4 * (end - first)
  claim never panics
  claim if result { allows_all(view, direction, first, end, sums) }

  (grid, lanes) = (view.grid, view.grid.lanes)
  proof bundles.bundles_follow(grid, direction, bundle, count)
  var rest = sums.load_le32s(sum => sum)
  rest.grow_to(count * lanes, 0)  // A family's last bundle may be short.
  var long_unknown = List.filled(count, u16(0)), short_unknown = List.filled(count, u16(0))
  spec whole = rest
  subtract_rows(view, direction, bundle, edit rest, edit long_unknown, edit short_unknown)
  if not is_possible(grid, rest, long_unknown, short_unknown) { return false }

  prove every line in first..end {
    view.allows(direction, line, sums.load_le32(4 * (line - first)))
  } by {
    at = line - first
    quotient_bound(at, lanes, count)
    bundles.bundles_follow(grid, direction, bundle, at / lanes + 1)

    lane_decides(view, direction, bundle + at / lanes, at % lanes, whole[at], rest[at])
  }

  true
}

// Takes the known pixels from the `rest` of some bundles' sums, and counts the unknown ones.
inline fn subtract_rows(
  view: View,
  direction: Direction,
  bundle: Size,
  edit rest: [u32],
  edit long_unknown: [u16],
  edit short_unknown: [u16],
) {
  proved require is_stretch(view, direction, bundle, long_unknown.size)
  proved require short_unknown.size == long_unknown.size,
    rest.size == long_unknown.size * view.grid.lanes
  proved require every count in long_unknown { count == 0 },
    every count in short_unknown { count == 0 }
  claim never panics
  claim are_subtracted(
    view,
    view.grid.slope(direction),
    bundle,
    view.grid.frame.height,
    old rest,
    rest,
  )
  claim are_counted(
    view,
    view.grid.slope(direction),
    bundle,
    view.grid.frame.height,
    long_unknown,
    short_unknown,
  )

  (cells, slope) = (view.grid.cells(), view.grid.slope(direction))
  (count, per_family) = (long_unknown.size, family_size(cells, slope))
  (family, line) = (bundle / per_family, bundle % per_family)
  proof bundles.bundle_has_a_family(view.grid, direction, bundle)
  rows = crossing(cells, slope, family, line, line + count)
  proof nothing_is_subtracted_yet(view, slope, bundle, rows, rest, long_unknown, short_unknown)
  for step in 0..rows.count {
    // All the rows above this one are done, since those that are skipped miss these bundles.
    invariant are_subtracted(view, slope, bundle, rows.row(cells, slope, step), old rest, rest)

    proof geometry.between_rows(cells, slope, bundle, bundle + count, rows, step)
    y = rows.top + step * slope.q
    spec (rest_was, long_was, short_was) = (rest, long_unknown, short_unknown)
    offset = first_line(cells, slope, y) - bundle
    subtract_row(view, y, offset, count, edit rest)
    count_row(view, y, offset, edit long_unknown, edit short_unknown)
    proof {
      one_more_row_is_subtracted(view, slope, bundle, count, rows, step, old rest, rest_was, rest)
      one_more_row_is_counted(
        view, slope, bundle, rows, step, long_was, short_was, long_unknown, short_unknown,
      )
    }
  }
}

// The row's first cell is on bundle number `offset` of the `count` that are in `rest`.
inline fn subtract_row(view: View, y: Size, offset: Int, count: Size, edit rest: [u32]) {
  proved require view.strips.size == 1, y < view.grid.frame.height
  proved require -view.grid.cells().width < offset < count,
    1 <= count <= 4096,
    rest.size == count * view.grid.lanes
  claim never panics
  claim has_lost_row(view, y, offset, old rest, rest)

  (columns, lanes) = (view.grid.cells().width, view.grid.lanes)
  (from, to) = (max(offset, 0), min(offset + columns, count))
  (first_cell, end_cell) = (y * columns + from - offset, y * columns + to - offset)

  subtract_each(
    view.pixels[first_cell * lanes..end_cell * lanes],
    edit rest[from * lanes..to * lanes],
  )
  prove every at in 0..rest.size {
    rest[at] == (old rest)[at] -% u32(byte_at(view, at / lanes - offset, y, at % lanes))
  } by {
    quotient_bound(at, lanes, from)
    quotient_bound(at, lanes, to)
  }
}

inline fn subtract_each(pixels: [u8], edit rest: [u32]) {
  require pixels.size == rest.size
  claim every x, left in rest { left == (old rest)[x] -% u32(pixels[x]) }

  for x in 0..rest.size { rest[x] = rest[x] -% u32(pixels[x]) }
}

inline fn count_row(view: View, y: Size, offset: Int, edit long: [u16], edit short: [u16]) {
  proved require y < view.grid.frame.height, -view.grid.cells().width < offset < long.size
  proved require 1 <= long.size == short.size
  claim never panics
  claim has_gained_row(view, y, offset, old long, old short, long, short)

  columns = view.grid.cells().width
  (from, to) = (max(offset, 0), min(offset + columns, long.size))
  known = view.known[y * columns + from - offset..y * columns + to - offset]
  count_unknown(known, edit long[from..to], edit short[from..to])
}

// A line has fewer than 2^16 cells, and a guard for that would keep the loop from being vectorized.
inline fn count_unknown(known: [Known], edit long: [u16], edit short: [u16]) {
  require long.size == known.size, short.size == known.size
  claim every x, mark in known {
    long[x] == (old long)[x] +% (if mark is :everything { 0 } else { 1 })
      and short[x] == (old short)[x] +% (if mark is :nothing { 1 } else { 0 })
  }

  for x in 0..known.size {
    long[x] = long[x] +% if known[x] is :everything { 0 } else { 1 }
    short[x] = short[x] +% if known[x] is :nothing { 1 } else { 0 }
  }
}

// Whether each line's unknown pixels could make up the rest of its sum.
inline fn is_possible(grid: bundles.Grid, rest: [u32], long: [u16], short: [u16]) -> Bool {
  proved require long.size == short.size, rest.size == long.size * grid.lanes
  claim never panics
  claim if result {
    every at in 0..rest.size { is_possible_at(grid, rest, long, short, at) }
  }

  (lanes, long_lanes) = (grid.lanes, grid.long_lanes())
  for index in 0..long.size {
    for lane in 0..lanes {
      unknown = if lane < long_lanes { long[index] } else { short[index] }
      if rest[index * lanes + lane] > 255 * u32(unknown) { return false }
    }
  }

  true
}

simd fn could_cast_by_cells(
  view: View,
  direction: Direction,
  start: Size,
  end: Size,
  sums: [u8],
) -> Bool {
  proved require can_check(view, direction, start, end, sums)

  spec first = view.grid.lines_before(direction, start)
  claim never panics
  claim if result {
    allows_all(view, direction, first, view.grid.lines_before(direction, end), sums)
  }

  grid = view.grid
  per_family = family_size(grid.cells(), grid.slope(direction))
  var at = 0, cells = LineCells {}
  for bundle in start..end {
    invariant 0 <= at == 4 * (grid.lines_before(direction, bundle) - first)
    invariant allows_all(view, direction, first, grid.lines_before(direction, bundle), sums)

    proof {
      bundles.bundles_follow(grid, direction, bundle, 1)
      bundles.bundles_are_in_order(grid, direction, bundle + 1, end)
    }

    cells.find(view, direction, bundle)
    lanes = if bundle % per_family == per_family - 1 { grid.long_lanes() } else { grid.lanes }
    if not cells_could_cast(view, cells, lanes, sums[at..]) { return false }
    proof {
      cells_decide(view, direction, bundle, cells, sums[at..])
      allowed_lines_join(
        view,
        direction,
        first,
        grid.lines_before(direction, bundle),
        grid.lines_before(direction, bundle + 1),
        sums,
        sums[at..],
      )
    }

    at += 4 * lanes
  }

  true
}

// How many cells a line has, and those of them that the long and the short lanes know.
data LineCells { count: Size = 0, long_known: List<Size> = [], short_known: List<Size> = [] }

inline fn LineCells.find(edit self, view: View, direction: Direction, bundle: Size) {
  proved require has_clean_blanks(view),
    view.grid.suits(direction),
    bundle < view.grid.bundle_count(direction)
  claim never panics
  claim @are_in(view)
    and @stand_for(view, view.grid.slope(direction), bundle, view.grid.frame.height)

  line = track(view.grid, direction, bundle)
  spec (frame, slope) = (view.grid.cells(), view.grid.slope(direction))
  @count = 0
  @long_known.clear()
  @short_known.clear()
  proof no_cells_yet(view, slope, bundle, line.rows, self)
  for step in 0..line.rows.count {
    invariant @stand_for(view, slope, bundle, line.rows.row(frame, slope, step))

    spec y = line.rows.row(frame, slope, step)
    spec was = self
    proof cell_has_its_bytes(view, bundle - line_start(frame, slope, y), y, 0)
    cell = line.first + step * line.stride
    if view.known[cell] is :everything { @long_known.push(cell) }
    if view.known[cell] is not :nothing { @short_known.push(cell) }
    @count += 1
    proof one_more_cell(view, slope, bundle, line.rows, step, cell, was, self)
  }
}

// Checks the first `lanes` lanes of one bundle, whose sums come first.
inline fn cells_could_cast(view: View, cells: LineCells, lanes: Size, sums: [u8]) -> Bool {
  proved require cells.are_in(view), lanes == view.grid.lanes or lanes == view.grid.long_lanes()
  proved require 4 * lanes + sums_padding <= sums.size
  claim never panics
  claim if result {
    every lane in 0..lanes {
      cells.leave_at_most(view, lane, sums, cells.most(view, lane))
    }
  }

  long_most = u32(255 * (cells.count - cells.long_known.size))
  short_most = u32(255 * (cells.count - cells.short_known.size))
  var largest = [u32(0); strip_lanes]  // Of what's left in the strips that are all long lanes.
  for index, strip in view.strips {
    invariant every lane in 0..min(index * strip_lanes, lanes) {
      cells.leave_at_most(
        view,
        lane,
        sums,
        if view.strips[lane / strip_lanes].long_lanes == strip_lanes {
          largest[lane % strip_lanes]
        } else {
          cells.most(view, lane)
        },
      )
    }

    if strip.first_lane >= lanes { break }
    from = 4 * strip.first_lane
    known = if view.strips.size == 1 or strip.has_short_lanes() {
      cells.short_known[..]
    } else {
      cells.long_known[..]
    }

    rest = subtract_cells(sums[from..from + sums_padding], view, index, known)
    prove every lane in strip.first_lane..min(strip.first_lane + strip.lanes, lanes) {
      cells.left(view, lane, sums) == rest[lane - strip.first_lane]
    } by {
      unfold cells.left(view, lane, sums)
    }

    if strip.long_lanes == strip_lanes {
      largest = larger_of_each(largest, rest)
    } else if exceeds(rest, 0, strip.long_lanes, long_most)
        or exceeds(rest, strip.long_lanes, min(lanes - strip.first_lane, strip.lanes), short_most) {
      return false
    }
  }

  not exceeds(largest, 0, strip_lanes, long_most)
}

inline fn larger_of_each(a: [u32; strip_lanes], b: [u32; strip_lanes]) -> [u32; strip_lanes] {
  claim every k in 0..strip_lanes { result[k] == max(a[k], b[k]) }

  var larger = a
  for k in 0..strip_lanes { larger[k] = max(a[k], b[k]) }
  larger
}

// Whether any of the lanes from `start` up to `end` is above `most`.
inline fn exceeds(values: [u32; strip_lanes], start: Size, end: Size, most: u32) -> Bool {
  require start <= strip_lanes, end <= strip_lanes
  claim never panics
  claim if not result {
    every k in start..end { values[k] <= most }
  }

  var above: u64 = 0
  for k in 0..strip_lanes {
    invariant every done in 0..k {
      if values[done] > most { (above >> done) & 1 == 1 }
    }

    above |= if values[k] > most { u64(1) << k } else { 0 }
  }

  above & first_bits(end) & ~first_bits(start) != 0
}

inline fn first_bits(count: Size) -> u64 {
  if count < 64 { (u64(1) << count) - 1 } else { ~u64(0) }
}

// A line's pixels add up to less than 2^24. So if its sum is too small for them, what's left wraps
// around to far more than any pixels could make up.
inline fn subtract_cells(sums: [u8], view: View, index: Size, cells: [Size]) -> [u32; strip_lanes] {
  require sums.size == 4 * strip_lanes
  proved require index < view.strips.size, every cell in cells { cell < view.known.size }
  claim never panics
  claim every k in 0..strip_lanes {
    result[k] == wrapped(sums.load_le32(4 * k) - total(view, cells, index * strip_lanes + k))
  }

  var rest = [u32(0); strip_lanes], done = 0
  for k in 0..strip_lanes { rest[k] = sums.load_le32(4 * k) }
  while done < cells.size {
    invariant every k in 0..strip_lanes {
      rest[k]
        == wrapped(sums.load_le32(4 * k) - total(view, cells[..done], index * strip_lanes + k))
    }

    next = min(done + most_short_terms, cells.size)
    totals = add_cells(view, index, cells[done..next])
    for k in 0..strip_lanes { rest[k] = rest[k] -% u32(totals[k]) }

    done = next
  }

  rest
}

inline fn add_cells(view: View, index: Size, cells: [Size]) -> [u16; strip_lanes] {
  proved require index < view.strips.size, cells.size <= most_short_terms
  proved require every cell in cells { cell < view.known.size }
  claim never panics
  claim every k in 0..strip_lanes { result[k] == total(view, cells, index * strip_lanes + k) }

  strip = view.strips[index]
  bytes = view.pixels[strip.start..strip.end]
  var totals = [u16(0); strip_lanes]
  for done, cell in cells {
    invariant every k in 0..strip_lanes {
      totals[k] == total(view, cells[..done], index * strip_lanes + k) and totals[k] <= 255 * done
    }

    pixels = load<strip_lanes>(bytes, cell * strip.lanes)
    for k in 0..strip_lanes { totals[k] = totals[k] +% u16(pixels[k]) }
  }

  totals
}

// Adds to `wanted` the cells that `could_cast` will load from every strip, for the same bundles.
pub fn foresee(view: View, direction: Direction, start: Size, end: Size, edit wanted: List<Size>) {
  require direction.p % view.grid.lanes == 0, end <= view.grid.bundle_count(direction)
  claim never panics

  if view.strips.size == 1 { return }  // The processor foresees whole rows by itself.
  for bundle in start..end {
    line = track(view.grid, direction, bundle)
    for index in 0..line.rows.count {
      spec y = line.rows.row(view.grid.cells(), view.grid.slope(direction), index)
      proof cell_has_its_bytes(
        view,
        bundle - line_start(view.grid.cells(), view.grid.slope(direction), y),
        y,
        0,
      )
      cell = line.first + index * line.stride
      if view.known[cell] is :everything { wanted.push(cell) }
    }
  }
}
