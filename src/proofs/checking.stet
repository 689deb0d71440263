part of checking

// Whether the check subtracts this lane's bytes without asking if they hold a known pixel.
spec fn is_taken_blindly(view: View, lane: Int) -> Bool {
  strip = view.strips.get(lane / strip_lanes) else return false
  view.strips.size == 1 or strip.long_lanes < strip.lanes
}

spec fn is_clean(view: View, column: Int, y: Int, lane: Int) -> Bool {
  cell = view.grid.cell(column, y)
  if view.grid.has(column, y, lane) {
    view.knows(cell, lane) or not is_taken_blindly(view, lane) or view.stored(cell, lane) == 0
  } else {
    view.knows(cell, lane) and view.stored(cell, lane) == 0
  }
}

spec fn is_clean_in(view: View, column: Int, y: Int, index: Int) -> Bool {
  every lane in index * strip_lanes..min((index + 1) * strip_lanes, view.grid.lanes) {
    is_clean(view, column, y, lane)
  }
}

// For each cell, its pixel in this lane if that's known, and otherwise 0.
spec fn known_pixels(view: View, lane: Int) -> Layer {
  opaque

  claim result.frame == view.grid.cells() and result.is_at_most(255)
  claim every y in 0..view.grid.cells().height {
    every column in 0..view.grid.cells().width {
      result.at(column, y) == known_pixel(view, column, y, lane)
    }
  }

  Layer.of(view.grid.cells(), (column, y) => known_pixel(view, column, y, lane))
}

spec fn known_pixel(view: View, column: Int, y: Int, lane: Int) -> u8 {
  cell = view.grid.cell(column, y)
  if view.grid.has(column, y, lane) and view.knows(cell, lane) {
    view.stored(cell, lane)
  } else {
    0
  }
}

// For each cell, 1 if it has an unknown pixel in this lane, and otherwise 0.
spec fn unknown_pixels(view: View, lane: Int) -> Layer {
  opaque

  claim result.frame == view.grid.cells() and result.is_at_most(1)
  claim every y in 0..view.grid.cells().height {
    every column in 0..view.grid.cells().width {
      result.at(column, y) == unknown_pixel(view, column, y, lane)
    }
  }

  Layer.of(view.grid.cells(), (column, y) => unknown_pixel(view, column, y, lane))
}

spec fn unknown_pixel(view: View, column: Int, y: Int, lane: Int) -> Int {
  if view.grid.has(column, y, lane) and not view.knows(view.grid.cell(column, y), lane) {
    1
  } else {
    0
  }
}

// What a u32 is left with.
spec fn wrapped(n: Int) -> Int { n.floor_mod(1 << 32) }

proof fn clean_cell(view: View, column: Int, y: Int, lane: Int) {
  require has_clean_blanks(view), view.grid.cells().has(column, y), 0 <= lane < view.grid.lanes

  spec cell = view.grid.cell(column, y)
  claim known_pixels(view, lane).at(column, y)
    == if view.knows(cell, lane) or is_taken_blindly(view, lane) {
      view.stored(cell, lane)
    } else {
      0
    }

  claim unknown_pixels(view, lane).at(column, y) == if view.knows(cell, lane) { 0 } else { 1 }
  claim if not view.knows(cell, lane) { known_pixels(view, lane).at(column, y) == 0 }
}

// A line through the pixels adds up as its lane of the bundle's line through the cells does.
proof fn lane_has_the_sums(view: View, direction: Direction, bundle: Int, lane: Int, end: Int) {
  require view.grid.suits(direction),
    0 <= bundle,
    0 <= lane < view.grid.bundle_size(direction, bundle)
  require 0 <= end <= view.grid.frame.height
  decreases end

  spec line = view.grid.lines_before(direction, bundle) + lane
  spec known = known_pixels(view, lane).sum_above(view.grid.slope(direction), bundle, end)
  spec unknown = unknown_pixels(view, lane).sum_above(view.grid.slope(direction), bundle, end)
  claim view.filled_with(0).sum_above(direction, line, end) == known
  claim view.filled_with(255).sum_above(direction, line, end) == known + 255 * unknown

  if end == 0 { return }
  lane_has_the_sums(view, direction, bundle, lane, end - 1)
  (grid, y) = (view.grid, end - 1)
  bundles.lines_keep_their_lane(grid, direction, bundle, lane, y)
  column = bundle - line_start(grid.cells(), grid.slope(direction), y)
  x = line - line_start(grid.frame, direction, y)
  if grid.frame.has(x, y) { index_splits(column, lane, grid.lanes) }
  prove view.filled_with(0).at(x, y) == known_pixels(view, lane).at(column, y)
  prove view.filled_with(255).at(x, y)
    == known_pixels(view, lane).at(column, y) + 255 * unknown_pixels(view, lane).at(column, y)
}

// This is the test that both ways of checking end with.
proof fn lane_decides(
  view: View,
  direction: Direction,
  bundle: Int,
  lane: Int,
  sum: u32,
  rest: Int,
) {
  require view.grid.suits(direction),
    0 <= bundle,
    0 <= lane < view.grid.bundle_size(direction, bundle)
  require rest == wrapped(sum - known_pixels(view, lane).sum(view.grid.slope(direction), bundle))
  require rest <= 255 * unknown_pixels(view, lane).sum(view.grid.slope(direction), bundle)
  claim view.allows(direction, view.grid.lines_before(direction, bundle) + lane, sum)

  (slope, height) = (view.grid.slope(direction), view.grid.frame.height)
  lane_has_the_sums(view, direction, bundle, lane, height)
  layer.sum_of_bytes(known_pixels(view, lane), slope, bundle, height)
  layer.sum_of_bits(unknown_pixels(view, lane), slope, bundle, height)
}

pub proof fn allowed_lines_join(
  view: View,
  direction: Direction,
  first: Int,
  middle: Int,
  end: Int,
  sums: [u8],
  later: [u8],
) {
  require first <= middle <= end, 4 * (end - first) <= sums.size
  require allows_all(view, direction, first, middle, sums),
    allows_all(view, direction, middle, end, later)
  require every at in 0..4 * (end - middle) { later[at] == sums[4 * (middle - first) + at] }
  claim allows_all(view, direction, first, end, sums)
}

pub proof fn more_sums_change_nothing(
  view: View,
  direction: Direction,
  end: Int,
  sums: [u8],
  more: [u8],
) {
  require allows_all(view, direction, 0, end, sums), sums.is_prefix_of(more)
  claim allows_all(view, direction, 0, end, more)
}

// The rest is for checking by rows.

spec fn is_stretch(view: View, direction: Direction, bundle: Int, count: Int) -> Bool {
  grid = view.grid
  has_clean_blanks(view)
    and view.strips.size == 1
    and grid.suits(direction)
    and 0 <= bundle < grid.bundle_count(direction)
    and 1 <= count <= 4096
    and bundle % grid.per_family(direction) + count <= grid.per_family(direction)
}

// The known pixels above row `end` have been taken from each line of the bundles from `bundle` on.
spec fn are_subtracted(
  view: View,
  slope: Direction,
  bundle: Int,
  end: Int,
  whole: [u32],
  rest: [u32],
) -> Bool {
  lanes = view.grid.lanes
  whole.size == rest.size and every at in 0..rest.size {
    rest[at] == wrapped(
      whole[at] - known_pixels(view, at % lanes).sum_above(slope, bundle + at / lanes, end)
    )
  }
}

spec fn are_counted(
  view: View,
  slope: Direction,
  bundle: Int,
  end: Int,
  long: [u16],
  short: [u16],
) -> Bool {
  long.size == short.size and every lane in 0..view.grid.lanes {
    every index in 0..long.size {
      unknown_pixels(view, lane).sum_above(slope, bundle + index, end)
        == if lane < view.grid.long_lanes() { long[index] } else { short[index] }
    }
  }
}

spec fn byte_at(view: View, column: Int, y: Int, lane: Int) -> u8 {
  if view.grid.cells().has(column, y) { view.stored(view.grid.cell(column, y), lane) } else { 0 }
}

spec fn has_lost_row(view: View, y: Int, offset: Int, before: [u32], after: [u32]) -> Bool {
  lanes = view.grid.lanes
  before.size == after.size and every at in 0..after.size {
    after[at] == before[at] -% u32(byte_at(view, at / lanes - offset, y, at % lanes))
  }
}

spec fn mark_at(view: View, column: Int, y: Int) -> Known {
  if not view.grid.cells().has(column, y) { return :everything }
  view.known.get(view.grid.cell(column, y)) else :nothing
}

spec fn has_gained_row(
  view: View,
  y: Int,
  offset: Int,
  long_was: [u16],
  short_was: [u16],
  long: [u16],
  short: [u16],
) -> Bool {
  long_was.size == short_was.size == long.size == short.size and every index in 0..long.size {
    mark = mark_at(view, index - offset, y)
    long[index] == long_was[index] +% (if mark is :everything { 0 } else { 1 })
      and short[index] == short_was[index] +% (if mark is :nothing { 1 } else { 0 })
  }
}

spec fn is_possible_at(
  grid: bundles.Grid,
  rest: [u32],
  long: [u16],
  short: [u16],
  at: Int,
) -> Bool {
  counts = if at % grid.lanes < grid.long_lanes() { long } else { short }
  (rest.get(at) else 0) <= 255 * (counts.get(at / grid.lanes) else 0)
}

proof fn nothing_is_subtracted_yet(
  view: View,
  slope: Direction,
  bundle: Int,
  rows: Crossing,
  rest: [u32],
  long: [u16],
  short: [u16],
) {
  require rows.covers(view.grid.cells(), slope, bundle, bundle + long.size)
  require long.size == short.size, rest.size == long.size * view.grid.lanes
  require every count in long { count == 0 }, every count in short { count == 0 }

  spec top = rows.row(view.grid.cells(), slope, 0)
  claim are_subtracted(view, slope, bundle, top, rest, rest)
  claim are_counted(view, slope, bundle, top, long, short)

  lanes = view.grid.lanes
  prove every at in 0..rest.size {
    known_pixels(view, at % lanes).sum_above(slope, bundle + at / lanes, top) == 0
  } by {
    layer.sums_start_at_zero(
      known_pixels(view, at % lanes),
      slope,
      bundle,
      bundle + long.size,
      rows,
    )
  }

  prove every lane in 0..lanes {
    every index in 0..long.size {
      unknown_pixels(view, lane).sum_above(slope, bundle + index, top) == 0
    }
  } by {
    layer.sums_start_at_zero(unknown_pixels(view, lane), slope, bundle, bundle + long.size, rows)
  }
}

proof fn one_more_row_is_subtracted(
  view: View,
  slope: Direction,
  bundle: Int,
  count: Int,
  rows: Crossing,
  step: Int,
  whole: [u32],
  before: [u32],
  after: [u32],
) {
  spec y = rows.row(view.grid.cells(), slope, step)
  spec next = rows.row(view.grid.cells(), slope, step + 1)

  require has_clean_blanks(view), view.strips.size == 1, whole.size == count * view.grid.lanes
  require rows.covers(view.grid.cells(), slope, bundle, bundle + count), 0 <= step < rows.count
  require are_subtracted(view, slope, bundle, y, whole, before)
  require has_lost_row(view, y, line_start(view.grid.cells(), slope, y) - bundle, before, after)

  claim are_subtracted(view, slope, bundle, next, whole, after)

  lanes = view.grid.lanes
  prove every at in 0..after.size {
    after[at] == wrapped(
      whole[at] - known_pixels(view, at % lanes).sum_above(slope, bundle + at / lanes, next)
    )
  } by {
    pixels = known_pixels(view, at % lanes)
    layer.sums_gain_a_row(pixels, slope, bundle, bundle + count, rows, step)
    column = bundle + at / lanes - line_start(view.grid.cells(), slope, y)
    if view.grid.cells().has(column, y) { clean_cell(view, column, y, at % lanes) }
  }
}

proof fn one_more_row_is_counted(
  view: View,
  slope: Direction,
  bundle: Int,
  rows: Crossing,
  step: Int,
  long_was: [u16],
  short_was: [u16],
  long: [u16],
  short: [u16],
) {
  spec y = rows.row(view.grid.cells(), slope, step)
  spec next = rows.row(view.grid.cells(), slope, step + 1)

  require has_clean_blanks(view)
  require rows.covers(view.grid.cells(), slope, bundle, bundle + long.size), 0 <= step < rows.count
  require are_counted(view, slope, bundle, y, long_was, short_was)
  require has_gained_row(
    view,
    y,
    line_start(view.grid.cells(), slope, y) - bundle,
    long_was,
    short_was,
    long,
    short,
  )

  claim are_counted(view, slope, bundle, next, long, short)

  prove every lane in 0..view.grid.lanes {
    every index in 0..long.size {
      unknown_pixels(view, lane).sum_above(slope, bundle + index, next)
        == if lane < view.grid.long_lanes() { long[index] } else { short[index] }
    }
  } by {
    unknown = unknown_pixels(view, lane)
    layer.sums_gain_a_row(unknown, slope, bundle, bundle + long.size, rows, step)
    layer.sum_of_bits(unknown, slope, bundle + index, y)
    column = bundle + index - line_start(view.grid.cells(), slope, y)
    if view.grid.cells().has(column, y) { clean_cell(view, column, y, lane) }
  }
}

// The rest is for checking by cells.

spec fn total(view: View, cells: [Size], lane: Int) -> Int {
  cells.sum(cell => Int(view.stored(cell, lane)))
}

spec fn LineCells.are_in(self, view: View) -> Bool {
  @long_known.size <= @count
    and @short_known.size <= @count
    and @count <= view.grid.frame.height
    and (every cell in @long_known { cell < view.known.size })
    and every cell in @short_known { cell < view.known.size }
}

spec fn LineCells.known_total(self, view: View, lane: Int) -> Int {
  if is_taken_blindly(view, lane) {
    total(view, @short_known, lane)
  } else {
    total(view, @long_known, lane)
  }
}

// The most that a lane's unknown pixels could add up to.
spec fn LineCells.most(self, view: View, lane: Int) -> Int {
  255 * (@count - if lane < view.grid.long_lanes() { @long_known.size } else { @short_known.size })
}

spec fn LineCells.left(self, view: View, lane: Int, sums: [u8]) -> Int {
  opaque

  if not (0 <= 4 * lane <= sums.size - 4) { return 0 }
  wrapped(sums.load_le32(4 * lane) - @known_total(view, lane))
}

spec fn LineCells.leave_at_most(self, view: View, lane: Int, sums: [u8], most: Int) -> Bool {
  @left(view, lane, sums) <= most
}

// These are the cells of the bundle's line, above row `end`.
spec fn LineCells.stand_for(self, view: View, slope: Direction, bundle: Int, end: Int) -> Bool {
  every lane in 0..view.grid.lanes {
    @known_total(view, lane) == known_pixels(view, lane).sum_above(slope, bundle, end)
      and @most(view, lane) == 255 * unknown_pixels(view, lane).sum_above(slope, bundle, end)
  }
}

proof fn no_cells_yet(view: View, slope: Direction, bundle: Int, rows: Crossing, cells: LineCells) {
  require rows.covers(view.grid.cells(), slope, bundle, bundle + 1)
  require cells.count == 0, cells.long_known.size == 0, cells.short_known.size == 0

  spec top = rows.row(view.grid.cells(), slope, 0)
  claim cells.stand_for(view, slope, bundle, top)
}

proof fn one_more_cell(
  view: View,
  slope: Direction,
  bundle: Int,
  rows: Crossing,
  step: Int,
  cell: Size,
  was: LineCells,
  cells: LineCells,
) {
  spec y = rows.row(view.grid.cells(), slope, step)
  spec next = rows.row(view.grid.cells(), slope, step + 1)
  spec column = bundle - line_start(view.grid.cells(), slope, y)

  require has_clean_blanks(view)
  require rows.covers(view.grid.cells(), slope, bundle, bundle + 1), 0 <= step < rows.count
  require view.grid.cells().has(column, y),
    cell == view.grid.cell(column, y),
    cell < view.known.size
  require was.stand_for(view, slope, bundle, y), cells.count == was.count + 1
  require cells.long_known
    == if view.known[cell] is :everything { was.long_known + [cell] } else { was.long_known }
  require cells.short_known
    == if view.known[cell] is :nothing { was.short_known } else { was.short_known + [cell] }

  claim cells.stand_for(view, slope, bundle, next)

  prove every lane in 0..view.grid.lanes {
    cells.known_total(view, lane) == known_pixels(view, lane).sum_above(slope, bundle, next)
      and cells.most(view, lane) == 255 * unknown_pixels(view, lane).sum_above(slope, bundle, next)
  } by {
    layer.sums_gain_a_row(known_pixels(view, lane), slope, bundle, bundle + 1, rows, step)
    layer.sums_gain_a_row(unknown_pixels(view, lane), slope, bundle, bundle + 1, rows, step)
    clean_cell(view, column, y, lane)
    prove is_taken_blindly(view, lane) or lane < view.grid.long_lanes()
    prove cells.known_total(view, lane)
      == was.known_total(view, lane) + known_pixels(view, lane).at(column, y)
  }
}

proof fn cells_decide(view: View, direction: Direction, bundle: Int, cells: LineCells, sums: [u8]) {
  require view.grid.suits(direction), 0 <= bundle

  spec first = view.grid.lines_before(direction, bundle)
  spec lanes = view.grid.bundle_size(direction, bundle)

  require cells.stand_for(view, view.grid.slope(direction), bundle, view.grid.frame.height)
  require 4 * lanes <= sums.size
  require every lane in 0..lanes {
    cells.leave_at_most(view, lane, sums, cells.most(view, lane))
  }

  claim allows_all(view, direction, first, first + lanes, sums)

  prove every line in first..first + lanes {
    view.allows(direction, line, sums.load_le32(4 * (line - first)))
  } by {
    lane = line - first
    lane_decides(
      view,
      direction,
      bundle,
      lane,
      sums.load_le32(4 * lane),
      cells.left(view, lane, sums),
    )
  }
}
