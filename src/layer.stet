// What a shadow's sums are. This is the definition that the fast code is proved against, and none
// of it is built into the program.
import ./geometry { Crossing, Direction, Frame, line_start, meets }

// A number for each place in a frame, such as its pixel, or whether that's unknown.
pub spec data Layer { frame: Frame, rows: List<List<Int>> }

// It's 0 outside the frame.
pub spec fn Layer.at(self, x: Int, y: Int) -> Int {
  opaque

  claim if not @frame.has(x, y) { result == 0 }

  if @frame.has(x, y) and y < @rows.size and x < @rows[y].size { @rows[y][x] } else { 0 }
}

pub spec fn Layer.of(frame: Frame, value: fn(Int, Int) -> Int) -> Layer {
  claim result.frame == frame
  claim every y in 0..frame.height {
    every x in 0..frame.width { result.at(x, y) == value(x, y) }
  }

  rows = range_list(0, frame.height).map(y => range_list(0, frame.width).map(x => value(x, y)))
  Layer { frame, rows }
}

// The total of the numbers on a line.
pub spec fn Layer.sum(self, direction: Direction, line: Int) -> Int {
  @sum_above(direction, line, @frame.height)
}

// The same, for the rows above row `end`. A line has at most one place in each.
pub spec fn Layer.sum_above(self, direction: Direction, line: Int, end: Int) -> Int {
  decreases end

  if end <= 0 { return 0 }
  @sum_above(direction, line, end - 1) + @on_line(direction, line, end - 1)
}

pub spec fn Layer.on_line(self, direction: Direction, line: Int, y: Int) -> Int {
  @at(line - line_start(@frame, direction, y), y)
}

pub spec fn Layer.is_at_most(self, most: Int) -> Bool {
  every y in 0..@frame.height {
    every x in 0..@frame.width { 0 <= @at(x, y) <= most }
  }
}

pub proof fn sum_of_bytes(layer: Layer, direction: Direction, line: Int, end: Int) {
  require layer.is_at_most(255), 0 <= end
  decreases end
  claim 0 <= layer.sum_above(direction, line, end) <= 255 * end

  if end > 0 { sum_of_bytes(layer, direction, line, end - 1) }
}

pub proof fn sum_of_bits(layer: Layer, direction: Direction, line: Int, end: Int) {
  require layer.is_at_most(1), 0 <= end
  decreases end
  claim 0 <= layer.sum_above(direction, line, end) <= end

  if end > 0 { sum_of_bits(layer, direction, line, end - 1) }
}

proof fn rows_add_nothing(layer: Layer, direction: Direction, line: Int, from: Int, to: Int) {
  require 0 <= from <= to
  require every y in from..to { not meets(layer.frame, direction, y, line, line + 1) }
  decreases to - from
  claim layer.sum_above(direction, line, to) == layer.sum_above(direction, line, from)

  if from < to { rows_add_nothing(layer, direction, line, from, to - 1) }
}

// These two let a loop add up the lines from `first` up to `end` by visiting just the rows that
// cross them.
pub proof fn sums_start_at_zero(
  layer: Layer,
  direction: Direction,
  first: Int,
  end: Int,
  rows: Crossing,
) {
  require rows.covers(layer.frame, direction, first, end)
  claim every line in first..end {
    layer.sum_above(direction, line, rows.row(layer.frame, direction, 0)) == 0
  } by {
    rows_add_nothing(layer, direction, line, 0, rows.row(layer.frame, direction, 0))
  }
}

pub proof fn sums_gain_a_row(
  layer: Layer,
  direction: Direction,
  first: Int,
  end: Int,
  rows: Crossing,
  step: Int,
) {
  require rows.covers(layer.frame, direction, first, end), 0 <= step < rows.count

  spec y = rows.row(layer.frame, direction, step)
  spec next = rows.row(layer.frame, direction, step + 1)
  claim every line in first..end {
    layer.sum_above(direction, line, next)
      == layer.sum_above(direction, line, y) + layer.on_line(direction, line, y)
  } by {
    geometry.between_rows(layer.frame, direction, first, end, rows, step)
    rows_add_nothing(layer, direction, line, y + 1, next)
  }
}

pub proof fn sums_differ_in_one_row(
  a: Layer,
  b: Layer,
  direction: Direction,
  line: Int,
  row: Int,
  end: Int,
) {
  require 0 <= row, 0 <= end
  require every y in 0..end {
    y == row or a.on_line(direction, line, y) == b.on_line(direction, line, y)
  }

  decreases end
  claim a.sum_above(direction, line, end) - b.sum_above(direction, line, end)
    == if row < end {
      a.on_line(direction, line, row) - b.on_line(direction, line, row)
    } else {
      0
    }

  if end > 0 { sums_differ_in_one_row(a, b, direction, line, row, end - 1) }
}
