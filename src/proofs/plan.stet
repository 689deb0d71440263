part of plan

spec fn are_end_to_end(cells: Frame, slopes: [Direction], starts: [Size]) -> Bool {
  starts.size == slopes.size + 1
    and (every shadow, slope in slopes {
      starts[shadow + 1] == starts[shadow] + line_count(cells, slope)
    })
    and every later in 0..starts.size {
      every earlier in 0..later { starts[earlier] <= starts[later] }
    }
}

spec fn row_start_at(cells: Frame, slopes: [Direction], starts: [Size], at: Int) -> Int {
  opaque

  if at < 0 or slopes.size == 0 or starts.size < slopes.size { return 0 }
  starts[at % slopes.size] + line_start(cells, slopes[at % slopes.size], at / slopes.size)
}

proof fn row_start_is_there(
  cells: Frame,
  slopes: [Direction],
  starts: [Size],
  y: Int,
  shadow: Int,
) {
  require 0 <= y < cells.height, 0 <= shadow < slopes.size, starts.size >= slopes.size
  claim row_start_at(cells, slopes, starts, y * slopes.size + shadow)
    == starts[shadow] + line_start(cells, slopes[shadow], y)
  claim 0 <= line_start(cells, slopes[shadow], y) <= line_count(cells, slopes[shadow]) - cells.width
}

spec fn zeros(cells: Frame) -> Layer {
  opaque

  claim result.frame == cells
  claim every y in 0..cells.height {
    every x in 0..cells.width { result.at(x, y) == 0 }
  }

  Layer.of(cells, (_, _) => 0)
}

spec fn ones(cells: Frame) -> Layer {
  opaque

  claim result.frame == cells
  claim every y in 0..cells.height {
    every x in 0..cells.width { result.at(x, y) == 1 }
  }

  Layer.of(cells, (_, _) => 1)
}

// The layer with a value in `count` cells of a row.
spec fn with_run(grid: Layer, start: Int, row: Int, count: Int, value: Int) -> Layer {
  opaque

  claim result.frame == grid.frame
  claim every y in 0..grid.frame.height {
    every x in 0..grid.frame.width {
      result.at(x, y) == if y == row and start <= x < start + count { value } else { grid.at(x, y) }
    }
  }

  Layer.of(grid.frame, (x, y) => if y == row and start <= x < start + count {
    value
  } else {
    grid.at(x, y)
  })
}

spec fn without(left: Layer, x: Int, y: Int, count: Int) -> Layer { with_run(left, x, y, count, 0) }

spec fn Order.with_turn(self, step: Step, turn: Int) -> Order {
  Order { ..self, turns: with_run(@turns, step.x, step.y, 1, turn) }
}

// What the tallies hold.

spec fn tally_for(left: Layer, slope: Direction, line: Int) -> Int {
  tally_above(left, slope, line, left.frame.height)
}

spec fn tally_above(left: Layer, slope: Direction, line: Int, end: Int) -> Int {
  opaque

  claim if end == 0 { result == 0 }

  (left.sum_above(slope, line, end) + 65_536 * rows_above(left, slope, line, end)).floor_mod(
    1 << 32
  )
}

spec fn rows_above(left: Layer, slope: Direction, line: Int, end: Int) -> Int {
  decreases end

  if end <= 0 { return 0 }
  rows_above(left, slope, line, end - 1)
    + if left.on_line(slope, line, end - 1) == 0 { 0 } else { end - 1 }
}

spec fn Lines.are_counted(self, shadow: Int, tallies: [Tally], left: Layer) -> Bool {
  0 <= shadow < @slopes.size
    and tallies.size == @starts[@slopes.size]
    and every line in @starts[shadow]..@starts[shadow + 1] {
      tallies[line] == tally_for(left, @slopes[shadow], line - @starts[shadow])
    }
}

spec fn Lines.are_same_but_for(self, shadow: Int, before: [Tally], after: [Tally]) -> Bool {
  0 <= shadow < @slopes.size and before.size == after.size and every line, tally in after {
    @starts[shadow] <= line < @starts[shadow + 1] or tally == before[line]
  }
}

proof fn tally_is_a_sum(y: u16) { claim tally_of(y) == 1 + 65_536 * y }

proof fn tally_gains_a_row(left: Layer, slope: Direction, line: Int, y: u16, tally: Tally) {
  require tally == tally_above(left, slope, line, y), 0 <= left.on_line(slope, line, y) <= 1
  claim tally_above(left, slope, line, y + 1)
    == if left.on_line(slope, line, y) == 1 { tally +% tally_of(y) } else { tally }
}

proof fn few_cells_are_plain(left: Layer, slope: Direction, line: Int, end: Int) {
  require left.is_at_most(1), 0 <= end
  decreases end

  spec count = left.sum_above(slope, line, end)
  spec row = rows_above(left, slope, line, end)
  claim 0 <= count <= end
  claim if count == 0 {
    row == 0 and every y in 0..end { left.on_line(slope, line, y) == 0 }
  }

  claim if count == 1 {
    0 <= row < end
      and left.on_line(slope, line, row) == 1
      and every y in 0..end { y == row or left.on_line(slope, line, y) == 0 }
  }

  if end > 0 { few_cells_are_plain(left, slope, line, end - 1) }
}

proof fn tally_names_the_last_row(left: Layer, slope: Direction, line: Int, tally: Tally) {
  require left.is_at_most(1), tally == tally_for(left, slope, line), u16.wrap(tally) == 1

  spec row = Int(tally >> 16)
  claim row < left.frame.height and left.on_line(slope, line, row) == 1
  claim every y in 0..left.frame.height { y == row or left.on_line(slope, line, y) == 0 }

  few_cells_are_plain(left, slope, line, left.frame.height)
  unfold tally_above(left, slope, line, left.frame.height)
}

proof fn line_loses_a_cell(
  left: Layer,
  slope: Direction,
  line: Int,
  x: Int,
  y: Int,
  count: Int,
  end: Int,
) {
  require 0 <= x, x + count <= left.frame.width, 0 <= y < left.frame.height, 0 <= end
  require every column in x..x + count { left.at(column, y) == 1 }
  decreases end

  spec after = without(left, x, y, count)
  spec is_hit = y < end and x <= line - line_start(left.frame, slope, y) < x + count
  claim after.sum_above(slope, line, end)
    == left.sum_above(slope, line, end) - if is_hit { 1 } else { 0 }
  claim rows_above(after, slope, line, end)
    == rows_above(left, slope, line, end) - if is_hit { y } else { 0 }

  if end > 0 { line_loses_a_cell(left, slope, line, x, y, count, end - 1) }
}

proof fn run_is_subtracted(
  lines: Lines,
  shadow: Int,
  left: Layer,
  x: Int,
  y: u16,
  count: Int,
  before: [Tally],
  after: [Tally],
) {
  require lines.are_counted(shadow, before, left),
    left.frame == lines.cells,
    before.size == after.size
  require 0 <= x, x + count <= left.frame.width, y < left.frame.height
  require every column in x..x + count { left.at(column, y) == 1 }

  spec first = lines.starts[shadow] + line_start(lines.cells, lines.slopes[shadow], y) + x

  require every line, tally in after {
    tally == if first <= line < first + count { before[line] -% tally_of(y) } else { before[line] }
  }

  claim lines.are_counted(shadow, after, without(left, x, y, count))
  claim lines.are_same_but_for(shadow, before, after)

  row_start_is_there(lines.cells, lines.slopes, lines.starts, y, shadow)
  tally_is_a_sum(y)
  (slope, start, height) = (lines.slopes[shadow], lines.starts[shadow], left.frame.height)
  prove every line in start..lines.starts[shadow + 1] {
    after[line] == tally_for(without(left, x, y, count), slope, line - start)
  } by {
    line_loses_a_cell(left, slope, line - start, x, y, count, height)
    prove before[line] == tally_above(left, slope, line - start, height)
  }
}

// What the peeler keeps true.

// Only known cells have been subtracted, and the steps from `next` on haven't been.
spec fn Found.awaits(self, lines: Lines, left: Layer, next: Int, lanes: Known) -> Bool {
  awaits(@order, @steps, @known, lines, left, next, lanes)
}

spec fn awaits(
  order: Order,
  steps: [Step],
  known: [Known],
  lines: Lines,
  left: Layer,
  next: Int,
  lanes: Known,
) -> Bool {
  order.cells == lines.cells
    and order.slopes == lines.slopes
    and left.frame == lines.cells
    and left.is_at_most(1)
    and lanes is not :nothing
    and 0 <= next <= steps.size
    and (every y in 0..lines.cells.height {
      every x in 0..lines.cells.width {
        left.at(x, y) == 1 or order.mark(known, x, y).covers(lanes)
      }
    })
    and every index in next..steps.size {
      step = steps[index]
      left.at(step.x, step.y) == 1 and order.mark(known, step.x, step.y) == lanes
    }
}

spec fn Peeler.is_ready(self, lines: Lines, next: Int, lanes: Known) -> Bool {
  @found.awaits(lines, @left, next, lanes)
    and every shadow in 0..lines.slopes.size { lines.are_counted(shadow, @tallies, @left) }
}

spec fn Peeler.can_subtract(
  self,
  lines: Lines,
  x: Int,
  y: Int,
  count: Int,
  next: Int,
  lanes: Known,
) -> Bool {
  @left.frame == lines.cells
    and lines.cells.has(x, y)
    and 1 <= count <= lines.cells.width - x
    and (every column in x..x + count { @left.at(column, y) == 1 })
    and @found.awaits(lines, without(@left, x, y, count), next, lanes)
    and every shadow in 0..lines.slopes.size { lines.are_counted(shadow, @tallies, @left) }
}

// Some cells have been subtracted from the first `done` shadows, which leaves `after` in those.
spec fn Peeler.is_halfway(self, lines: Lines, done: Int, after: Layer) -> Bool {
  every shadow in 0..lines.slopes.size {
    if shadow < done {
      lines.are_counted(shadow, @tallies, after)
    } else {
      lines.are_counted(shadow, @tallies, @left)
    }
  }
}

spec fn is_run(steps: [Step], first: Int, count: Int, x: Int, y: Int) -> Bool {
  0 <= first and first + count <= steps.size and every index in first..first + count {
    steps[index].x == x + index - first and steps[index].y == y
  }
}

proof fn run_can_go(
  found: Found,
  lines: Lines,
  left: Layer,
  next: Int,
  lanes: Known,
  count: Int,
  x: Int,
  y: Int,
) {
  require found.awaits(lines, left, next, lanes), count >= 1, is_run(found.steps, next, count, x, y)
  claim lines.cells.has(x, y) and x + count <= lines.cells.width
  claim every column in x..x + count { left.at(column, y) == 1 }
  claim found.awaits(lines, without(left, x, y, count), next + count, lanes)

  prove every column in x..x + count {
    left.at(column, y) == 1
      and found.order.mark(found.known, column, y) == lanes
      and found.order.turns.at(column, y) <= next + count
  } by {
    prove found.steps[next + column - x].x == column
  }
}

// Marking a cell that was unknown leaves the other cells, and the steps so far, as they were.
proof fn marking_is_harmless(found: Found, later: Order, x: Int, y: Int, lanes: Known) {
  spec order = found.order

  require order.cells.has(x, y), order.mark(found.known, x, y) is :nothing
  require later.cells == order.cells, later.slopes == order.slopes
  require every row in 0..order.cells.height {
    every column in 0..order.cells.width {
      (column == x and row == y) or later.turns.at(column, row) == order.turns.at(column, row)
    }
  }

  spec known = found.known.with_item_at(y * order.cells.width + x, lanes)
  claim 0 <= y * order.cells.width + x < found.known.size
  claim every row in 0..order.cells.height {
    every column in 0..order.cells.width {
      later.mark(known, column, row)
        == if column == x and row == y { lanes } else { order.mark(found.known, column, row) }
    }
  }

  claim every step in found.steps {
    not (step.x == x and step.y == y) and later.is_last_on_its_line(known, step)
  }

  prove order.is_accounted_for(found.steps, found.known, x, y)
}

proof fn step_is_explained(
  found: Found,
  lines: Lines,
  left: Layer,
  next: Int,
  lanes: Known,
  step: Step,
) {
  require found.awaits(lines, left, next, lanes), step.shadow < lines.slopes.size
  require lines.cells.has(step.x, step.y), found.order.mark(found.known, step.x, step.y) is :nothing

  spec slope = lines.slopes[step.shadow]
  spec line = line_start(lines.cells, slope, step.y) + step.x

  require every y in 0..lines.cells.height { y == step.y or left.on_line(slope, line, y) == 0 }

  spec order = found.order.with_turn(step, found.steps.size + 1)
  spec known = found.known.with_item_at(step.y * lines.cells.width + step.x, lanes)
  claim 0 <= step.y * lines.cells.width + step.x < found.known.size
  claim order.explains(found.steps + [step], known)
  claim awaits(order, found.steps + [step], known, lines, left, next, lanes)

  marking_is_harmless(found, order, step.x, step.y, lanes)

  prove order.is_last_on_its_line(known, step)
}

proof fn last_cell_is_explained(found: Found, lines: Lines, left: Layer, next: Int, y: Int) {
  spec x = lines.cells.width - 1

  require found.awaits(lines, left, next, :short_lanes)
  require 0 <= y < lines.cells.height, found.order.mark(found.known, x, y) is :nothing

  spec known = found.known.with_item_at(y * lines.cells.width + x, Known.short_lanes)
  claim 0 <= y * lines.cells.width + x < found.known.size
  claim found.order.explains(found.steps, known) and left.at(x, y) == 1
  claim awaits(found.order, found.steps, known, lines, without(left, x, y, 1), next, :short_lanes)

  marking_is_harmless(found, found.order, x, y, :short_lanes)
}
