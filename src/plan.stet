// Works out which pixels peeling reveals, in what order, and from which sums. That depends on the
// directions alone, so it's done before any sum is read, and once for a whole cell (bundles.stet).
part proofs/plan

import ./bundles { Grid }
import ./geometry { Direction, Frame, first_line, line_count, line_start }
import ./layer { Layer }

// Which of a cell's lanes are known. The short ones have fewer pixels, so more of them peel.
pub type Known = nothing | short_lanes | everything

// The cell at (x, y) is the last unknown one on its line in this shadow, and is read off from
// there.
pub data Step { x: u16, y: u16, shadow: u16 }

pub type Plan {
  pub readonly grid: Grid,
  pub readonly directions: List<Direction>,  // Those that the steps may use.
  pub readonly steps: List<Step>,
  // The first steps are for all lanes, and the rest for short ones.
  pub readonly shared_steps: Size,
  pub readonly known: List<Known>,  // For each cell, row by row, after the last step.
  pub readonly order: ProofOnly<Order>,
}
  claim @order.cells == @grid.cells() and @order.explains(@steps, @known)
  claim @order.slopes.size == @directions.size
  claim every index, direction in @directions {
    @grid.suits(direction) and @order.slopes[index] == @grid.slope(direction)
  }

// For each cell, `turns` has the number of the step that reads it off, from 1, or else 0.
pub spec data Order { cells: Frame, slopes: List<Direction>, turns: Layer }

// Nothing is marked as known unless a step reads it off, as the last unknown cell on its line. The
// exception is the short lanes of a row's last cell, which have no pixels.
pub spec fn Order.explains(self, steps: [Step], known: [Known]) -> Bool {
  @turns.frame == @cells
    and known.size == @cells.area()
    and (every index, step in steps {
      @cells.has(step.x, step.y)
        and @turns.at(step.x, step.y) == index + 1
        and @is_last_on_its_line(known, step)
    })
    and every y in 0..@cells.height {
      every x in 0..@cells.width { @is_accounted_for(steps, known, x, y) }
    }
}

pub spec fn Order.is_accounted_for(self, steps: [Step], known: [Known], x: Int, y: Int) -> Bool {
  turn = @turns.at(x, y)
  if turn == 0 {
    @mark(known, x, y) is :nothing or (@mark(known, x, y) is :short_lanes and x == @cells.width - 1)
  } else {
    1 <= turn <= steps.size
      and steps[turn - 1].x == x
      and steps[turn - 1].y == y
      and @mark(known, x, y) is not :nothing
  }
}

// The line's other cells have earlier turns, and are known in all the lanes that this one is.
pub spec fn Order.is_last_on_its_line(self, known: [Known], step: Step) -> Bool {
  opaque

  slope = @slopes.get(step.shadow) else return false
  line = line_start(@cells, slope, step.y) + step.x
  every y in 0..@cells.height {
    x = line - line_start(@cells, slope, y)
    if y != step.y and @cells.has(x, y) {
      @turns.at(x, y) < @turns.at(step.x, step.y)
        and @mark(known, x, y).covers(@mark(known, step.x, step.y))
    }
  }
}

pub spec fn Order.mark(self, known: [Known], x: Int, y: Int) -> Known {
  known.get(y * @cells.width + x) else :nothing
}

pub spec fn Known.covers(self, lanes: Known) -> Bool {
  self is :everything or (self is :short_lanes and lanes is :short_lanes)
}

// Finds a line with one unknown cell, reads that off, subtracts it from every shadow, and carries
// on until no such line is left. Once there are enough directions, the rest aren't needed.
pub fn Plan.new(frame: Frame, all_directions: [Direction]) -> Plan {
  claim result.grid.frame == frame
  claim every direction in all_directions { result.grid.suits(direction) }
  claim result.directions.is_prefix_of(all_directions)

  grid = Grid(frame, all_directions)
  directions = all_directions[..needed_count(frame, all_directions)]
  lines = Lines(grid.cells(), directions.map(direction => grid.slope(direction)))
  var peeler = Peeler(lines)
  peeler.carry_on(lines, 0, :everything)
  shared_steps = peeler.found.steps.size
  if grid.long_lanes() < grid.lanes {
    peeler.skip_last_column(lines)
    peeler.carry_on(lines, shared_steps, :short_lanes)
  }

  Found { steps, known, order } = take peeler.found
  Plan { grid, directions, steps, shared_steps, known, order }
}

// How many of the first directions it takes to meet Katz's criterion, or all, if they don't.
fn needed_count(frame: Frame, directions: [Direction]) -> Size {
  claim result <= directions.size

  var across = 0, down = 0
  for index, direction in directions {
    (across, down) = (across + direction.p.abs(), down + direction.q)
    if across >= frame.width or down >= frame.height { return index + 1 }
  }

  directions.size
}

// A line's unknown cells: how many there are in the lower half, and the sum of their rows in the
// upper half. That sum wraps, but subtracting undoes it. So when the count is down to 1, what's
// left is the last cell's row, which spares us a walk along the line to find it.
type Tally = u32

fn tally_of(y: u16) -> Tally { 1 | (u32(y) << 16) }

// Numbers the lines of all the shadows, end to end.
type Lines {
  cells: Frame,
  slopes: List<Direction>,
  starts: List<Size>,      // Where each shadow's lines start, and where the last one's end.
  row_starts: List<Size>,  // The line of each row's first cell, by row and then by shadow.
}
  claim are_end_to_end(@cells, @slopes, @starts)
  claim @row_starts.size == @cells.height * @slopes.size
  claim every at, start in @row_starts { start == row_start_at(@cells, @slopes, @starts, at) }

fn Lines.new(cells: Frame, take slopes: List<Direction>) -> Lines {
  claim result.cells == cells and result.slopes == slopes

  var starts: List<Size> = [0], row_starts = List<Size>()
  for done, slope in slopes {
    invariant are_end_to_end(cells, slopes[..done], starts)

    starts.push(starts[done] + line_count(cells, slope))
  }

  for y in 0..cells.height {
    invariant row_starts.size == y * slopes.size
    invariant every at, start in row_starts { start == row_start_at(cells, slopes, starts, at) }

    for shadow, slope in slopes {
      row_starts.push(starts[shadow] + first_line(cells, slope, y))
    }
  }

  Lines { cells, slopes, starts, row_starts }
}

// In this shadow, the cell (x, y) is on line `row_start(shadow, y) + x`.
inline fn Lines.row_start(self, shadow: Size, y: Size) -> Size {
  proved require shadow < @slopes.size, y < @cells.height
  claim result == @starts[shadow] + line_start(@cells, @slopes[shadow], y)
  claim @starts[shadow] <= result and result + @cells.width <= @starts[shadow + 1]

  proof row_start_is_there(@cells, @slopes, @starts, y, shadow)
  @row_starts[y * @slopes.size + shadow]
}

// The cells that have been read off so far.
type Found { steps: List<Step>, known: List<Known>, order: ProofOnly<Order> }
  claim @order.explains(@steps, @known)

// Several lines may come down to the same cell, and only the first gets a step. `left` has a 1 for
// each cell that's still in the tally, and the steps from `next` on are among those.
inline fn Found.read_off(
  edit self,
  lines: Lines,
  shadow: Size,
  line: Size,
  tally: Tally,
  lanes: Known,
  left: ProofOnly<Layer>,
  next: ProofOnly<Int>,
) {
  proved require @awaits(lines, left, next, lanes), shadow < lines.slopes.size
  proved require tally == tally_for(left, lines.slopes[shadow], line - lines.starts[shadow])
  claim @awaits(lines, left, next, lanes) and (old @steps).is_prefix_of(@steps)

  if u16.wrap(tally) != 1 { return }
  y = Int(tally >> 16)
  proof tally_names_the_last_row(left, lines.slopes[shadow], line - lines.starts[shadow], tally)
  x = line - lines.row_start(shadow, y)
  if @known[y * lines.cells.width + x] is :nothing {
    step = Step { x: u16(x), y: u16(y), shadow: u16(shadow) }
    proof step_is_explained(self, lines, left, next, lanes, step)
    @order = proof_only(@order.with_turn(step, @steps.size + 1))
    @known[y * lines.cells.width + x] = lanes
    @steps.push(step)
  }
}

// `left` has a 1 for each cell that hasn't been subtracted from the tallies.
type Peeler { tallies: List<Tally>, found: Found, left: ProofOnly<Layer> }

// Starts with a step for each cell that's alone on a line.
fn Peeler.new(lines: Lines) -> Peeler {
  claim result.is_ready(lines, 0, :everything)

  spec left = ones(lines.cells)
  var tallies = List.filled(lines.starts[lines.slopes.size], u32(0))
  for shadow in 0..lines.slopes.size {
    invariant every done in 0..shadow { lines.are_counted(done, tallies, left) }
    invariant every line in lines.starts[shadow]..tallies.size { tallies[line] == 0 }

    count_cells(lines, shadow, edit tallies)
  }

  var found = Found {
    steps: [],
    known: List.filled(lines.cells.area(), Known.nothing),
    order: proof_only(
      Order { cells: lines.cells, slopes: lines.slopes, turns: zeros(lines.cells) }
    ),
  }

  for shadow in 0..lines.slopes.size {
    invariant found.awaits(lines, left, 0, :everything)

    for line in lines.starts[shadow]..lines.starts[shadow + 1] {
      found.read_off(
        lines,
        shadow,
        line,
        tallies[line],
        :everything,
        proof_only(left),
        proof_only(0),
      )
    }
  }

  Peeler { tallies, found, left: proof_only(left) }
}

// Adds every cell to its line in one shadow.
fn count_cells(lines: Lines, shadow: Size, edit tallies: [Tally]) {
  proved require shadow < lines.slopes.size, tallies.size == lines.starts[lines.slopes.size]
  proved require every line in lines.starts[shadow]..lines.starts[shadow + 1] { tallies[line] == 0 }
  claim lines.are_counted(shadow, tallies, ones(lines.cells))
    and lines.are_same_but_for(shadow, old tallies, tallies)

  spec (all, slope, start) = (ones(lines.cells), lines.slopes[shadow], lines.starts[shadow])
  for y in 0..lines.cells.height {
    invariant every line in start..lines.starts[shadow + 1] {
      tallies[line] == tally_above(all, slope, line - start, y)
    }

    first = lines.row_start(shadow, y)
    spec before = tallies
    for edit tally in tallies[first..first + lines.cells.width] {
      tally = tally +% tally_of(u16(y))
    }

    prove every line in start..lines.starts[shadow + 1] {
      tallies[line] == tally_above(all, slope, line - start, y + 1)
    } by {
      tally_gains_a_row(all, slope, line - start, u16(y), before[line])
    }
  }
}

// The short lanes have no pixel in a row's last cell, so for them it's as good as known.
fn Peeler.skip_last_column(edit self, lines: Lines) {
  proved require @is_ready(lines, @found.steps.size, :everything)
  claim @is_ready(lines, old @found.steps.size, :short_lanes)

  spec next = @found.steps.size
  x = lines.cells.width - 1
  for y in 0..lines.cells.height {
    if @found.known[y * lines.cells.width + x] is :nothing {
      proof last_cell_is_explained(@found, lines, @left, next, y)
      @found.known[y * lines.cells.width + x] = :short_lanes
      @subtract(lines, u16(x), u16(y), :short_lanes, proof_only(next))
    }
  }
}

// Subtracts the cells of the steps from `first` on, including those of the steps that this leads
// to.
fn Peeler.carry_on(edit self, lines: Lines, first: Size, lanes: Known) {
  proved require @is_ready(lines, first, lanes)
  claim @is_ready(lines, @found.steps.size, lanes)

  var next = first
  while next < @found.steps.size {
    invariant @is_ready(lines, next, lanes)

    Step { x, y, .. } = @found.steps[next]

    // Narrow cells mostly come in runs along a row, whose lines are neighbors too.
    var count = 1
    while @found.steps.get(next + count) is some(step)
        and step.y == y
        and step.x == Int(x) + count {
      invariant count >= 1 and is_run(@found.steps, next, count, x, y)

      count += 1
    }

    if count < 4 {
      if @tallies.size > cached_tallies and @found.steps.get(next + 3) is some(later) {
        @prefetch(lines, later)
      }

      for offset in 0..count {
        proof run_can_go(@found, lines, @left, next + offset, lanes, 1, x + offset, y)
        @subtract(lines, u16(Int(x) + offset), y, lanes, proof_only(next + offset + 1))
      }
    } else {
      proof run_can_go(@found, lines, @left, next, lanes, count, x, y)
      @subtract_run(lines, x, y, count, lanes, proof_only(next + count))
    }

    next += count
  }
}

// About as many as a core's own cache holds.
const cached_tallies = 256 * 1024

inline fn Peeler.prefetch(self, lines: Lines, step: Step) {
  row = Int(step.y) * lines.slopes.size
  for start in lines.row_starts[row..row + lines.slopes.size] { @tallies.prefetch(start + step.x) }
}

// After this, the steps from `next` on are those that are yet to be subtracted.
simd fn Peeler.subtract_run(
  edit self,
  lines: Lines,
  x: u16,
  y: u16,
  count: Size,
  lanes: Known,
  next: ProofOnly<Int>,
) {
  proved require @can_subtract(lines, x, y, count, next, lanes)
  claim @is_ready(lines, next, lanes)

  spec after = without(@left, x, y, count)
  for shadow in 0..lines.slopes.size {
    invariant @is_halfway(lines, shadow, after) and @found.awaits(lines, after, next, lanes)

    first = lines.row_start(shadow, y) + x
    spec before = @tallies
    lone_count = subtract_each(edit @tallies[first..first + count], y)
    proof run_is_subtracted(lines, shadow, @left, x, y, count, before, @tallies)
    if lone_count == 0 { continue }
    for line in first..first + count {
      @found.read_off(lines, shadow, line, @tallies[line], lanes, proof_only(after), next)
    }
  }

  @left = proof_only(after)
}

// Returns how many of the lines are down to one cell.
inline fn subtract_each(edit tallies: [Tally], y: u16) -> u32 {
  claim every line, tally in tallies { tally == (old tallies)[line] -% tally_of(y) }

  var lone_count: u32 = 0
  for edit tally in tallies {
    tally = tally -% tally_of(y)
    lone_count = lone_count +% if tally & 0xffff == 1 { 1 } else { 0 }
  }

  lone_count
}

inline fn Peeler.subtract(
  edit self,
  lines: Lines,
  x: u16,
  y: u16,
  lanes: Known,
  next: ProofOnly<Int>,
) {
  proved require @can_subtract(lines, x, y, 1, next, lanes)
  claim @is_ready(lines, next, lanes) and (old @found.steps).is_prefix_of(@found.steps)

  spec after = without(@left, x, y, 1)
  for shadow in 0..lines.slopes.size {
    invariant @is_halfway(lines, shadow, after) and @found.awaits(lines, after, next, lanes)

    line = lines.row_start(shadow, y) + x
    spec before = @tallies
    @tallies[line] = @tallies[line] -% tally_of(y)
    proof run_is_subtracted(lines, shadow, @left, x, y, 1, before, @tallies)
    @found.read_off(lines, shadow, line, @tallies[line], lanes, proof_only(after), next)
  }

  @left = proof_only(after)
}
