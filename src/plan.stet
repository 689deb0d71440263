// Works out which pixels peeling reveals, in what order, and from which sums. That depends on the
// directions alone, so it's done before any sum is read, and once for a whole cell (bundles.stet).
import ./bundles { Grid }
import ./geometry { Direction, Frame, first_line, line_count }

// Which of a cell's lanes are known. The short ones have fewer pixels, so more of them peel.
pub type Known = nothing | short_lanes | everything

// The cell at (x, y) is the last unknown one on its line in this shadow, and is read off from
// there.
pub data Step { x: u16, y: u16, shadow: u16 }

pub type Plan {
  pub readonly grid: Grid,
  pub readonly directions: List<Direction>,  // Those that the steps may use.
  pub readonly steps: List<Step>,
  // The first steps are for all lanes, and the rest for short ones.
  pub readonly shared_steps: Size,
  pub readonly known: List<Known>,  // For each cell, row by row, after the last step.
}

// Finds a line with one unknown cell, reads that off, subtracts it from every shadow, and carries
// on until no such line is left. Once there are enough directions, the rest aren't needed.
pub fn Plan.new(frame: Frame, all_directions: [Direction]) -> Plan {
  claim result.grid.frame == frame
    and every direction in all_directions { result.grid.suits(direction) }

  grid = Grid(frame, all_directions)
  directions = all_directions[..needed_count(frame, all_directions)]
  cells = grid.cells()
  var peeler = Peeler(cells, directions.map(direction => grid.slope(direction)))
  peeler.carry_on(0, :everything)
  shared_steps = peeler.steps.size

  // The short lanes have no pixel in a row's last cell, so for them it's as good as known.
  if grid.long_lanes() < grid.lanes {
    x = cells.width - 1
    for y in 0..cells.height {
      if peeler.known[y * cells.width + x] is :nothing {
        peeler.known[y * cells.width + x] = :short_lanes
        peeler.subtract(u16(x), u16(y), :short_lanes)
      }
    }

    peeler.carry_on(shared_steps, :short_lanes)
  }

  Plan { grid, directions, steps: take peeler.steps, shared_steps, known: take peeler.known }
}

// How many of the first directions it takes to meet Katz's criterion, or all, if they don't.
fn needed_count(frame: Frame, directions: [Direction]) -> Size {
  claim result <= directions.size

  var across = 0, down = 0
  for index, direction in directions {
    (across, down) = (across + direction.p.abs(), down + direction.q)
    if across >= frame.width or down >= frame.height { return index + 1 }
  }

  directions.size
}

// A line's unknown cells: how many there are in the lower half, and the sum of their rows in the
// upper half. That sum wraps, but subtracting undoes it. So when the count is down to 1, what's
// left is the last cell's row, which spares us a walk along the line to find it.
type Tally = u32

fn tally_of(y: u16) -> Tally { 1 | (u32(y) << 16) }

type Peeler {
  width: geometry.Side,
  shadow_count: Size,
  tallies: List<Tally>,  // The lines of all the shadows, end to end.
  // In shadow s, the cell (x, y) is on line `row_starts[y * shadow_count + s] + x`.
  row_starts: List<Size>,
  known: List<Known>,
  steps: List<Step> = [],
}

// Starts with a step for each cell that's alone on a line.
fn Peeler.new(cells: Frame, slopes: [Direction]) -> Peeler {
  var peeler = Peeler {
    width: cells.width,
    shadow_count: slopes.size,
    tallies: List.filled(slopes.sum(slope => line_count(cells, slope)), u32(0)),
    row_starts: List.filled(cells.height * slopes.size, Size(0)),
    known: List.filled(cells.area(), Known.nothing),
  }

  var start = 0
  for shadow, slope in slopes {
    for y in 0..cells.height {
      first = start + first_line(cells, slope, y)
      peeler.row_starts[y * slopes.size + shadow] = first
      for edit tally in peeler.tallies[first..first + cells.width] {
        tally = tally +% tally_of(u16(y))
      }
    }

    end = start + line_count(cells, slope)
    for line in start..end { peeler.read_off(shadow, line, :everything) }
    start = end
  }

  peeler
}

// Subtracts the cells of the steps from `first` on, including those of the steps that this leads
// to.
fn Peeler.carry_on(edit self, first: Size, lanes: Known) {
  var next = first
  while next < @steps.size {
    Step { x, y, .. } = @steps[next]

    // Narrow cells mostly come in runs along a row, whose lines are neighbors too.
    var count = 1
    while @steps.get(next + count) is some(step) and step.y == y and step.x == Int(x) + count {
      count += 1
    }

    if count < 4 {
      if @tallies.size > cached_tallies and @steps.get(next + 3) is some(later) { @prefetch(later) }
      for offset in 0..count { @subtract(u16(Int(x) + offset), y, lanes) }
    } else {
      @subtract_run(x, y, count, lanes)
    }

    next += count
  }
}

// About as many as a core's own cache holds.
const cached_tallies = 256 * 1024

inline fn Peeler.prefetch(self, step: Step) {
  row = Int(step.y) * @shadow_count
  for start in @row_starts[row..row + @shadow_count] { @tallies.prefetch(start + step.x) }
}

simd fn Peeler.subtract_run(edit self, x: u16, y: u16, count: Size, lanes: Known) {
  for shadow in 0..@shadow_count {
    first = @row_starts[Int(y) * @shadow_count + shadow] + x
    var lone_count: u32 = 0
    for edit tally in @tallies[first..first + count] {
      tally = tally -% tally_of(y)
      lone_count = lone_count +% if tally & 0xffff == 1 { 1 } else { 0 }
    }

    if lone_count == 0 { continue }
    for line in first..first + count { @read_off(shadow, line, lanes) }
  }
}

inline fn Peeler.subtract(edit self, x: u16, y: u16, lanes: Known) {
  for shadow in 0..@shadow_count {
    line = @row_starts[Int(y) * @shadow_count + shadow] + x
    @tallies[line] = @tallies[line] -% tally_of(y)
    @read_off(shadow, line, lanes)
  }
}

// Several lines may come down to the same cell, and only the first gets a step.
inline fn Peeler.read_off(edit self, shadow: Size, line: Size, lanes: Known) {
  tally = @tallies[line]
  if u16.wrap(tally) != 1 { return }
  y = Int(tally >> 16)
  x = line - @row_starts[y * @shadow_count + shadow]
  if @known[y * @width + x] is :nothing {
    @known[y * @width + x] = lanes
    @steps.push(Step { x: u16(x), y: u16(y), shadow: u16(shadow) })
  }
}
