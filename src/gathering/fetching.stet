// Fetches just the sums that peeling reads its pixels off. They aren't hashed here.
part of gathering

// Reading this many bytes that aren't wanted takes about as long as starting another read.
const largest_gap = 4096

// About how many pixels a core fetches before they're placed.
const job_size = 128 * 1024

// Some of the spots of one shadow.
data Job { shadow: Size, start: Size, end: Size }

fn Hand.read_spots(self, plan: Plan) -> View {
  claim if succeeds { result.grid == plan.grid and result.known == plan.known }

  spots = peeling.spots(plan)
  originals = plan.directions.map(direction => {
    @entries.find_where(entry => entry.direction == direction)
      else panic("a file has each direction")
  })

  per_job = job_size.ceil_div(plan.grid.lanes)
  var jobs = List<Job>()
  for shadow, list in spots {
    for start in 0..list.size by per_job {
      jobs.push(Job { shadow, start, end: min(start + per_job, list.size) })
    }
  }

  var placed = View.blank(plan.grid, plan.known)
  for batch in jobs.chunks(8 * cores.count()) {
    found = cores.map(batch, job => {
      wanted = spots[job.shadow][job.start..job.end]
      opened = @entries[originals[job.shadow]].source.open()
      lowest = @read_bundles(opened, plan.grid, plan.directions[job.shadow], wanted)
      peeling.Fetched { spots: wanted, lowest }
    })

    peeling.place(found, edit placed)
  }

  placed
}

// Returns the lowest byte of each sum in the spots' bundles. Those that are close together are
// taken in one read.
fn Hand.read_bundles(
  self,
  opened: OpenSource,
  grid: Grid,
  direction: Direction,
  spots: [Spot],
) -> List<u8> {
  var lowest = List<u8>(), buffer = List<u8>(), first = 0
  lowest.reserve(spots.size * grid.lanes)
  while first < spots.size {
    start = 4 * spots[first].line(grid, direction)
    var end = start + 4 * grid.lanes, count = 1
    while first + count < spots.size and end - start < piece_size {
      next = 4 * spots[first + count].line(grid, direction)
      if next - end > largest_gap { break }
      (end, count) = (next + 4 * grid.lanes, count + 1)
    }

    // The file's last bundle may be short. If more than that is missing, `verify` will say so.
    buffer.grow_to(end - start, 0)
    _ = opened.read_at(@head.sums_start() + start, edit buffer[..end - start])
    peeling.add_lowest_bytes(
      grid,
      direction,
      spots[first..first + count],
      buffer[..end - start],
      edit lowest,
    )
    first += count
  }

  lowest
}
