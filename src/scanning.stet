// Reads the whole of some files' sums, a piece at a time, and hashes and checks the same bytes.
import ./bundles { Grid }
import ./checking { allows_all, sums_padding }
import ./geometry { Direction, line_count }
import ./hashing { Hash, piece_size }
import ./sources { OpenSource }
import ./stopping
import ./view { View }

// One file's sums, as far as they've been read. A piece is some whole bundles.
pub type Scan {
  pub readonly opened: OpenSource,
  pub readonly sums_start: Size,
  pub readonly grid: Grid,
  pub readonly direction: Direction,
  pub readonly view: read View?,  // What the sums are checked against, if anything.
  pub readonly could_be_cast: Bool = true,
  pub readonly sums: ProofOnly<List<u8>> = proof_only([]),
  checked: Size = 0,  // The piece has the bundles from this one up to `end`.
  end: Size = 0,
  buffer: List<u8> = [],
  size: Size = 0,  // How much of the buffer the last piece filled.
}
  claim @grid.suits(@direction) and @checked <= @end <= @grid.bundle_count(@direction)
  claim @size <= @buffer.size and @sums_start <= 1 << 50
  claim if @view is some(view) { view.grid == @grid and checking.has_clean_blanks(view) }
  claim @checked == @end
    or 4 * (@grid.lines_before(@direction, @end) - @grid.lines_before(@direction, @checked))
        + sums_padding
      <= @buffer.size
  claim if @could_be_cast {
    first = @grid.lines_before(@direction, @checked)
    end = @grid.lines_before(@direction, @end)
    0 <= first <= end
      and @sums.size == 4 * end
      and (@checked == @end or @sums[4 * first..] == @buffer[..@size])
      and if @view is some(view) { allows_all(view, @direction, 0, first, @sums) }
  }

pub fn Scan.new(
  take opened: OpenSource,
  sums_start: Size,
  grid: Grid,
  direction: Direction,
  view: read View?,
) -> Scan {
  proved require grid.suits(direction), sums_start <= 1 << 50
  proved require if view is some(shown) { shown.grid == grid and checking.has_clean_blanks(shown) }
  claim identical(result.opened, opened) and result.sums_start == sums_start and result.grid == grid
  claim result.direction == direction and identical(result.view, view) and result.is_new()

  Scan { opened, sums_start, grid, direction, view }
}

pub spec fn Scan.is_new(self) -> Bool { @end == 0 and @sums.size == 0 and @could_be_cast }

spec fn Scan.is_same_job(self, other: Scan) -> Bool {
  identical(@opened, other.opened)
    and @sums_start == other.sums_start
    and @grid == other.grid
    and @direction == other.direction
    and identical(@view, other.view)
}

// If the file has a sum for each line, `sums` has the first `count` of them, and only a view can
// have found fault with them.
pub spec fn Scan.has_sums(self, count: Int) -> Bool {
  every contents: List<u8> {
    if @opened.holds(contents)
        and contents.size == @sums_start + 4 * line_count(@grid.frame, @direction) {
      0 <= @sums_start + 4 * count <= contents.size
        and 0 <= count
        and @sums == contents[@sums_start..@sums_start + 4 * count]
        and (@could_be_cast or @view is not none)
    }
  }
}

spec fn Scan.is_faithful(self) -> Bool { @has_sums(@grid.lines_before(@direction, @end)) }

fn Scan.is_done(self) -> Bool { @end == @grid.bundle_count(@direction) }

fn Scan.read_piece(edit self) {
  proved require @checked == @end
  claim never panics
  claim @is_same_job(old self)
  claim if succeeds { @sums == old @sums + @buffer[..@size] }
  claim every contents: List<u8> {
    from = @sums_start + 4 * @grid.lines_before(@direction, old @end)
    to = @sums_start + 4 * @grid.lines_before(@direction, @end)
    if succeeds
        and @opened.holds(contents)
        and contents.size == @sums_start + 4 * line_count(@grid.frame, @direction) {
      @sums_start <= from <= to <= contents.size
        and @buffer[..@size] == contents[from..to]
        and @could_be_cast == old @could_be_cast
    }
  }

  per_piece = (piece_size / 4).ceil_div(@grid.lanes)
  end = min(@end + per_piece, @grid.bundle_count(@direction))
  proof { bundles.bundles_are_in_order(@grid, @direction, @end, end) }

  from = 4 * @grid.bundle_start(@direction, @end)
  wanted = 4 * @grid.bundle_start(@direction, end) - from
  @buffer.grow_to(wanted + sums_padding, 0)
  size = if wanted == 0 { 0 } else { @opened.read_at(@sums_start + from, edit @buffer[..wanted]) }
  spec was = @sums
  (@end, @size) = (end, size)
  @sums = proof_only(@sums + @buffer[..size])

  // The file has shrunk since its head was read.
  if size < wanted { @could_be_cast = false }
  proof if @could_be_cast and @view is some(view) {
    checking.more_sums_change_nothing(
      view,
      @direction,
      @grid.lines_before(@direction, @checked),
      was,
      @sums,
    )
  }
}

fn Scan.check_piece(edit self) {
  claim never panics
  claim @is_same_job(old self) and @sums == old @sums and @checked == @end == old @end
  claim @view is not none or @could_be_cast == old @could_be_cast

  if @could_be_cast and @checked < @end and @view is some(view) {
    is_allowed = checking.could_cast(view, @direction, @checked, @end, @buffer)

    @could_be_cast = is_allowed
  }

  @checked = @end
}

// Reads a few files side by side, and adds each one's sums to its hash. `shown` is the scans' view.
pub fn read_to_end(edit scans: [Scan], edit hashes: [Hash], shown: read View?) {
  require scans.size == hashes.size
  proved require every scan in scans { scan.is_new() }
  claim never panics
  claim if succeeds {
    every i, scan in scans {
      lines = line_count(scan.grid.frame, scan.direction)
      scan.is_same_job((old scans)[i])
        and scan.has_sums(lines)
        and hashes[i].input == (old hashes)[i].input + scan.sums
        and if scan.could_be_cast and scan.view is some(view) {
          allows_all(view, scan.direction, 0, lines, scan.sums)
        }
    }
  }

  prove every scan in scans { scan.is_faithful() } by {
    bundles.bundles_hold_every_line(scan.grid, scan.direction)
  }

  var wanted = List<Size>()
  while not scans.all(scan => scan.is_done()) {
    invariant every i, scan in scans {
      scan.is_same_job((old scans)[i])
        and scan.checked == scan.end
        and hashes[i].input == (old hashes)[i].input + scan.sums
    }

    invariant every scan in scans { scan.is_faithful() }

    stopping.stop_if_canceled()
    spec before = scans
    for i in 0..scans.size {
      invariant every j, scan in scans {
        scan.is_same_job(before[j])
          and if j < i {
            scan.sums == before[j].sums + scan.buffer[..scan.size]
          } else {
            identical(scan, before[j])
          }
      }

      invariant every scan in scans { scan.is_faithful() }

      scans[i].read_piece()
      prove scans[i].is_faithful()
    }

    hash_pieces(scans, edit hashes, shown, edit wanted)
    spec hashed = scans
    for i in 0..scans.size {
      invariant every j, scan in scans {
        scan.is_same_job(hashed[j])
          and scan.sums == hashed[j].sums
          and scan.end == hashed[j].end
          and (scan.view is not none or scan.could_be_cast == hashed[j].could_be_cast)
          and (j >= i or scan.checked == scan.end)
      }

      scans[i].check_piece()
    }
  }

  prove every scan in scans {
    scan.grid.lines_before(scan.direction, scan.end) == line_count(scan.grid.frame, scan.direction)
  } by {
    bundles.bundles_hold_every_line(scan.grid, scan.direction)
  }
}

// While it hashes, it asks for the pixels that the pieces will be checked against.
fn hash_pieces(scans: [Scan], edit hashes: [Hash], shown: read View?, edit wanted: List<Size>) {
  require scans.size == hashes.size
  claim never panics
  claim every i, scan in scans {
    hashes[i].input == (old hashes)[i].input + scan.buffer[..scan.size]
  }

  pieces = scans.map(scan => scan.buffer[..scan.size])
  view = shown else {
    hashing.add_each(edit hashes, pieces, () => {})
    return
  }

  wanted.clear()
  for scan in scans {
    if scan.view is some(own) {
      checking.foresee(own, scan.direction, scan.checked, scan.end, edit wanted)
    }
  }

  var is_due = true
  hashing.add_each(edit hashes, pieces, () => {
    is_due = not is_due
    if is_due and wanted.pop() is some(cell) { view.prefetch(cell) }
  })
}
