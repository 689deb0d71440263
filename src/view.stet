// A picture as far as it's known.
import parallel
import ./bundles { Grid }
import ./geometry { Direction, Frame }
import ./layer { Layer }
import ./mojette { Picture }
import ./plan { Known }

// As many lanes as fill a cache line, and a vector or two.
pub const strip_lanes = 64

// The same few lanes of every cell, row by row, which a core can peel without the others. They're
// the view's `pixels` from `start` up to `end`. That includes `strip_lanes` spare bytes at the end,
// so that a whole vector can be loaded at any cell.
pub data Strip { first_lane: Size, lanes: Size, long_lanes: Size, start: Size, end: Size }
  where long_lanes <= lanes <= strip_lanes

pub fn Strip.has_short_lanes(self) -> Bool { @long_lanes < @lanes }

// An unknown or missing pixel is 0. The strips share one list so that it gets huge pages.
pub type View {
  pub readonly grid: Grid,
  pub readonly known: List<Known>,
  pub readonly strips: List<Strip>,
  pub readonly pixels: List<u8>,
}
  // Every place in the frame has a byte of its own, and a mark that says whether it's known.
  claim @known.size == @grid.cells().area()
  claim @strips.size == @grid.lanes.ceil_div(strip_lanes) and are_end_to_end(@grid, @strips)
  claim @pixels.size == @strips[@strips.size - 1].end

spec fn are_end_to_end(grid: Grid, strips: [Strip]) -> Bool {
  every index, strip in strips {
    strip.first_lane == index * strip_lanes
      and strip.lanes == min(grid.lanes - strip.first_lane, strip_lanes)
      and strip.long_lanes == max(min(grid.long_lanes() - strip.first_lane, strip.lanes), 0)
      and strip.start == (if index == 0 { 0 } else { strips[index - 1].end })
      and strip.end == strip.start + grid.cells().area() * strip.lanes + strip_lanes
      and strip.start <= strip.end <= strips[strips.size - 1].end
  }
}

// A view that will know these cells, once its pixels have been filled in.
pub fn View.blank(grid: Grid, take known: List<Known>) -> View {
  require known.size == grid.cells().area()
  claim result.grid == grid and result.known == known

  var strips = List<Strip>(), start = 0
  for index in 0..grid.lanes.ceil_div(strip_lanes) {
    invariant strips.size == index and are_end_to_end(grid, strips)
    invariant start == if index == 0 { 0 } else { strips[index - 1].end }

    first_lane = index * strip_lanes
    lanes = min(grid.lanes - first_lane, strip_lanes)
    long_lanes = (grid.long_lanes() - first_lane).clamp(0, lanes)
    end = start + grid.cells().area() * lanes + strip_lanes
    strips.push(Strip { first_lane, lanes, long_lanes, start, end })
    start = end
  }

  View { grid, known, strips, pixels: List.filled(start, u8(0)) }
}

// Passes `fill` each strip, what's known of the cells, and the strip's pixels, on all cores.
pub inline fn View.fill_strips(edit self, fill: pure fn(Strip, [Known], edit [u8])) {
  bounds = @strips.map(strip => Int(strip.start)) + [@pixels.size]
  parallel.parts(edit @pixels, bounds, (index, edit pixels) => {
    fill(@strips[index], @known, edit pixels)
  })
}

pub fn View.frame(self) -> Frame { @grid.frame }

// A cell's unknown pixels are always its first ones, and this is how many lanes they take up.
pub fn View.unknown_lanes(self, cell: Size) -> Size {
  match @known[cell] {
    :nothing => @grid.lanes
    :short_lanes => @grid.long_lanes()
    :everything => 0
  }
}

pub fn View.pixel(self, x: Size, y: Size) -> u8? {
  require x < @grid.frame.width, y < @grid.frame.height
  claim never panics
  claim result == @shows(x, y)

  (cell, lane) = (y * @grid.cells().width + x / @grid.lanes, x % @grid.lanes)
  if lane < @unknown_lanes(cell) { return none }
  strip = @strips[lane / strip_lanes]
  @pixels[strip.start + cell * strip.lanes + lane % strip_lanes]
}

// `pixel`, for claims.
pub spec fn View.shows(self, x: Int, y: Int) -> u8? {
  (cell, lane) = (@grid.cell(x / @grid.lanes, y), x % @grid.lanes)
  if @knows(cell, lane) { @stored(cell, lane) } else { none }
}

// Every pixel that it shows is the picture's.
pub spec fn View.agrees_with(self, picture: Picture) -> Bool {
  @grid.frame == picture.frame and every y in 0..picture.frame.height {
    every x in 0..picture.frame.width {
      @shows(x, y) is none or @shows(x, y) == picture.pixel(x, y)
    }
  }
}

pub spec fn View.shows_all(self) -> Bool {
  every y in 0..@grid.frame.height {
    every x in 0..@grid.frame.width { @shows(x, y) is not none }
  }
}

// The picture with this value in place of each unknown pixel.
pub spec fn View.filled_with(self, value: u8) -> Layer {
  opaque

  claim result.frame == @grid.frame
  claim every y in 0..@grid.frame.height {
    every x in 0..@grid.frame.width { result.at(x, y) == (@shows(x, y) else value) }
  }

  Layer.of(@grid.frame, (x, y) => @shows(x, y) else value)
}

// The sum is between the least and the most that the line's unknown pixels allow. If it has none,
// those are the same.
pub spec fn View.allows(self, direction: Direction, line: Int, sum: Int) -> Bool {
  @filled_with(0).sum(direction, line) <= sum <= @filled_with(255).sum(direction, line)
}

pub spec fn View.knows(self, cell: Int, lane: Int) -> Bool {
  match @known.get(cell) else :nothing {
    :nothing => false
    :short_lanes => lane >= @grid.long_lanes()
    :everything => true
  }
}

pub spec fn View.stored(self, cell: Int, lane: Int) -> u8 {
  strip = @strips.get(lane / strip_lanes) else return 0
  @pixels.get(strip.start + cell * strip.lanes + lane % strip_lanes) else 0
}

pub proof fn cell_has_its_bytes(view: View, column: Int, y: Int, index: Int) {
  require view.grid.cells().has(column, y), 0 <= index < view.strips.size

  spec cell = view.grid.cell(column, y)
  spec strip = view.strips[index]
  claim 0 <= cell < view.known.size and 0 <= cell * strip.lanes
  claim strip.start + cell * strip.lanes + strip.lanes + strip_lanes <= strip.end
}

// Copies a row's pixels, with 0 for those that are unknown.
pub simd fn View.copy_row(self, y: Size, edit row: [u8]) {
  require y < @grid.frame.height, row.size == @grid.frame.width

  columns = @grid.cells().width
  for strip in @strips {
    for column in 0..columns {
      size = if column == columns - 1 { strip.long_lanes } else { strip.lanes }
      if size == 0 { break }
      from = strip.start + (y * columns + column) * strip.lanes
      to = column * @grid.lanes + strip.first_lane
      copy_cell(@pixels[from..from + size], edit row[to..to + size])
    }
  }
}

// The `n` bytes of a strip from `at` on, as a vector.
pub inline fn load<n>(pixels: [u8], at: Int) -> [u8; n] {
  claim every k in 0..n { result[k] == pixels[at + k] }

  cell = pixels[at..at + n]
  var loaded = [u8(0); n]
  for k in 0..n { loaded[k] = cell[k] }
  loaded
}

// Fills `to` from the start of `from`. Most strips are full, and a copy of a constant size is
// quicker.
pub inline fn copy_cell(from: [u8], edit to: [u8]) {
  if to.size == strip_lanes {
    to[..strip_lanes].copy_from(from[..strip_lanes])
  } else {
    to.copy_from(from[..to.size])
  }
}

// Passes `visit` the columns where each run of a row's unknown pixels starts and ends.
pub fn View.each_unknown_run(self, y: Size, visit: fn(Size, Size)) {
  columns = @grid.cells().width
  for column in 0..columns {
    (start, size) = (column * @grid.lanes, @unknown_lanes(y * columns + column))
    if size > 0 { visit(start, min(start + size, @grid.frame.width)) }
  }
}

pub fn View.is_complete(self) -> Bool {
  claim result == @shows_all()

  columns = @grid.cells().width
  gap = @known.find_where(mark => mark is not :everything)
  proof if gap is some(cell) {
    prove @shows(cell % columns * @grid.lanes, cell / columns) is none
  }

  gap is none
}

pub fn View.known_count(self) -> Size {
  columns = @grid.cells().width
  var count = 0
  for row in 0..@known.size by columns {
    for cell in row..row + columns - 1 { count += @grid.lanes - @unknown_lanes(cell) }
    if @known[row + columns - 1] is :everything { count += @grid.long_lanes() }
  }

  count
}

pub inline fn View.prefetch(self, cell: Size) {
  for strip in @strips { @pixels.prefetch(strip.start +% cell *% strip.lanes) }
}
