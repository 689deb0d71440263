// A picture as far as it's known.
import ./bundles { Grid }
import ./geometry { Frame }
import ./plan { Known }

// As many lanes as fill a cache line, and a vector or two.
pub const strip_lanes = 64

// The same few lanes of every cell, row by row, which a core can peel without the others. They're
// the view's `pixels` from `start` up to `end`. That includes `strip_lanes` spare bytes at the end,
// so that a whole vector can be loaded at any cell.
pub data Strip { first_lane: Size, lanes: Size, long_lanes: Size, start: Size, end: Size }
  where long_lanes <= lanes <= strip_lanes

pub fn Strip.has_short_lanes(self) -> Bool { @long_lanes < @lanes }

// An unknown or missing pixel is 0. The strips share one list so that it gets huge pages.
pub data View { grid: Grid, known: List<Known>, strips: List<Strip>, pixels: List<u8> }

// A view that will know these cells, once its pixels have been filled in.
pub fn View.blank(grid: Grid, take known: List<Known>) -> View {
  var strips = List<Strip>(), start = 0
  for first_lane in 0..grid.lanes by strip_lanes {
    lanes = min(grid.lanes - first_lane, strip_lanes)
    long_lanes = (grid.long_lanes() - first_lane).clamp(0, lanes)
    end = start + grid.cells().area() * lanes + strip_lanes
    strips.push(Strip { first_lane, lanes, long_lanes, start, end })
    start = end
  }

  View { grid, known, strips, pixels: List.filled(start, u8(0)) }
}

pub fn View.strip_bounds(self) -> List<Int> {
  @strips.map(strip => Int(strip.start)) + [@pixels.size]
}

pub fn View.frame(self) -> Frame { @grid.frame }

// A cell's unknown pixels are always its first ones, and this is how many lanes they take up.
pub fn View.unknown_lanes(self, cell: Size) -> Size {
  match @known[cell] {
    :nothing => @grid.lanes
    :short_lanes => @grid.long_lanes()
    :everything => 0
  }
}

pub fn View.pixel(self, x: Size, y: Size) -> u8? {
  require x < @grid.frame.width, y < @grid.frame.height

  (cell, lane) = (y * @grid.cells().width + x / @grid.lanes, x % @grid.lanes)
  if lane < @unknown_lanes(cell) { return none }
  strip = @strips[lane / strip_lanes]
  @pixels[strip.start + cell * strip.lanes + lane % strip_lanes]
}

// Copies a row's pixels, with 0 for those that are unknown.
pub simd fn View.copy_row(self, y: Size, edit row: [u8]) {
  require y < @grid.frame.height, row.size == @grid.frame.width

  columns = @grid.cells().width
  for strip in @strips {
    for column in 0..columns {
      size = if column == columns - 1 { strip.long_lanes } else { strip.lanes }
      if size == 0 { break }
      from = strip.start + (y * columns + column) * strip.lanes
      to = column * @grid.lanes + strip.first_lane
      copy_cell(@pixels[from..from + size], edit row[to..to + size])
    }
  }
}

// The `n` bytes of a strip from `at` on, as a vector.
pub inline fn load<n>(pixels: [u8], at: Int) -> [u8; n] {
  cell = pixels[at..at + n]
  var loaded = [u8(0); n]
  for k in 0..n { loaded[k] = cell[k] }
  loaded
}

// Fills `to` from the start of `from`. Most strips are full, and a copy of a constant size is
// quicker.
pub inline fn copy_cell(from: [u8], edit to: [u8]) {
  if to.size == strip_lanes {
    to[..strip_lanes].copy_from(from[..strip_lanes])
  } else {
    to.copy_from(from[..to.size])
  }
}

// Passes `visit` the columns where each run of a row's unknown pixels starts and ends.
pub fn View.each_unknown_run(self, y: Size, visit: fn(Size, Size)) {
  columns = @grid.cells().width
  for column in 0..columns {
    (start, size) = (column * @grid.lanes, @unknown_lanes(y * columns + column))
    if size > 0 { visit(start, min(start + size, @grid.frame.width)) }
  }
}

pub fn View.known_count(self) -> Size {
  columns = @grid.cells().width
  var count = 0
  for row in 0..@known.size by columns {
    for cell in row..row + columns - 1 { count += @grid.lanes - @unknown_lanes(cell) }
    if @known[row + columns - 1] is :everything { count += @grid.long_lanes() }
  }

  count
}

pub inline fn View.prefetch(self, cell: Size) {
  for strip in @strips { @pixels.prefetch(strip.start +% cell *% strip.lanes) }
}
