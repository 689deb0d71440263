// Fills a picture's border with its reflections, but for those that would give its secret away.
import ./corners { Corners }
import ./geometry { Coordinate, Frame, Side }
import ./placing { Placement, Rectangle }

// The picture is `inner` in size. No copy of its secret may go in the corners, which show early.
pub data Mirror { inner: Frame, placed: Placement, secret: Rectangle?, corners: Corners }
  where placed.holds(inner), corners.frame == placed.frame

// Which of a side's pixels is seen at this distance from its start.
pub fn reflected(at: Int, side: Side) -> Coordinate {
  turn = at.floor_mod(2 * side)
  if turn < side { turn } else { 2 * side - 1 - turn }
}

// The frame's pixel would reflect the secret, and could show early.
pub spec fn Mirror.leaves_out(self, x: Int, y: Int) -> Bool {
  @secret is some(area)
    and area.has(
      reflected(x - @placed.left, @inner.width),
      reflected(y - @placed.top, @inner.height),
    )
    and @corners.has(x, y)
}

// The picture's column for each of the frame's.
fn Mirror.columns(self) -> List<Coordinate> {
  List.filled_by(@placed.frame.width, x => reflected(x - @placed.left, @inner.width))
}

fn Mirror.row(self, y: Coordinate) -> Coordinate { reflected(y - @placed.top, @inner.height) }

// Whether the frame's pixel (x, y) would show the secret early, if it had the picture's pixel at
// this column and row.
inline fn Mirror.would_leak(self, x: Coordinate, y: Coordinate, column: Int, row: Int) -> Bool {
  require x < @placed.frame.width

  @secret is some(area)
    and area.top <= row < area.top + area.height
    and area.left <= column < area.left + area.width
    and @corners.has(x, y)
}

// Whether `fill` leaves any of the border as it was.
pub fn Mirror.leaves_gaps(self) -> Bool {
  columns = @columns()
  for y in 0..@placed.frame.height {
    row = @row(y)
    for x, column in columns {
      if @would_leak(x, y, column, row) { return true }
    }
  }

  false
}

// `pixels` are the frame's, and already have the picture in its place.
pub fn Mirror.fill(self, edit pixels: [u8]) {
  require pixels.size == @placed.frame.area()

  (width, columns) = (@placed.frame.width, @columns())
  for y in 0..@placed.frame.height {
    row = @row(y)
    start = (@placed.top + row) * width + @placed.left
    @fill_row(
      y,
      columns,
      copy pixels[start..start + @inner.width],
      edit pixels[y * width..(y + 1) * width],
    )
  }
}

// `source` is the row of the picture that this one reflects.
fn Mirror.fill_row(self, y: Coordinate, columns: [Coordinate], source: [u8], edit values: [u8]) {
  require columns.size == @placed.frame.width, values.size == columns.size

  row = @row(y)
  for x, column in columns {
    if not @would_leak(x, y, column, row) { values[x] = source[column] }
  }
}
