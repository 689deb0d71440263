// Fills a picture's border with its reflections, but for those that would give its secret away.
import ./corners { Corners }
import ./geometry { Coordinate, Frame, Side }
import ./placing { Placement, Rectangle }

// The picture is `inner` in size. No copy of its secret may go in the corners, which show early.
pub data Mirror { inner: Frame, placed: Placement, secret: Rectangle?, corners: Corners }
  where placed.holds(inner), corners.frame == placed.frame

// Which of a side's pixels is seen at this distance from its start.
pub fn reflected(at: Int, side: Side) -> Coordinate {
  turn = at.floor_mod(2 * side)
  if turn < side { turn } else { 2 * side - 1 - turn }
}

// The frame's pixel would reflect the secret, and could show early.
pub spec fn Mirror.leaves_out(self, x: Int, y: Int) -> Bool {
  @secret is some(area)
    and area.has(
      reflected(x - @placed.left, @inner.width),
      reflected(y - @placed.top, @inner.height),
    )
    and @corners.has(x, y)
}

// One of the frame's columns, which reflects the picture's column `source`. It can safely reflect
// the secret's rows from `top` up to `bottom`.
data Column { source: Coordinate, top: Int, bottom: Int }

fn Mirror.column(self, x: Coordinate) -> Column {
  require x < @placed.frame.width

  source = reflected(x - @placed.left, @inner.width)
  is_secret = @secret is some(area) and area.left <= source < area.left + area.width
  (top, bottom) = if is_secret { @corners.hidden_rows(x) } else { (0, @placed.frame.height) }
  Column { source, top, bottom }
}

// The picture's row that the frame's row reflects.
fn Mirror.row(self, y: Coordinate) -> Coordinate { reflected(y - @placed.top, @inner.height) }

fn Mirror.is_secret_row(self, y: Coordinate) -> Bool {
  @secret is some(area) and area.top <= @row(y) < area.top + area.height
}

// Whether `fill` leaves any of the border as it was.
pub fn Mirror.leaves_gaps(self) -> Bool {
  var top = 0, bottom = Int(@placed.frame.height)
  for x in 0..@placed.frame.width {
    column = @column(x)
    (top, bottom) = (max(top, column.top), min(bottom, column.bottom))
  }

  for y in 0..@placed.frame.height {
    if @is_secret_row(y) and not (top <= y < bottom) { return true }
  }

  false
}

// `pixels` are the frame's, and already have the picture in its place.
pub fn Mirror.fill(self, edit pixels: [u8]) {
  require pixels.size == @placed.frame.area()

  width = @placed.frame.width
  columns = List.filled_by(width, x => @column(x))
  for y in 0..@placed.frame.height {
    start = (@placed.top + @row(y)) * width + @placed.left
    original = copy pixels[start..start + @inner.width]
    @fill_row(y, columns, original, edit pixels[y * width..(y + 1) * width])
  }
}

fn Mirror.fill_row(self, y: Coordinate, columns: [Column], original: [u8], edit values: [u8]) {
  require values.size == columns.size

  is_secret = @is_secret_row(y)
  for x, column in columns {
    if not is_secret or column.top <= y < column.bottom { values[x] = original[column.source] }
  }
}
