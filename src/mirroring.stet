// Fills a picture's border with its reflections, but for those that would give its secret away.
import ./corners { Corners }
import ./geometry { Coordinate, Frame, Side }
import ./placing { Placement, Rectangle }

// The picture is `inner` in size. No copy of its secret may go in the corners, which show early.
pub data Mirror { inner: Frame, placed: Placement, secret: Rectangle?, corners: Corners }
  where placed.holds(inner), corners.frame == placed.frame

// Which of a side's pixels is seen at this distance from its start.
pub fn reflected(at: Int, side: Side) -> Coordinate {
  claim result < side and if 0 <= at < side { result == at }

  turn = at.floor_mod(2 * side)
  if turn < side { turn } else { 2 * side - 1 - turn }
}

// Beyond either edge, the first pixel repeats the one at the edge, the second the next, and so on.
pub proof fn edges_are_mirrors(side: Side, distance: Coordinate) {
  claim reflected(-1 - distance, side) == reflected(distance, side)
  claim reflected(side + distance, side) == reflected(side - 1 - distance, side)
}

// The frame's pixel would reflect the secret, and could show early.
pub spec fn Mirror.leaves_out(self, x: Int, y: Int) -> Bool {
  @secret is some(area)
    and area.has(
      reflected(x - @placed.left, @inner.width),
      reflected(y - @placed.top, @inner.height),
    )
    and @corners.has(x, y)
}

// Where in the frame's pixels the original of this one is.
pub spec fn Mirror.source_of(self, x: Int, y: Int) -> Int {
  (@placed.top + reflected(y - @placed.top, @inner.height)) * @placed.frame.width
    + @placed.left
    + reflected(x - @placed.left, @inner.width)
}

// One of the frame's columns, which reflects the picture's column `source`. It can safely reflect
// the secret's rows from `top` up to `bottom`.
data Column { source: Coordinate, top: Int, bottom: Int }

fn Mirror.column(self, x: Coordinate) -> Column {
  require x < @placed.frame.width
  claim result.source == reflected(x - @placed.left, @inner.width)
  claim every y in 0..@placed.frame.height {
    @leaves_out(x, y) == (@is_secret_row(y) and not (result.top <= y < result.bottom))
  }

  source = reflected(x - @placed.left, @inner.width)
  is_secret = @secret is some(area) and area.left <= source < area.left + area.width
  (top, bottom) = if is_secret { @corners.hidden_rows(x) } else { (0, @placed.frame.height) }
  Column { source, top, bottom }
}

// The picture's row that the frame's row reflects.
fn Mirror.row(self, y: Coordinate) -> Coordinate { reflected(y - @placed.top, @inner.height) }

fn Mirror.is_secret_row(self, y: Coordinate) -> Bool {
  @secret is some(area) and area.top <= @row(y) < area.top + area.height
}

// Whether `fill` leaves any of the border as it was.
pub fn Mirror.leaves_gaps(self) -> Bool {
  claim result or every y in 0..@placed.frame.height {
    every x in 0..@placed.frame.width { not @leaves_out(x, y) }
  }

  var top = 0, bottom = Int(@placed.frame.height)
  for x in 0..@placed.frame.width {
    invariant every done in 0..x {
      every y in 0..@placed.frame.height {
        if @leaves_out(done, y) { @is_secret_row(y) and not (top <= y < bottom) }
      }
    }

    column = @column(x)
    (top, bottom) = (max(top, column.top), min(bottom, column.bottom))
  }

  for y in 0..@placed.frame.height {
    if @is_secret_row(y) and not (top <= y < bottom) { return true }
  }

  false
}

// `pixels` are the frame's, and already have the picture in its place.
pub fn Mirror.fill(self, edit pixels: [u8]) {
  require pixels.size == @placed.frame.area()
  claim every y in 0..@placed.frame.height {
    every x in 0..@placed.frame.width {
      at = y * @placed.frame.width + x
      pixels[at] == (old pixels)[if @leaves_out(x, y) { at } else { @source_of(x, y) }]
    }
  }

  width = @placed.frame.width
  columns = List.filled_by(width, x => @column(x))
  for y in 0..@placed.frame.height {
    invariant every done in 0..y {
      every x in 0..width {
        at = done * width + x
        pixels[at] == (old pixels)[if @leaves_out(x, done) { at } else { @source_of(x, done) }]
      }
    }

    invariant every at in y * width..pixels.size { pixels[at] == (old pixels)[at] }

    start = (@placed.top + @row(y)) * width + @placed.left
    original = copy pixels[start..start + @inner.width]

    // The picture is its own reflection, so the rows above have left it as it was.
    prove every x in 0..@inner.width {
      @source_of(@placed.left + x, @placed.top + @row(y)) == start + x
    }

    prove every x, value in original { value == (old pixels)[start + x] }
    @fill_row(y, columns, original, edit pixels[y * width..(y + 1) * width])
    prove every x in 0..width {
      at = y * width + x
      pixels[at] == (old pixels)[if @leaves_out(x, y) { at } else { @source_of(x, y) }]
    }
  }
}

fn Mirror.fill_row(self, y: Coordinate, columns: [Column], original: [u8], edit values: [u8]) {
  require values.size == columns.size
  proved require every column in columns { column.source < original.size }
  claim every x, column in columns {
    is_safe = not @is_secret_row(y) or column.top <= y < column.bottom
    values[x] == if is_safe { original[column.source] } else { (old values)[x] }
  }

  is_secret = @is_secret_row(y)
  for x, column in columns {
    if not is_secret or column.top <= y < column.bottom { values[x] = original[column.source] }
  }
}
