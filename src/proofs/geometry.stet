part of geometry

// A row has a pixel on some lines of one family just if it's in that family, and its shift is near.
pub proof fn meets_by_shift(
  frame: Frame,
  direction: Direction,
  family: Int,
  start: Int,
  end: Int,
  y: Coordinate,
) {
  require y < frame.height, 0 <= start < end <= family_size(frame, direction)

  spec base = family * family_size(frame, direction)
  claim meets(frame, direction, y, base + start, base + end)
    == (y % direction.q == family and start - frame.width < shift(frame, direction, y) < end)
  claim line_start(frame, direction, y)
    == (y % direction.q) * family_size(frame, direction) + shift(frame, direction, y)
}

proof fn multiples_in_range(across: Int, low: Int, end: Int, n: Int) {
  require across > 0, n >= 0, end > 0
  claim (low < across * n) == (low < 0 or low / across + 1 <= n)
  claim (across * n < end) == (n <= (end - 1) / across)
}

// `crossing` works out `first` and `last`, and this is why they give the right rows.
proof fn steps_cover(
  frame: Frame,
  direction: Direction,
  family: Int,
  from: Int,
  to: Int,
  first: Int,
  last: Int,
  rows: Crossing,
) {
  require 0 <= family < min(direction.q, frame.height), 0 <= first
  require every y in 0..frame.height {
    meets(frame, direction, y, from, to)
      == (y % direction.q == family and first <= y / direction.q <= last)
  }

  require rows.top == family + first * direction.q
  require rows.count == max(min(last, (frame.height - 1 - family) / direction.q) - first + 1, 0)
  claim rows.covers(frame, direction, from, to)

  q = direction.q

  prove every y in 0..frame.height {
    if meets(frame, direction, y, from, to) {
      any step in 0..rows.count { y == rows.top + step * q }
    }
  } by {
    prove 0 <= y / q - first < rows.count and y == rows.top + (y / q - first) * q
  }
}

pub proof fn between_rows(
  frame: Frame,
  direction: Direction,
  first: Int,
  end: Int,
  rows: Crossing,
  step: Int,
) {
  require rows.covers(frame, direction, first, end), 0 <= step < rows.count

  spec here = rows.row(frame, direction, step)
  spec next = rows.row(frame, direction, step + 1)
  claim 0 <= here < next <= frame.height and meets(frame, direction, here, first, end)
  claim here == rows.top + step * direction.q
  claim every y in here + 1..next { not meets(frame, direction, y, first, end) }
}

pub proof fn steps_stay_on_a_line(frame: Frame, direction: Direction, y: Int, steps: Int) {
  require 0 <= y, 0 <= steps, y + steps * direction.q < frame.height
  claim line_start(frame, direction, y + steps * direction.q)
    == line_start(frame, direction, y) - steps * direction.p

  below = y + steps * direction.q
  division_is_unique(below, direction.q, y / direction.q + steps, y % direction.q)
  meets_by_shift(frame, direction, 0, 0, 1, y)
}
