part of geometry

// A row has a pixel on some lines of one family just if it's in that family, and its shift is near.
pub proof fn meets_by_shift(
  frame: Frame,
  direction: Direction,
  family: Int,
  start: Int,
  end: Int,
  y: Coordinate,
) {
  require y < frame.height, 0 <= start < end <= family_size(frame, direction)

  spec base = family * family_size(frame, direction)
  claim meets(frame, direction, y, base + start, base + end)
    == (y % direction.q == family and start - frame.width < shift(frame, direction, y) < end)
  claim line_start(frame, direction, y)
    == (y % direction.q) * family_size(frame, direction) + shift(frame, direction, y)

  size = family_size(frame, direction)
  prove line_start(frame, direction, y) == (y % direction.q) * size + shift(frame, direction, y)
  if y % direction.q < family { mul_monotonic(y % direction.q + 1, family, size) }
  if y % direction.q > family { mul_monotonic(family + 1, y % direction.q, size) }
}

proof fn multiples_in_range(across: Int, low: Int, end: Int, n: Int) {
  require across > 0, n >= 0, end > 0
  claim (low < across * n) == (low < 0 or low / across + 1 <= n)
  claim (across * n < end) == (n <= (end - 1) / across)

  if low >= 0 { quotient_bound(low, across, n) }
  quotient_bound(end - 1, across, n)
}

// `crossing` works out `first` and `last`, and this is why they give the right rows.
proof fn steps_cover(
  frame: Frame,
  direction: Direction,
  family: Int,
  from: Int,
  to: Int,
  first: Int,
  last: Int,
  rows: Crossing,
) {
  require 0 <= family < min(direction.q, frame.height), 0 <= first
  require every y in 0..frame.height {
    meets(frame, direction, y, from, to)
      == (y % direction.q == family and first <= y / direction.q <= last)
  }

  require rows.top == family + first * direction.q
  require rows.count == max(min(last, (frame.height - 1 - family) / direction.q) - first + 1, 0)
  claim rows.covers(frame, direction, from, to)

  q = direction.q
  prove every step in 0..rows.count {
    rows.top + step * q < frame.height and meets(frame, direction, rows.top + step * q, from, to)
  } by {
    index_splits(first + step, family, q)
    quotient_bound(frame.height - 1 - family, q, first + step)
  }

  prove every y in 0..frame.height {
    if meets(frame, direction, y, from, to) {
      any step in 0..rows.count { y == rows.top + step * q }
    }
  } by {
    quotient_bound(frame.height - 1 - family, q, y / q)
    prove 0 <= y / q - first < rows.count and y == rows.top + (y / q - first) * q
  }

  unfold rows.covers(frame, direction, from, to)
}

pub proof fn before_first_row(
  frame: Frame,
  direction: Direction,
  first: Int,
  end: Int,
  rows: Crossing,
) {
  require rows.covers(frame, direction, first, end)
  claim 0 <= rows.row(frame, direction, 0) <= frame.height
  claim every y in 0..rows.row(frame, direction, 0) { not meets(frame, direction, y, first, end) }

  unfold rows.covers(frame, direction, first, end)
  if rows.count > 0 { between_rows(frame, direction, first, end, rows, 0) }
}

pub proof fn between_rows(
  frame: Frame,
  direction: Direction,
  first: Int,
  end: Int,
  rows: Crossing,
  step: Int,
) {
  require rows.covers(frame, direction, first, end), 0 <= step < rows.count

  spec here = rows.row(frame, direction, step)
  spec next = rows.row(frame, direction, step + 1)
  claim 0 <= here < next <= frame.height and meets(frame, direction, here, first, end)
  claim here == rows.top + step * direction.q
  claim every y in here + 1..next { not meets(frame, direction, y, first, end) }

  unfold rows.covers(frame, direction, first, end)
  prove every other in 0..rows.count {
    rows.top + other * direction.q <= here or rows.top + other * direction.q >= next
  } by {
    if other <= step { mul_monotonic(other, step, direction.q) }
    if other > step { mul_monotonic(step + 1, other, direction.q) }
  }
}

pub proof fn steps_stay_on_a_line(frame: Frame, direction: Direction, y: Int, steps: Int) {
  require 0 <= y, 0 <= steps, y + steps * direction.q < frame.height
  claim line_start(frame, direction, y + steps * direction.q)
    == line_start(frame, direction, y) - steps * direction.p

  below = y + steps * direction.q
  division_is_unique(below, direction.q, y / direction.q + steps, y % direction.q)
  meets_by_shift(frame, direction, 0, 0, 1, y)
  meets_by_shift(frame, direction, 0, 0, 1, below)
}
