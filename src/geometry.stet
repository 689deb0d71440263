// The parallel lines that cross a picture in one direction, and the Katz criterion.
part proofs/geometry

// Shadow files store a picture's width and height in 16 bits each.
pub const max_side = 65_535

pub type Side = Int where 1 <= it <= max_side, "has to be from 1 to 65535"
pub type Coordinate = Int where 0 <= it < max_side

pub data Frame { width: Side, height: Side }

pub Frame is Shown {
  fn text(self) -> Text { "{@width} x {@height}" }
}

pub fn Frame.area(self) -> Size { @width * @height }

pub spec fn Frame.has(self, x: Int, y: Int) -> Bool { 0 <= x < @width and 0 <= y < @height }

// A line goes from one pixel to the next by p columns to the right and q rows down. The fraction is
// in lowest terms and q is positive, so each slope can be written in just one way.
pub data Direction { p: Int, q: Side } where -max_side <= p <= max_side, p.gcd(q) == 1

// Returns none unless p and q are a direction as they stand.
pub fn Direction.of(p: Int, q: Int) -> Direction? {
  if not (-max_side <= p <= max_side and 1 <= q <= max_side) or p.gcd(q) != 1 { return none }
  Direction { p, q }
}

pub spec fn are_different(directions: [Direction]) -> Bool {
  every i in 0..directions.size {
    every j in 0..i { directions[i] != directions[j] }
  }
}

// How many steps a line can take between the top row and the bottom one.
fn most_steps(frame: Frame, direction: Direction) -> Coordinate { (frame.height - 1) / direction.q }

// A line only visits every qth row, so the lines fall into families by `y % q`. This is how many
// lines a family has.
pub fn family_size(frame: Frame, direction: Direction) -> Size {
  frame.width + direction.p.abs() * most_steps(frame, direction)
}

// How many lines a shadow has a sum for. A few of them may miss every pixel.
pub fn line_count(frame: Frame, direction: Direction) -> Size {
  min(direction.q, frame.height) * family_size(frame, direction)
}

// The pixel (x, y) is on line number `first_line(frame, direction, y) + x`.
//
// The textbook numbers the lines by `q * x - p * y`, which scatters a row's pixels over the shadow.
// Here a row's lines are consecutive, so a whole row is added to a shadow by vector instructions,
// and neighboring pixels share cache lines while peeling.
pub fn first_line(frame: Frame, direction: Direction, y: Coordinate) -> Size {
  require y < frame.height
  claim result + frame.width <= line_count(frame, direction)
  claim result == line_start(frame, direction, y)

  (y % direction.q) * family_size(frame, direction) + shift(frame, direction, y)
}

// `first_line`, for claims.
pub spec fn line_start(frame: Frame, direction: Direction, y: Int) -> Int {
  opaque

  if not (0 <= y < frame.height) { return 0 }
  (y % direction.q) * family_size(frame, direction) + shift(frame, direction, y)
}

// Row y has a pixel on one of the lines from `first` up to `end`.
pub spec fn meets(frame: Frame, direction: Direction, y: Int, first: Int, end: Int) -> Bool {
  first - frame.width < line_start(frame, direction, y) < end
}

// Where the lines through row y begin within their family.
pub fn shift(frame: Frame, direction: Direction, y: Coordinate) -> Size {
  require y < frame.height
  claim result + frame.width <= family_size(frame, direction)

  steps = y / direction.q
  if direction.p > 0 {
    direction.p * (most_steps(frame, direction) - steps)
  } else {
    -direction.p * steps
  }
}

// The rows that some neighboring lines of one family cross: `count` of them, q apart, from `top`.
pub data Crossing { top: Size, count: Size }

// These are just the rows that have a pixel on the lines from `first` up to `end`.
pub spec fn Crossing.covers(
  self,
  frame: Frame,
  direction: Direction,
  first: Int,
  end: Int,
) -> Bool {
  opaque

  (every step in 0..@count {
    y = @top + step * direction.q
    y < frame.height and meets(frame, direction, y, first, end)
  })
    and every y in 0..frame.height {
      if meets(frame, direction, y, first, end) {
        any step in 0..@count { y == @top + step * direction.q }
      }
    }
}

// After the last of the rows comes the frame's end.
pub spec fn Crossing.row(self, frame: Frame, direction: Direction, step: Int) -> Int {
  if step < @count { @top + step * direction.q } else { frame.height }
}

// Finds the rows that have a pixel on any of a family's lines from `start` up to `end`.
pub fn crossing(
  frame: Frame,
  direction: Direction,
  family: Coordinate,
  start: Size,
  end: Size,
) -> Crossing {
  require family < min(direction.q, frame.height), start < end <= family_size(frame, direction)

  spec base = family * family_size(frame, direction)
  claim result.covers(frame, direction, base + start, base + end)
  claim result.count <= frame.height

  // A row has the lines from its shift, which is a multiple of |p|, for the frame's width.
  across = direction.p.abs()
  most = most_steps(frame, direction)
  lowest = if start < frame.width { 0 } else { (start - frame.width) / across + 1 }
  highest = if across == 0 { most } else { min((end - 1) / across, most) }
  (first, last) = if direction.p > 0 { (most - highest, most - lowest) } else { (lowest, highest) }
  last_in_frame = min(last, (frame.height - 1 - family) / direction.q)
  rows = Crossing { top: family + first * direction.q, count: max(last_in_frame - first + 1, 0) }
  prove every y in 0..frame.height {
    meets(frame, direction, y, base + start, base + end)
      == (y % direction.q == family and first <= y / direction.q <= last)
  } by {
    meets_by_shift(frame, direction, family, start, end, y)
    if direction.p > 0 {
      multiples_in_range(across, start - frame.width, end, most - y / direction.q)
    }

    if direction.p < 0 {
      multiples_in_range(across, start - frame.width, end, y / direction.q)
    }
  }

  proof steps_cover(frame, direction, family, base + start, base + end, first, last, rows)
  rows
}

// Two pixels are added to the same sum exactly when whole steps lead from one to the other.
pub proof fn lines_follow_the_direction(
  frame: Frame,
  direction: Direction,
  x: Coordinate,
  y: Coordinate,
  other_x: Coordinate,
  other_y: Coordinate,
) {
  require x < frame.width, other_x < frame.width, y < frame.height, other_y < frame.height

  spec steps = other_y / direction.q - y / direction.q
  claim (first_line(frame, direction, y) + x == first_line(frame, direction, other_y) + other_x)
    == (other_x == x + steps * direction.p and other_y == y + steps * direction.q)

  families_are_apart(
    family_size(frame, direction),
    y % direction.q,
    shift(frame, direction, y) + x,
    other_y % direction.q,
    shift(frame, direction, other_y) + other_x,
  )
}

proof fn families_are_apart(size: Int, family: Int, line: Int, other_family: Int, other_line: Int) {
  require 0 <= line < size, 0 <= other_line < size
  claim if family * size + line == other_family * size + other_line { family == other_family }
}

// How far the directions go when one step of each is laid end to end, ignoring their signs.
pub data Reach { across: Int, down: Int }

pub fn reach(directions: [Direction]) -> Reach {
  Reach { across: directions.sum(d => d.p.abs()), down: directions.sum(d => Int(d.q)) }
}

// Katz's criterion: shadows in different directions determine every picture in the frame exactly
// when they reach across its width or down its height.
pub spec fn are_enough(frame: Frame, directions: [Direction]) -> Bool {
  directions.sum(d => max(d.p, -d.p)) >= frame.width
    or directions.sum(d => Int(d.q)) >= frame.height
}

pub fn meets_katz(frame: Frame, directions: [Direction]) -> Bool {
  claim result == are_enough(frame, directions)

  total = reach(directions)
  total.across >= frame.width or total.down >= frame.height
}
