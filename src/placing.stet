// Places a setter's picture in a larger frame, with its secret in the part that's uncovered last.
import ./geometry { Coordinate, Frame, Side }

pub data Rectangle { left: Coordinate, top: Coordinate, width: Side, height: Side }

pub Rectangle is Shown {
  fn text(self) -> Text { "{@left},{@top},{@width},{@height}" }
}

pub Rectangle is FromText {
  misfit = "has to be LEFT,TOP,WIDTH,HEIGHT, for a rectangle of the picture that isn't empty"

  fn read(text: Str) -> Rectangle? {
    [left, top, width, height] = text.split(',').list() else return none
    Rectangle {
      left: try Coordinate.of(try left.parse_digits(10)),
      top: try Coordinate.of(try top.parse_digits(10)),
      width: try Side.of(try width.parse_digits(10)),
      height: try Side.of(try height.parse_digits(10)),
    }
  }
}

pub fn Rectangle.is_inside(self, frame: Frame) -> Bool {
  @left + @width <= frame.width and @top + @height <= frame.height
}

pub spec fn Rectangle.has(self, x: Int, y: Int) -> Bool {
  @left <= x < @left + @width and @top <= y < @top + @height
}

// The pixel lies wholly in the frame's middle half, each way.
pub spec fn is_in_the_middle(frame: Frame, x: Int, y: Int) -> Bool {
  frame.width <= 4 * x
    and 4 * (x + 1) <= 3 * frame.width
    and frame.height <= 4 * y
    and 4 * (y + 1) <= 3 * frame.height
}

// It's none if a side is 1 or 2.
pub fn middle_half(frame: Frame) -> Rectangle? {
  claim every x: Int {
    every y: Int {
      is_in_the_middle(frame, x, y) == (result is some(middle) and middle.has(x, y))
    }
  }

  (left, top) = (margin(frame.width), margin(frame.height))
  (width, height) = (try Side.of(frame.width - 2 * left), try Side.of(frame.height - 2 * top))
  Rectangle { left, top, width, height }
}

// How many pixels at each end of a side aren't wholly in its middle half.
fn margin(side: Side) -> Size { side.ceil_div(4) }

// Where a picture's top left corner is in a frame.
pub data Placement { frame: Frame, left: Coordinate, top: Coordinate }

pub fn Placement.holds(self, inner: Frame) -> Bool {
  @left + inner.width <= @frame.width and @top + inner.height <= @frame.height
}

// Every pixel of the secret lands in the frame's middle half.
pub spec fn Placement.hides(self, secret: Rectangle?) -> Bool {
  if secret is some(area) {
    every y in area.top..area.top + area.height {
      every x in area.left..area.left + area.width { is_in_the_middle(@frame, @left + x, @top + y) }
    }
  }
}

// As near to centered as the secret allows.
pub fn place(inner: Frame, secret: Rectangle?, frame: Frame) -> Placement? {
  claim if result is some(placed) {
    placed.frame == frame and placed.holds(inner) and placed.hides(secret)
  }

  Placement {
    frame,
    left: try across(inner, secret, frame.width),
    top: try down(inner, secret, frame.height),
  }
}

pub fn across(inner: Frame, secret: Rectangle?, width: Side) -> Coordinate? {
  offset(inner.width, secret.map(area => (area.left, area.width)), width)
}

pub fn down(inner: Frame, secret: Rectangle?, height: Side) -> Coordinate? {
  offset(inner.height, secret.map(area => (area.top, area.height)), height)
}

// Where one of the picture's sides starts on the frame's. `secret` is its start and its size.
fn offset(inner: Side, secret: (Coordinate, Side)?, outer: Side) -> Coordinate? {
  var least = 0, most = outer - inner
  if secret is some((start, size)) {
    least = max(least, margin(outer) - start)
    most = min(most, outer - margin(outer) - size - start)
  }

  if least > most { return none }
  ((outer - inner) / 2).clamp(least, most)
}
