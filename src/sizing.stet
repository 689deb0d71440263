// Finds a size of picture whose middle stays hidden until a player has enough shadows.
import ./banner
import ./directions { Count }
import ./geometry { Frame, Side, max_side }
import ./placing { Placement, Rectangle }

// A side that's left out is taken from `usual`. If both are, `make` picks a frame between these
// two.
pub const usual = Frame { width: 640, height: 400 }
pub const largest_picked = Frame { width: 2_000, height: 2_000 }

// `make` would neither refuse this frame for its directions, nor warn about it.
fn is_safe(frame: Frame, count: Count, needed: Count) -> Bool {
  require needed <= count

  // There are at most two steps of one width for each height, so this saves listing them.
  if (needed - 1) * count.ceil_div(2) >= frame.height { return false }
  chosen = directions.choose(frame, count, needed) catch _ { return false }
  directions.surely_hide_the_middle(chosen, frame, needed)
}

// The smallest safe frame that has room for the message.
pub fn pick(count: Count, needed: Count, message: Str) -> Frame? {
  require needed <= count
  claim if succeeds and result is some(frame) {
    is_between(usual, frame, largest_picked) and is_safe(frame, count, needed)
  }

  smallest(usual, largest_picked, count, needed, banner.words_of(message))
}

// A step whose width is prime can have nearly any height, so it needs about the lowest picture.
// Below `max_side`, this many widths in a row always include a prime.
const step_widths_to_try = 72

// A safe frame that's no smaller than this one either way, and so has room for the same message.
pub fn enlarge(frame: Frame, count: Count, needed: Count) -> Frame? {
  require needed <= count
  claim if result is some(larger) {
    larger.width >= frame.width and larger.height >= frame.height and is_safe(larger, count, needed)
  }

  widest = min(frame.width + step_widths_to_try * needed - 1, max_side)
  smallest(frame, Frame { width: widest, height: max_side }, count, needed, [])
}

// Of the safe frames from `least` to `most` that have room for the words, the one with the fewest
// pixels, and the narrower on a tie.
fn smallest(least: Frame, most: Frame, count: Count, needed: Count, words: [List<Text>]) -> Frame? {
  require needed <= count
  claim if result is some(frame) {
    is_between(least, frame, most) and is_safe(frame, count, needed)
  }

  fewest_pixels(least, most, needed, (width, tallest) => {
    roomy = try lowest(width, least.height, tallest, frame => banner.fits(words, frame))
    lowest(width, roomy.height, tallest, frame => is_safe(frame, count, needed))
  })
}

// Places a setter's picture in the smallest safe frame that has its secret in the middle half.
pub fn surround(inner: Frame, secret: Rectangle?, count: Count, needed: Count) -> Placement? {
  require needed <= count
  claim if result is some(placed) {
    placed.holds(inner) and placed.hides(secret) and is_safe(placed.frame, count, needed)
  }

  // Steps that are 1 wide can have any height, so no safe frame is lower than theirs. Without this,
  // a puzzle that no frame has room for would have its steps listed for every width.
  floor = try lowest(needed, 1, max_side, frame => is_safe(frame, count, needed))
  least = Frame {
    width: inner.width,
    height: try height_for(inner, secret, floor.height, max_side),
  }

  most = Frame { width: max_side, height: max_side }
  best = try fewest_pixels(least, most, needed, (width, tallest) => {
    if placing.across(inner, secret, width) is none { return none }
    safe = try lowest(width, least.height, tallest, frame => is_safe(frame, count, needed))
    frame = Frame { width, height: try height_for(inner, secret, safe.height, tallest) }
    if is_safe(frame, count, needed) { frame } else { none }
  })

  placing.place(inner, secret, best)
}

// The first height that can hold the picture. Each is tried, since a taller frame's middle half may
// be lower: it has 4 rows of 8, but 3 of 9.
fn height_for(inner: Frame, secret: Rectangle?, from: Side, to: Side) -> Side? {
  for height in from..to + 1 {
    if placing.down(inner, secret, height) is not none { return height }
  }

  none
}

// Of the frames that `lowest_of` finds, the one with the fewest pixels, and the narrower on a tie.
// It's given each width that `needed` divides, and the tallest height that's worth trying.
inline fn fewest_pixels(
  least: Frame,
  most: Frame,
  needed: Count,
  lowest_of: fn(Side, Side) -> Frame?,
) -> Frame? {
  var best: Frame? = none
  for step in least.width.ceil_div(needed)..most.width / needed + 1 {
    width = step * needed
    tallest = if best is some(frame) {
      min(most.height, (frame.area() - 1) / width)
    } else {
      most.height
    }

    if tallest < least.height { break }
    best = lowest_of(width, tallest) else continue
  }

  best
}

// The lowest frame of this width that passes a test. Whatever is taller than that has to pass too.
fn lowest(width: Side, from: Side, to: Side, passes: fn(Frame) -> Bool) -> Frame? {
  require from <= to
  claim if result is some(frame) {
    frame.width == width and from <= frame.height <= to and passes(frame)
  }

  if not passes(Frame { width, height: to }) { return none }
  var low = from, high = to
  while low < high {
    invariant from <= low <= high <= to and passes(Frame { width, height: high })

    middle = (low + high) / 2
    if passes(Frame { width, height: middle }) { high = middle } else { low = middle + 1 }
  }

  Frame { width, height: high }
}

spec fn is_between(least: Frame, frame: Frame, most: Frame) -> Bool {
  least.width <= frame.width <= most.width and least.height <= frame.height <= most.height
}
