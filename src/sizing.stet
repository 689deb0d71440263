// Finds a size of picture whose middle stays hidden until a player has enough shadows.
import ./directions { Count }
import ./geometry { Frame, max_side }

// `make` would neither refuse this frame for its directions, nor warn about it.
pub fn is_safe(frame: Frame, count: Count, needed: Count) -> Bool {
  require needed <= count

  // There are at most two steps of one width for each height, so this saves listing them.
  if (needed - 1) * count.ceil_div(2) >= frame.height { return false }
  chosen = directions.choose(frame, count, needed) catch _ { return false }
  directions.surely_hide_the_middle(chosen, frame, needed)
}

// A step whose width is prime can have nearly any height, so it needs about the lowest picture.
// Below `max_side`, this many widths in a row always include a prime.
const step_widths_to_try = 72

// A safe frame that's no smaller than this one either way.
pub fn enlarge(frame: Frame, count: Count, needed: Count) -> Frame? {
  require needed <= count
  claim if result is some(larger) {
    larger.width >= frame.width and larger.height >= frame.height and is_safe(larger, count, needed)
  }

  widest = min(frame.width + step_widths_to_try * needed - 1, max_side)
  smallest(frame, Frame { width: widest, height: max_side }, count, needed)
}

// The safe frame from `least` to `most` that has the fewest pixels, and the narrower on a tie.
fn smallest(least: Frame, most: Frame, count: Count, needed: Count) -> Frame? {
  require needed <= count
  claim if result is some(frame) {
    is_between(least, frame, most) and is_safe(frame, count, needed)
  }

  var best: Frame? = none
  for step in least.width.ceil_div(needed)..most.width / needed + 1 {
    invariant if best is some(frame) {
      is_between(least, frame, most) and is_safe(frame, count, needed)
    }

    width = step * needed
    var low = Int(least.height)
    var high = if best is some(frame) {
      min(most.height, (frame.area() - 1) / width)
    } else {
      most.height
    }

    if high < low { break }
    if not is_safe(Frame { width, height: high }, count, needed) { continue }

    // A safe frame stays safe as it gets taller.
    while low < high {
      invariant least.height <= low <= high <= most.height
        and is_safe(Frame { width, height: high }, count, needed)

      middle = (low + high) / 2
      if is_safe(Frame { width, height: middle }, count, needed) {
        high = middle
      } else {
        low = middle + 1
      }
    }

    best = Frame { width, height: high }
  }

  best
}

pub spec fn is_between(least: Frame, frame: Frame, most: Frame) -> Bool {
  least.width <= frame.width <= most.width and least.height <= frame.height <= most.height
}
