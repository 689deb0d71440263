// Chooses a puzzle's directions, so that it takes a set number of shadows to restore its picture.
import ./geometry { Direction, Frame, max_side }

// Shadow files store the number of shadows in 16 bits.
pub type Count = Int where 1 <= it <= 65_535, "has to be from 1 to 65535"

// The frame is too small to have enough suitable directions.
pub data TooFewDirections { found: Size }

// `needed` steps like this one reach across the frame, and one fewer reach neither across nor down.
pub spec fn is_fair(direction: Direction, frame: Frame, needed: Int) -> Bool {
  across = max(direction.p, -direction.p)
  needed * across >= frame.width
    and (needed - 1) * across < frame.width
    and (needed - 1) * direction.q < frame.height
}

// There are `count` different directions. Any `needed` of them are enough, and no fewer are.
pub spec fn make_a_puzzle(chosen: [Direction], frame: Frame, count: Int, needed: Int) -> Bool {
  chosen.size == count and geometry.are_different(chosen) and every gathered: List<Direction> {
    if every direction in gathered { chosen.has(direction) } {
      geometry.are_enough(frame, gathered) == (gathered.size >= needed)
    }
  }
}

pub proof fn fair_directions_make_a_puzzle(chosen: [Direction], frame: Frame, needed: Count) {
  require geometry.are_different(chosen),
    every direction in chosen { is_fair(direction, frame, needed) }
  claim make_a_puzzle(chosen, frame, chosen.size, needed)

  prove every gathered: List<Direction> {
    if every direction in gathered { chosen.has(direction) } {
      geometry.are_enough(frame, gathered) == (gathered.size >= needed)
    }
  } by {
    only_the_number_matters(frame, needed, gathered)
  }
}

// Prefers the narrowest and tallest steps, in mirrored pairs, which uncover all four corners.
// They're taller than usual only if there would otherwise be too few.
pub fn choose(frame: Frame, count: Count, needed: Count) -> List<Direction> {
  require needed <= count
  claim if succeeds { result.size == count }
  claim if succeeds {
    every direction in result { is_fair(direction, frame, needed) }
  }

  claim if succeeds { geometry.are_different(result) }

  usual = if needed == 1 { frame.height } else { tallest_step(frame, count, needed) }
  tallest_fair = if needed == 1 { frame.height } else { (frame.height - 1) / (needed - 1) }
  var found = 0
  for tallest in usual..tallest_fair + 1 {
    chosen = steps_up_to(frame, count, needed, tallest)
    if tallest > usual and not are_low_enough(chosen, frame, count, needed) { break }
    if chosen.size == count { return chosen }
    found = chosen.size
  }

  fail TooFewDirections { found }
}

// Whether it's sure that fewer than `needed` of `choose`'s directions show none of the middle half.
// It keeps them low enough, so only their widths are in doubt. If steps overshoot the frame, some
// columns peel a shadow early, from top to bottom.
pub fn surely_hide_the_middle(chosen: [Direction], frame: Frame, needed: Count) -> Bool {
  needed == 1 or chosen.all(direction => needed * direction.p.abs() == frame.width)
}

// The first `count` fair steps that are no taller than `tallest`, or as many as there are.
fn steps_up_to(frame: Frame, count: Count, needed: Count, tallest: Size) -> List<Direction> {
  require tallest <= frame.height, (needed - 1) * tallest < frame.height
  claim every direction in result { is_fair(direction, frame, needed) }
  claim geometry.are_different(result)

  narrowest = frame.width.ceil_div(needed)
  widest = if needed == 1 { max_side } else { (frame.width - 1) / (needed - 1) }
  var chosen = List<Direction>()
  for across in narrowest..widest + 1 {
    for q in reverse 1..tallest + 1 {
      invariant every d in chosen { -across < d.p < across or (d.p.abs() == across and d.q >= q) }

      if across.gcd(q) != 1 { continue }
      chosen.push(Direction { p: across, q })
      if chosen.size == count { return chosen }
      chosen.push(Direction { p: -across, q })
      if chosen.size == count { return chosen }
    }
  }

  chosen
}

// Taller steps uncover more with each shadow, but the tallest fair ones would give nearly
// everything away before the last. This is the tallest that keeps the middle half, each way, hidden
// till then, if `needed` steps span the width exactly.
//
// What's unknown with one shadow to go is `needed` columns of stacked boxes. A box is as tall as
// the height that the steps leave over, and the boxes in a column are two steps apart, so they need
// two steps left over to have no gaps. Each step that leans the same way also uncovers a step's
// height at the end of the outermost column, and one step less in each column further in.
fn tallest_step(frame: Frame, count: Count, needed: Count) -> Size {
  require 2 <= needed <= count
  claim (needed - 1) * result < frame.height

  min(frame.height / (needed + 1), frame.height / 4 / steps_at_corner(count, needed))
}

// How many steps' heights can be uncovered above a corner of the middle half.
fn steps_at_corner(count: Count, needed: Count) -> Size {
  require needed <= count

  leaning_one_way = min(needed - 1, count.ceil_div(2))
  outer_columns = needed / 4
  leaning_one_way - outer_columns
}

// `tallest_step` supposes that every step is that tall. Where few heights are prime to the width,
// most are far lower, and a taller one does no harm. These are its two limits, for the real
// heights.
fn are_low_enough(chosen: [Direction], frame: Frame, count: Count, needed: Count) -> Bool {
  require needed <= count

  // No fewer steps lean to the right than to the left.
  rightward = chosen.filter(direction => direction.p > 0)
  total_of_tallest(chosen, needed - 1) + 2 * total_of_tallest(chosen, 1) <= frame.height
    and total_of_tallest(rightward, steps_at_corner(count, needed)) <= frame.height / 4
}

fn total_of_tallest(steps: [Direction], count: Size) -> Int {
  steps.map(step => Int(step.q)).sorted().last_items(count).sum()
}

// Whichever fair directions a player has gathered, they're enough just if there are `needed`.
pub proof fn only_the_number_matters(frame: Frame, needed: Count, gathered: [Direction]) {
  require every direction in gathered { is_fair(direction, frame, needed) }
  claim geometry.are_enough(frame, gathered) == (gathered.size >= needed)

  if gathered.size >= needed {
    spec narrowest = frame.width.ceil_div(needed)
    prove gathered.sum(d => max(d.p, -d.p)) >= gathered.size * narrowest
  } else if gathered.size > 0 {
    spec widest = (frame.width - 1) / (needed - 1)
    spec tallest = (frame.height - 1) / (needed - 1)
    prove gathered.sum(d => max(d.p, -d.p)) <= gathered.size * widest
    prove gathered.sum(d => Int(d.q)) <= gathered.size * tallest
  }
}
