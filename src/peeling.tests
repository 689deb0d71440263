import random
import ./geometry { Frame }
import ./models/plain_casting { Shadow }
import ./models/plain_peeling
import ./models/tally_peeling
import ./mojette { Picture }
import ./restoring { Contradiction, restore }
import ./samples { Slopes, SmallSide, all_pixels, directions_of, noise, pixels_of }

fn peel_from(picture: Picture, directions: [Direction]) -> View {
  restore(picture.frame, directions.map(direction => plain_casting.cast(picture, direction)))
}

test "too few shadows leave the middle unknown" {
  picture = Picture { frame: Frame { width: 3, height: 2 }, pixels: [1, 2, 3, 4, 5, 6] }
  expect peel_from(picture, []).known_count() == 0
  expect pixels_of(peel_from(picture, [Direction { p: 1, q: 1 }])) == [none, none, 3, 4, none, none]
}

test "peeling reveals just what the plain method does" (
  width: SmallSide,
  height: SmallSide,
  seed: u8,
  slopes: Slopes,
) {
  picture = noise(width, height, seed)
  directions = directions_of(slopes)
  expect pixels_of(peel_from(picture, directions)) == plain_peeling.peel(picture, directions)
}

test "in every small collection, what's shown is right, and it's all shown just if Katz is met" {
  picture = noise(each(1..=8), each(1..=8), 7)
  all = directions_of([(0, 1), (1, 1), (-1, 1), (2, 1), (-1, 2), (-3, 2), (2, 3)])
  for subset in 0..1 << all.size {
    var directions = List<Direction>()
    for i, direction in all {
      if (subset >> i) & 1 == 1 { directions.push(direction) }
    }

    view = peel_from(picture, directions)
    for at, pixel in pixels_of(view) { expect pixel is none or pixel == picture.pixels[at] }
    expect (pixels_of(view) == all_pixels(picture))
      == geometry.meets_katz(picture.frame, directions)
  }
}

test "the longest lines and the largest coordinates peel" {
  tall = noise(2, 65_535, 1)
  expect pixels_of(peel_from(tall, directions_of([(0, 1), (1, 1), (-1, 1)]))) == all_pixels(tall)
  expect peel_from(tall, directions_of([(0, 1)])).known_count() == 0
  wide = noise(65_535, 2, 2)
  expect pixels_of(peel_from(wide, directions_of([(0, 1), (1, 1)]))) == all_pixels(wide)
}

test "true shadows are accepted, and peeling reveals just what the tally model does" (
  width: SmallSide,
  height: SmallSide,
  seed: u8,
  slopes: Slopes,
) {
  picture = noise(width, height, seed)
  shadows = directions_of(slopes).map(direction => plain_casting.cast(picture, direction))
  expect pixels_of(restore(picture.frame, shadows)) == tally_peeling.peel(picture.frame, shadows)
}

test "any one wrong sum contradicts the rest, even if its lowest byte is right" {
  picture = noise(4, 3, 5)
  directions = directions_of([(0, 1), (1, 1), (-1, 1), (2, 1)])
  shadows = directions.map(direction => plain_casting.cast(picture, direction))
  s = each(0..shadows.size)
  for line in 0..shadows[s].sums.size {
    for error in [u32(1), 256, 1 << 31, 0xffff_ffff] {
      var wrong = copy shadows
      wrong[s].sums[line] = wrong[s].sums[line] +% error
      expect restore(picture.frame, wrong) fails Contradiction {}
    }
  }
}

test "a sum that's too large for its line is a contradiction, though nothing can be read off" {
  frame = Frame { width: 1, height: 2 }
  direction = Direction { p: 0, q: 1 }
  expect restore(frame, [Shadow { direction, sums: [510] }]).known_count() == 0
  expect restore(frame, [Shadow { direction, sums: [511] }]) fails Contradiction {}
}

// Multiplies each p by `lanes`, and leaves out those that are then not in lowest terms.
fn widened(slopes: Slopes, lanes: Int) -> List<Direction> {
  directions_of(slopes).filter_map(slope => Direction.of(slope.p * lanes, slope.q))
}

// The program and the tally model give the same pixels, or both find a contradiction.
fn expect_tally_outcome(frame: Frame, shadows: [Shadow]) {
  expected = tally_peeling.restore(frame, shadows) catch _ {
    expect restore(frame, shadows) fails Contradiction {}
    return
  }

  shown = restore(frame, shadows)
  expect pixels_of(shown) == expected
  expect shown.known_count() == expected.count(pixel => pixel is not none)
}

test "cells of any width peel as their pixels do, even if a sum is wrong" (
  columns: SmallSide,
  height: SmallSide,
  slopes: Slopes,
  seed: u16,
) {
  var rng = random.new(seed)
  lanes = [1, 2, 7, 20, 64, 67, 131][rng.below(7)]
  picture = noise(columns * lanes - rng.below(lanes), height, seed)
  var shadows = widened(slopes, lanes).map(direction => plain_casting.cast(picture, direction))
  expect_tally_outcome(picture.frame, shadows)
  if shadows.is_empty() { return }

  edit sums = shadows[rng.below(shadows.size)].sums
  line = rng.below(sums.size)
  sums[line] = sums[line] +% [u32(1), 100, 256, 700, 65_536, 0xffff_ff00][rng.below(6)]
  expect_tally_outcome(picture.frame, shadows)
}

test "every sum of a half-peeled picture is judged as the tally model judges it" {
  // Cells of 67 pixels are checked another way than those of 3. Every 22nd of their lines is tried.
  (width, lanes, stride) = each((10, 3, 1), (11, 3, 1), (12, 3, 1), (221, 67, 22), (266, 67, 22))
  picture = noise(width, 4, 1)
  directions = widened([(1, 1), (-1, 1), (1, 2), (-1, 2)], lanes)[..each(1..=4)]
  shadows = directions.map(direction => plain_casting.cast(picture, direction))
  for s, shadow in shadows {
    for line in 0..shadow.sums.size by stride {
      for sum in [u32(0), 1, 255, 256, 510, 511, 765, 766] {
        var wrong = copy shadows
        wrong[s].sums[line] = sum
        expect_tally_outcome(picture.frame, wrong)
      }
    }
  }
}

test "a line of more bright pixels than a u16 can add up is checked exactly" {
  width = each(2, 65)
  frame = Frame { width, height: 600 }
  picture = Picture { frame, pixels: List.filled(width * 600, u8(255)) }
  directions = [Direction { p: 0, q: 1 }, Direction { p: width, q: 1 }]
  var shadows = directions.map(direction => plain_casting.cast(picture, direction))
  expect pixels_of(restore(frame, shadows)) == all_pixels(picture)
  shadows[0].sums[1] -= 65_536
  expect restore(frame, shadows) fails Contradiction {}
}

test "wide steps with no common factor peel in runs, as their pixels do" {
  picture = noise(5000, 9, 1)
  directions = [(1201, 2), (-1200, 1), (1300, 1), (-1301, 3)].map(((p, q)) => Direction { p, q })
  shadows = directions[..each(2..=4)].map(direction => plain_casting.cast(picture, direction))
  expect_tally_outcome(picture.frame, shadows)
}
