import ./mojette
import ./restoring
import ./samples { noise }

// The shadows whose bits are set in `subset`.
fn members(shadows: [mojette.Shadow], subset: u64) -> List<mojette.Shadow> {
  var gathered = List<mojette.Shadow>()
  for i, shadow in shadows {
    if (subset >> i) & 1 == 1 { gathered.push(shadow) }
  }

  gathered
}

test "the directions come in mirrored pairs, tallest first" {
  expect choose(Frame { width: 12, height: 28 }, 5, 3).map(d => (d.p, d.q))
    == [(4, 3), (-4, 3), (4, 1), (-4, 1), (5, 3)]
}

test "a frame with too few directions is refused" {
  expect choose(Frame { width: 4, height: 8 }, 3, 3) fails TooFewDirections { found: 0 }
  expect choose(Frame { width: 6, height: 8 }, 3, 3) fails TooFewDirections { found: 2 }
  expect choose(Frame { width: 100, height: 1 }, 2, 2) fails TooFewDirections { found: 0 }
}

test "every frame of at least 200 by 200 has room for a dozen different directions" (
  frame: Frame,
  pick: u8,
) {
  if frame.width < 200 or frame.height < 200 { return }
  expect Set.of(choose(frame, 12, 1 + Int(pick) % 12)).size == 12
}

test "any shadows that are as many as needed restore the picture, and no fewer do" {
  picture = noise(each(24, 25, 29), 48, 3)
  needed = each(1..=5)
  shadows = choose(picture.frame, 6, needed).map(direction => mojette.cast(picture, direction))
  for subset in u64(0)..64 {
    gathered = members(shadows, subset)
    view = restoring.restore(picture.frame, gathered)
    expect (samples.pixels_of(view) == picture.pixels.map(pixel => some(pixel)))
      == (gathered.size >= needed)
  }
}

// The width is a multiple of `needed`. Otherwise thin slits open, at the last shadow but one.
test "the middle half of the picture stays hidden until the last shadow" {
  picture = noise(60, 240, 3)
  (count, needed) = each((2, 2), (6, 2), (3, 3), (6, 3), (4, 4), (6, 4), (6, 5), (6, 6))
  shadows = choose(picture.frame, count, needed).map(direction => mojette.cast(picture, direction))
  for subset in u64(0)..u64(1) << count {
    if subset.count_ones() != needed - 1 { continue }
    view = restoring.restore(picture.frame, members(shadows, subset))
    expect view.known_count() > 0
    for y in 60..180 {
      for x in 15..45 { expect view.pixel(x, y) is none }
    }
  }
}
