import ./models/plain_casting
import ./mojette
import ./restoring
import ./samples { noise }

// The shadows whose bits are set in `subset`.
fn members(shadows: [plain_casting.Shadow], subset: u64) -> List<plain_casting.Shadow> {
  var gathered = List<plain_casting.Shadow>()
  for i, shadow in shadows {
    if (subset >> i) & 1 == 1 { gathered.push(shadow) }
  }

  gathered
}

test "the directions come in mirrored pairs, tallest first" {
  expect choose(Frame { width: 12, height: 28 }, 5, 3).map(d => (d.p, d.q))
    == [(4, 3), (-4, 3), (4, 1), (-4, 1), (5, 3)]
}

test "a frame with too few directions is refused" {
  expect choose(Frame { width: 4, height: 8 }, 3, 3) fails TooFewDirections { found: 0 }
  expect choose(Frame { width: 6, height: 8 }, 3, 3) fails TooFewDirections { found: 2 }
  expect choose(Frame { width: 100, height: 1 }, 2, 2) fails TooFewDirections { found: 0 }
}

test "every frame of at least 200 by 200 has room for a dozen different directions" (
  frame: Frame,
  pick: u8,
) {
  if frame.width < 200 or frame.height < 200 { return }
  expect Set.of(choose(frame, 12, 1 + Int(pick) % 12)).size == 12
}

// Larger frames have a choice of widths, and more heights.
test "so do all the smallest of those frames, which have the fewest steps to choose from" {
  needed = each(1..=12)
  for width in 200..=280 {
    for height in 200..=230 {
      expect choose(Frame { width, height }, 12, needed).size == 12
    }
  }
}

test "205 by 200 has room for a dozen, though few heights are prime to its step of 18" {
  expect choose(Frame { width: 205, height: 200 }, 12, 12).map(d => Int(d.q))
    == [17, 17, 13, 13, 11, 11, 7, 7, 5, 5, 1, 1]
}

test "any shadows that are as many as needed restore the picture, and no fewer do" {
  picture = noise(each(24, 25, 29), 48, 3)
  needed = each(1..=5)
  shadows =
    choose(picture.frame, 6, needed).map(direction => plain_casting.cast(picture, direction))
  for subset in u64(0)..64 {
    gathered = members(shadows, subset)
    view = restoring.restore(picture.frame, gathered)
    expect (samples.pixels_of(view) == samples.all_pixels(picture)) == (gathered.size >= needed)
  }
}

// The columns in which any pixel of the middle half, each way, is known.
fn open_columns(picture: mojette.Picture, gathered: [plain_casting.Shadow]) -> List<Int> {
  Frame { width, height } = picture.frame
  view = restoring.restore(picture.frame, gathered)
  var open = List<Int>()
  for x in width.ceil_div(4)..3 * width / 4 {
    for y in height.ceil_div(4)..3 * height / 4 {
      if view.pixel(x, y) is not none { open.push_unique(x) }
    }
  }

  open
}

test "the middle half stays hidden until the last shadow, if the number needed divides the width" {
  picture = noise(60, 240, 3)
  (count, needed) = each((2, 2), (6, 2), (3, 3), (6, 3), (4, 4), (6, 4), (6, 5), (6, 6))
  shadows =
    choose(picture.frame, count, needed).map(direction => plain_casting.cast(picture, direction))
  for subset in u64(0)..u64(1) << count {
    if subset.count_ones() != needed - 1 { continue }
    view = restoring.restore(picture.frame, members(shadows, subset))
    expect view.known_count() > 0
    for y in 60..180 {
      for x in 15..45 { expect view.pixel(x, y) is none }
    }
  }
}

test "at other widths, it stays hidden with two shadows to go, and with one, only slits open" {
  picture = noise(each(61..=65), 240, 3)
  (count, needed) = each((2, 2), (4, 2), (3, 3), (5, 3), (4, 4), (6, 4), (6, 5), (6, 6))
  step = picture.frame.width.ceil_div(needed)
  slit = needed * step - picture.frame.width
  shadows =
    choose(picture.frame, count, needed).map(direction => plain_casting.cast(picture, direction))
  expect shadows.all(shadow => shadow.direction.p.abs() == step)
  for subset in u64(0)..u64(1) << count {
    to_go = needed - subset.count_ones()
    if to_go is not 1..=2 { continue }
    open = open_columns(picture, members(shadows, subset))
    expect if to_go == 2 { open.is_empty() } else { open.all(x => x % step >= step - slit) }
  }
}

test "at 640 by 400, 10 of a dozen shadows hide the middle half, and 11 show 44 of its 320 columns" {
  picture = noise(640, 400, 3)
  shadows = choose(picture.frame, 12, 12).map(direction => plain_casting.cast(picture, direction))
  expect open_columns(picture, shadows[..10]).is_empty()
  expect open_columns(picture, shadows[..11]).size == 44

  // So `make` picks this width instead.
  wider = noise(648, 400, 3)
  cast = choose(wider.frame, 12, 12).map(direction => plain_casting.cast(wider, direction))
  expect open_columns(wider, cast[..11]).is_empty()
}

test "with two shadows to go, it's hidden in a small picture too, which may have wider steps" (
  width: u8,
  height: u8,
  spare: u8,
  pick: u8,
) {
  picture = noise(Int(width) + 1, Int(height) + 1, 3)
  needed = 3 + Int(pick) % 4
  chosen = choose(picture.frame, needed + spare % 8, needed) catch _ { return }
  shadows = chosen.last_items(needed - 2).map(direction => plain_casting.cast(picture, direction))
  expect open_columns(picture, shadows).is_empty()
}

// All but two of a puzzle's shadows. Those that lean one way come first, and uncover the most.
fn all_but_two(picture: mojette.Picture, needed: Count) -> List<plain_casting.Shadow> {
  chosen = choose(picture.frame, needed, needed).sorted_by(direction => direction.p < 0)
  chosen[..needed - 2].map(direction => plain_casting.cast(picture, direction))
}

test "with 8 or more needed, two to go can show a sliver at either side of the middle half" {
  (width, height, needed, sliver) =
    each((641, 400, 8, [161, 479]), (800, 600, 12, [200, 599]), (500, 500, 8, [125, 374]))
  picture = noise(width, height, 3)
  expect open_columns(picture, all_but_two(picture, needed)).sorted() == sliver.list()
}

test "each such sliver is narrower than a quarter of the number needed" {
  needed = each(8, 12)
  width = needed * 23 + each(0..needed)
  picture = noise(width, 251, 3)
  open = open_columns(picture, all_but_two(picture, needed))
  expect open.all(x => 4 * min(x + 1, width - x) - width < needed)
}

test "with one to go, steps of mixed widths can open 26 of the middle half's 38 columns" {
  picture = noise(78, 100, 3)
  shadows = choose(picture.frame, 64, 4)
    .last_items(3)
    .map(direction => plain_casting.cast(picture, direction))
  expect open_columns(picture, shadows).size == 26
}

test "steps that are taller than usual keep the middle half hidden too" {
  (width, height, needed) = each((20, 32, 5), (24, 36, 6), (35, 36, 7), (32, 61, 8), (205, 200, 12))
  picture = noise(width, height, 3)
  chosen = choose(picture.frame, needed, needed)
  expect chosen.any(direction => direction.q > tallest_step(picture.frame, needed, needed))
  step = width.ceil_div(needed)
  for left_out in 0..needed {
    var shadows = chosen.map(direction => plain_casting.cast(picture, direction))
    _ = shadows.remove(left_out)
    expect open_columns(picture, shadows).all(x => x % step >= step - (needed * step - width))
  }
}

test "wherever it's sure that the middle is hidden, no collection that's too small shows any" {
  (needed, spare) = (each(2..=8), each(0, 1, 3))
  var sure_count = 0
  for width in needed..=5 * needed {
    for height in 1..=80 {
      frame = Frame { width, height }
      chosen = choose(frame, needed + spare, needed) catch _ { continue }
      if not surely_hide_the_middle(chosen, frame, needed) { continue }
      expect samples.hide_the_middle(frame, chosen, needed)
      sure_count += 1
    }
  }

  expect sure_count > 0
}
