import ./samples { Slopes, SmallSide, directions_of, noise }

fn peel_from(picture: Picture, directions: [Direction]) -> View {
  peel(picture.frame, directions.map(direction => mojette.cast(picture, direction)))
}

fn whole(picture: Picture) -> List<u8?> { picture.pixels.map(pixel => some(pixel)) }

// SPEC.md's method, word for word, on the textbook's sums. It shares nothing with the real code.
fn plain_peel(picture: Picture, directions: [Direction]) -> List<u8?> {
  width = picture.frame.width
  var sums = Map<(Int, Int), Int>(), unknown = Map<(Int, Int), List<Int>>()
  for at, pixel in picture.pixels {
    for s, direction in directions {
      sums.get_or_insert((s, textbook_bin(direction, width, at)), 0) += pixel
      unknown.get_or_insert((s, textbook_bin(direction, width, at)), []).push(at)
    }
  }

  var pixels = List<u8?>.filled(picture.pixels.size, none)
  loop {
    lone = unknown.filter_map((bin, left) => if left.size == 1 { (bin, left[0]) } else { none })
    (bin, at) = lone.first() else return pixels
    value = sums.get(bin) else panic("every bin has a sum")
    pixels[at] = u8(value)
    for s, direction in directions {
      sums.get_or_insert((s, textbook_bin(direction, width, at)), 0) -= value
      unknown.get_or_insert((s, textbook_bin(direction, width, at)), []).retain(each => each != at)
    }
  }
}

fn textbook_bin(direction: Direction, width: Int, at: Int) -> Int {
  direction.q * (at % width) - direction.p * (at / width)
}

test "too few shadows leave the middle unknown" {
  picture = Picture { frame: Frame { width: 3, height: 2 }, pixels: [1, 2, 3, 4, 5, 6] }
  expect peel_from(picture, []).known_count() == 0
  expect peel_from(picture, [Direction { p: 1, q: 1 }]).pixels == [none, none, 3, 4, none, none]
}

test "peeling reveals just what the plain method does" (
  width: SmallSide,
  height: SmallSide,
  seed: u8,
  slopes: Slopes,
) {
  picture = noise(width, height, seed)
  directions = directions_of(slopes)
  expect peel_from(picture, directions).pixels == plain_peel(picture, directions)
}

test "in every small collection, what's shown is right, and it's all shown just if Katz is met" {
  picture = noise(each(1..=8), each(1..=8), 7)
  all = directions_of([(0, 1), (1, 1), (-1, 1), (2, 1), (-1, 2), (-3, 2), (2, 3)])
  for subset in 0..1 << all.size {
    var directions = List<Direction>()
    for i, direction in all {
      if (subset >> i) & 1 == 1 { directions.push(direction) }
    }

    view = peel_from(picture, directions)
    for at, pixel in view.pixels { expect pixel is none or pixel == picture.pixels[at] }
    expect (view.pixels == whole(picture)) == geometry.meets_katz(picture.frame, directions)
  }
}

test "the longest lines and the largest coordinates fit in a tally" {
  tall = noise(2, 65_535, 1)
  expect peel_from(tall, directions_of([(0, 1), (1, 1), (-1, 1)])).pixels == whole(tall)
  expect peel_from(tall, directions_of([(0, 1)])).known_count() == 0
  wide = noise(65_535, 2, 2)
  expect peel_from(wide, directions_of([(0, 1), (1, 1)])).pixels == whole(wide)
}

test "true shadows never contradict each other" (
  width: SmallSide,
  height: SmallSide,
  seed: u8,
  slopes: Slopes,
) {
  picture = noise(width, height, seed)
  shadows = directions_of(slopes).map(direction => mojette.cast(picture, direction))
  expect restore(picture.frame, shadows) == peel(picture.frame, shadows)
}

test "any one wrong sum contradicts the rest, even if its lowest byte is right" {
  picture = noise(4, 3, 5)
  directions = directions_of([(0, 1), (1, 1), (-1, 1), (2, 1)])
  shadows = directions.map(direction => mojette.cast(picture, direction))
  s = each(0..shadows.size)
  for line in 0..shadows[s].sums.size {
    for error in [u32(1), 256, 1 << 31, 0xffff_ffff] {
      var wrong = copy shadows
      wrong[s].sums[line] = wrong[s].sums[line] +% error
      expect restore(picture.frame, wrong) fails Contradiction {}
    }
  }
}

test "a sum that's too large for its line is a contradiction, though nothing can be read off" {
  frame = Frame { width: 1, height: 2 }
  direction = Direction { p: 0, q: 1 }
  expect restore(frame, [Shadow { direction, sums: [510] }]).known_count() == 0
  expect restore(frame, [Shadow { direction, sums: [511] }]) fails Contradiction {}
}
