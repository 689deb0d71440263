import ./mojette
import ./peeling
import ./samples { noise }

test "the directions come in mirrored pairs, tallest first" {
  expect choose(Frame { width: 12, height: 9 }, 5, 3).map(d => (d.p, d.q))
    == [(4, 3), (-4, 3), (4, 1), (-4, 1), (5, 4)]
}

test "a frame with too few fair directions is refused" {
  expect choose(Frame { width: 4, height: 3 }, 3, 3) fails TooFewDirections { found: 0 }
  expect choose(Frame { width: 6, height: 3 }, 3, 3) fails TooFewDirections { found: 2 }
  expect choose(Frame { width: 100, height: 1 }, 2, 2) fails TooFewDirections { found: 0 }
}

test "every frame of at least 200 by 200 has room for a dozen different directions" (
  frame: Frame,
  pick: u8,
) {
  if frame.width < 200 or frame.height < 200 { return }
  expect Set.of(choose(frame, 12, 1 + Int(pick) % 12)).size == 12
}

test "any shadows that are as many as needed restore the picture, and no fewer do" {
  picture = noise(each(24, 25, 29), 22, 3)
  needed = each(1..=5)
  shadows = choose(picture.frame, 6, needed).map(direction => mojette.cast(picture, direction))
  for subset in u64(0)..64 {
    var gathered = List<mojette.Shadow>()
    for i, shadow in shadows {
      if (subset >> i) & 1 == 1 { gathered.push(shadow) }
    }

    view = peeling.restore(picture.frame, gathered)
    expect (view.pixels == picture.pixels.map(pixel => some(pixel))) == (gathered.size >= needed)
  }
}
