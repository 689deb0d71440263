import ./models/plain_casting { cast }
import ./samples { Slopes, SmallSide, directions_of, noise }

test "shadows worked by hand" {
  // 1 2 3
  // 4 5 6
  picture = Picture { frame: Frame { width: 3, height: 2 }, pixels: [1, 2, 3, 4, 5, 6] }
  expect cast(picture, Direction { p: 0, q: 1 }).sums == [5, 7, 9]
  expect cast(picture, Direction { p: 1, q: 1 }).sums == [4, 6, 8, 3]
  expect cast(picture, Direction { p: -1, q: 1 }).sums == [1, 6, 8, 6]
  expect cast(picture, Direction { p: 1, q: 2 }).sums == [1, 2, 3, 4, 5, 6]
  expect cast(picture, Direction { p: -4, q: 1 }).sums == [1, 2, 3, 0, 4, 5, 6]
}

test "a shadow has the textbook's sums" (
  width: SmallSide,
  height: SmallSide,
  seed: u8,
  slopes: Slopes,
) {
  picture = noise(width, height, seed)
  for direction in directions_of(slopes) {
    var bins = Map<Int, Int>()
    for at, pixel in picture.pixels {
      bins.get_or_insert(direction.q * (at % width) - direction.p * (at / width), 0) += pixel
    }

    sums = cast(picture, direction).sums.map(sum => Int(sum))
    expect sums.filter(sum => sum > 0).sorted() == bins.values().filter(sum => sum > 0).sorted()
  }
}

test "the longest and brightest line doesn't overflow" {
  frame = Frame { width: 1, height: 65_535 }
  picture = Picture { frame, pixels: List.filled(65_535, u8(255)) }
  expect cast(picture, Direction { p: 0, q: 1 }).sums == [255 * 65_535]
}

fn cast_range(picture: Picture, direction: Direction, first: Size, end: Size) -> List<u32> {
  var bytes = List.filled(4 * (end - first), u8(0xee))
  cast_lines(picture, direction, first, edit bytes)
  bytes.load_le32s(sum => sum)
}

test "any range of lines has the sums that the whole shadow does" (
  width: SmallSide,
  height: SmallSide,
  slopes: Slopes,
  start: u8,
  size: u8,
) {
  picture = noise(width, height, start)
  for direction in directions_of(slopes) {
    sums = cast(picture, direction).sums
    first = Int(start) % sums.size
    end = min(first + size, sums.size)
    expect cast_range(picture, direction, first, end) == sums[first..end]
    expect cast_range(picture, direction, 0, sums.size) == sums
  }
}

test "long families and long, bright lines are cast in parts" {
  (width, height, p) =
    each((9000, 3, 5000), (9000, 3, -9001), (2, 257, 0), (2, 258, 0), (600, 600, 1))
  picture = Picture { frame: Frame { width, height }, pixels: List.filled(width * height, u8(255)) }
  direction = Direction { p, q: 1 }
  sums = cast(picture, direction).sums
  expect cast_range(picture, direction, 0, sums.size) == sums
}
