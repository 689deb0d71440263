import codec
import ./geometry { Direction }
import ./models/plain_casting
import ./models/plain_png
import ./palette { Palette }
import ./restoring
import ./samples { noise, view_of }

fn file_of(view: View, meaning: Palette) -> List<u8> {
  var file = List<u8>()
  write(view, meaning.paints(), piece => file.extend(piece))
  file
}

// The signature, and then each chunk.
fn pieces(view: View) -> List<Text> {
  file = file_of(view, :map)
  var found = [codec.hex(file[..8])].list(), at = 8
  while at < file.size {
    end = at + 12 + file.load_be32(at)
    found.push(codec.hex(file[at..end]))
    at = end
  }

  found
}

// The checksums were computed by another program.
test "a known pixel and an unknown one" {
  expect pieces(view_of(Frame { width: 2, height: 1 }, [0, none])) == [
    "89504e470d0a1a0a",
    "0000000d49484452000000020000000108020000007b40e8dd",
    "00000002494441547801ec1a7ed2",
    "0000000c49444154000700f8ff000b2f63303030b5d367dc",
    "0000000949444154010000ffff03e0012ee6718a90",
    "0000000049454e44ae426082",
  ]
}

test "the widest row is split into blocks" {
  view = view_of(Frame { width: 65_535, height: 1 }, List<u8?>.filled(65_535, none))
  expect pieces(view)[3..7].map(piece => piece.size / 2 - 17) == [65_535, 65_535, 65_535, 1]
}

// The larger pictures have several bands, and the widest has rows of several blocks.
test "a whole or half-peeled view gives the plain version's file" {
  (width, height, p) = each((20, 9, 7), (21, 9, 7), (5, 3, 9), (400, 300, 134), (30_000, 5, 10_001))
  picture = noise(width, height, 1)
  directions = [Direction { p, q: 1 }, Direction { p: -p, q: 1 }, Direction { p, q: 5 }]
  shadows = directions[..each(1..=3)].map(direction => plain_casting.cast(picture, direction))
  shown = restoring.restore(picture.frame, shadows)
  for meaning in [Palette.map, :own(samples.random_colors(1))] {
    expect file_of(shown, meaning) == plain_png.file_of_view(shown, meaning)
  }
}

test "the longest and brightest row doesn't overflow its checksum" {
  size = 1 + 3 * 65_535
  checksum = Adler32.of(List.filled(size, u8(255)))
  expect checksum.total == 255 * size % 65_521
  expect checksum.weighted == 255 * size * (size + 1) / 2 % 65_521
}
