import codec
import ./models/plain_casting
import ./samples {
  Slopes, SmallSide, colored_noise, decode, directions_of, files_of, forged, noise,
}

fn sample_file() -> List<u8> {
  files_of(noise(3, 2, 1), directions_of([(1, 1), (-2, 1)]))[1]
}

// The hashes were computed by another program. Players may hold files like this, so it must stay.
test "the format, worked by hand" {
  picture = Picture { frame: Frame { width: 2, height: 2 }, pixels: [1, 2, 3, 4] }
  expect codec.hex(files_of(picture, [Direction { p: -1, q: 1 }])[0])
    == "4d4f4a4554544531020002000100"
      + "4aadbe6ebf99a18822af3c8a7ad70d7d03c7da9e9fd8080e864ad675b9d09805"
      + "d7033cfe79fa7d7a959d86589bfcacfbe39058567fc0c20c193d7cee1a1b9294"
      + "ffffffff01000000010000000500000004000000"
}

test "the format with colors, worked by hand" {
  colors =
    samples.repeated([Color { red: 1, green: 2, blue: 3 }, Color { red: 4, green: 5, blue: 6 }])
  picture = Picture {
    frame: Frame { width: 2, height: 2 },
    pixels: [1, 2, 3, 4],
    palette: :own(colors),
  }

  expect codec.hex(files_of(picture, [Direction { p: -1, q: 1 }])[0])
    == "4d4f4a4554544532020002000100"
      + "4aadbe6ebf99a18822af3c8a7ad70d7d03c7da9e9fd8080e864ad675b9d09805"
      + "010203040506".repeat(128)
      + "bd7672fe6b49807a14725cf9dd4bae7f939f8d829d3063e3f0e71c2dc66b1112"
      + "ffffffff01000000010000000500000004000000"
}

test "colors that spell a part's hash don't vouch for it" {
  part: List<u8> = [0, 0, 0, 0, 1, 0, 0, 0, 9, 0, 0, 0]
  colors = samples.repeated(concat([sha256(part), [0]]).chunks(3).map(rgb => Color.at(rgb, 0)))
  header = samples.header_for(Frame { width: 1, height: 1 }, ["another".bytes], :own(colors))
  expect decode(header + part) fails :bad_sums
}

test "each file reads back as its shadow, and all name the same puzzle" (
  width: SmallSide,
  height: SmallSide,
  seed: u8,
  slopes: Slopes,
  is_own: Bool,
) {
  picture = if is_own { colored_noise(width, height, seed) } else { noise(width, height, seed) }
  directions = directions_of(slopes)
  if directions.is_empty() { return }
  files = files_of(picture, directions).map(file => decode(file))
  puzzle = Puzzle {
    header: files[0].label.puzzle.header,
    frame: picture.frame,
    shadow_count: directions.size,
  }

  expect files.map(file => file.label) == directions.map(direction => Label { puzzle, direction })
  expect files.map(file => file.shadow) == directions.map(d => plain_casting.cast(picture, d))
  expect puzzle.palette() == picture.palette
}

test "a file with any one bit flipped is refused" {
  for at in 0..sample_file().size {
    for bit in 0..8 {
      var file = sample_file()
      file[at] ^= u8(1) << bit
      expect decode(file) fails _
    }
  }
}

test "a file that's cut short anywhere, or has grown, is refused" {
  file = sample_file()
  for size in 0..8 { expect decode(file[..size]) fails :not_a_shadow }
  for size in 8..110 { expect decode(file[..size]) fails :bad_header }
  for size in 110..file.size { expect decode(file[..size]) fails :bad_sums }
  expect decode(file + [0]) fails :bad_sums
}

test "good checksums don't excuse impossible contents" {
  frame = Frame { width: 1, height: 1 }
  expect decode(forged(frame, [0, 0, 0, 0, 1, 0, 0, 0, 9, 0, 0, 0])).shadow.sums == [9]
  expect decode(forged(frame, [])) fails :impossible
  expect decode(forged(frame, [0, 0, 0, 0, 1, 0, 0, 0])) fails :impossible
  expect decode(forged(frame, [0, 0, 0, 0, 1, 0, 0, 0, 9, 0, 0, 0, 0])) fails :impossible
  expect decode(forged(frame, [0, 0, 0, 0, 0, 0, 0, 0, 9, 0, 0, 0])) fails :impossible
  expect decode(forged(frame, [2, 0, 0, 0, 2, 0, 0, 0, 9, 0, 0, 0])) fails :impossible
  expect decode(forged(frame, [0, 0, 0, 128, 1, 0, 0, 0, 9, 0, 0, 0])) fails :impossible
}

// With 4,094 shadows, the puzzle's part ends just short of a piece, and with 4,095 just after one.
test "parts that are made a piece at a time are the plain ones" {
  (picture, extra) = each((noise(300, 200, 1), 0), (colored_noise(300, 200, 1), 768))
  directions = [(1, 1), (-200, 1), (151, 2), (300, 7)].map(((p, q)) => Direction { p, q })
  shadow_count = each(4, 4094, 4095)
  var encoder = PartEncoder(picture, directions, shadow_count)
  var parts = List<List<u8>>.filled(directions.size, [])
  while not encoder.is_done() {
    encoder.advance()
    for index, edit part in parts {
      piece = encoder.piece(index)
      if piece.is_empty() { continue }
      expect encoder.part_start + encoder.start == 46 + 32 * shadow_count + extra + part.size
      part.extend(piece)
    }
  }

  expect parts == directions.map(d => samples.shadow_part(plain_casting.cast(picture, d)))
  expect encoder.digests() == parts.map(part => sha256(part))
}
