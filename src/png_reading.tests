import random
import ./models/plain_png { chunk }
import ./palette { gray }
import ./samples { SmallSide }

fn header_of(width: Int, height: Int, depth: Int, code: Int) -> List<u8> {
  concat([u32(width).be_bytes(), u32(height).be_bytes(), [u8(depth), u8(code), 0, 0, 0]])
}

// `extras` are whole chunks. The stream is split in two, since it may be anywhere.
fn file_of(header: [u8], extras: [u8], stream: [u8]) -> List<u8> {
  concat([
    png_chunks.signature,
    chunk("IHDR", header),
    extras,
    chunk("IDAT", stream.first_items(3)),
    chunk("IDAT", stream[min(3, stream.size)..]),
    chunk("IEND", []),
  ])
}

fn zipped(rows: [u8]) -> List<u8> { gzip.compress(rows, :zlib) }

// The pixels of a file with one unfiltered row.
fn row_of(width: Int, depth: Int, code: Int, extras: [u8], row: [u8]) -> List<Color> {
  decode(file_of(header_of(width, 1, depth, code), extras, zipped(concat([[0], row])))).pixels
}

fn rgb(red: u8, green: u8, blue: u8) -> Color { Color { red, green, blue } }

test "grays of every depth are stretched to reach white" {
  expect row_of(9, 1, 0, [], [0b1010_0001, 0b0111_1111])
    == [255, 0, 255, 0, 0, 0, 0, 255, 0].map(level => gray(u8(level)))
  expect row_of(3, 2, 0, [], [0b0110_1100]) == [gray(85), gray(170), white]
  expect row_of(3, 4, 0, [], [0x1e, 0x70]) == [gray(17), gray(238), gray(119)]
  expect row_of(2, 8, 0, chunk("gAMA", [0, 0, 0, 9]), [7, 200]) == [gray(7), gray(200)]
}

test "the one clear color becomes white" {
  expect row_of(2, 4, 0, chunk("tRNS", each([0, 1], [9, 0x21])), [0x12]) == [white, gray(34)]
  extras = chunk("PLTE", [9, 9, 9]) + chunk("tRNS", [0, 1, 0, 2, 0, 3])
  expect row_of(2, 8, 2, extras, [1, 2, 3, 1, 2, 4]) == [white, rgb(1, 2, 4)]
}

test "transparency is laid over white, and rounded to the nearest" {
  expect row_of(3, 8, 4, [], [9, 0, 9, 255, 100, 128]) == [white, gray(9), gray(177)]
  expect row_of(2, 8, 6, [], [0, 127, 128, 1, 10, 20, 30, 200])
    == [rgb(254, 254, 255), rgb(63, 71, 79)]
  extras = chunk("PLTE", [1, 2, 3, 10, 20, 30, 4, 5, 6]) + chunk("tRNS", [0, 200])
  expect row_of(3, 2, 3, extras, [0b0001_1000]) == [white, rgb(63, 71, 79), rgb(4, 5, 6)]
}

// Filters rows of `size` bytes as the standard says, each in a way of its own.
fn filtered(bytes: [u8], size: Int, pixel_size: Int, seed: Int) -> List<u8> {
  var rows = List<u8>(), rng = random.new(seed), filter = 0
  for at, byte in bytes {
    if at % size == 0 {
      filter = rng.below(5)
      rows.push(u8(filter))
    }

    a = if at % size >= pixel_size { Int(bytes[at - pixel_size]) } else { 0 }
    b = if at >= size { Int(bytes[at - size]) } else { 0 }
    c = if at >= size and at % size >= pixel_size { Int(bytes[at - size - pixel_size]) } else { 0 }
    nearest = [a, b, c].sorted_by(neighbor => (a + b - c - neighbor).abs())[0]
    rows.push(u8.wrap(byte - [0, a, b, (a + b) / 2, nearest][filter]))
  }

  rows
}

test "filters change no pixel, of any kind or depth" (
  width: SmallSide,
  height: SmallSide,
  seed: Int,
) {
  for (depth, code, bits) in [(1, 0, 1), (4, 0, 4), (8, 0, 8), (8, 4, 16), (8, 2, 24), (8, 6, 32)] {
    // With few values, Paeth's filter often has to break a tie.
    size = (width * bits).ceil_div(8)
    var rng = random.new(seed)
    bytes = rng.bytes(size * height).map(byte => byte % 6 * 51)
    stream = zipped(filtered(bytes, size, bits.ceil_div(8), seed))
    expect decode(file_of(header_of(width, height, depth, code), [], stream)).pixels
      == bytes.chunks(size).list().flat_map(row => row_of(width, depth, code, [], row))
  }
}

test "rows may be split between the pieces that are unpacked, or longer than those" {
  (width, height) = each((300, 200), (65_535, 2), (1, 65_535))
  original = samples.random_photo(width, height, 1)
  bytes = samples.p6_of(original).last_items(3 * width * height).list()
  expect decode(
    file_of(header_of(width, height, 8, 2), [], zipped(filtered(bytes, 3 * width, 3, 1)))
  ) == original
}

fn refusal_of(file: [u8]) -> Flaw? {
  _ = decode(file) catch flaw { return flaw }
  none
}

test "a header that isn't taken is refused for its own reason" {
  for (at, value, flaw) in [
    (3, 0, Flaw.bad_sides),
    (5, 1, :bad_sides),
    (8, 16, :too_deep),
    (8, 4, :bad_header),
    (8, 0, :bad_header),
    (9, 1, :bad_header),
    (10, 1, :bad_header),
    (11, 1, :bad_header),
    (12, 1, :interlaced),
    (12, 2, :bad_header),
  ] {
    var header = header_of(1, 1, 8, 2)
    header[at] = u8(value)
    expect refusal_of(file_of(header, [], zipped([0, 1, 2, 3]))) == flaw
  }
}

test "a palette or a transparency that doesn't suit the picture is refused" {
  one_color = chunk("PLTE", [1, 2, 3])
  expect row_of(1, 8, 3, one_color, [1]) fails :bad_pixels
  expect row_of(1, 8, 3, [], [0]) fails :bad_chunks
  expect row_of(1, 8, 3, chunk("PLTE", List.filled(each(0, 4, 771), u8(0))), [0]) fails :bad_chunks
  expect row_of(1, 8, 3, one_color + chunk("tRNS", [1, 2]), [0]) fails :bad_chunks
  expect row_of(1, 8, 0, each(one_color, chunk("tRNS", [1])), [0]) fails :bad_chunks
  expect row_of(1, 8, 4, chunk("tRNS", [0, 1]), [0, 0]) fails :bad_chunks
}

test "good checksums don't excuse too little data, too much, or a wrong filter" {
  header = header_of(1, 2, 8, 0)
  stream = zipped([0, 1, 0, 2])
  expect decode(file_of(header, [], stream)).pixels == [gray(1), gray(2)]
  for size in 0..stream.size {
    expect decode(file_of(header, [], stream[..size])) fails :cut_short
  }

  expect decode(file_of(header, [], zipped([0, 1, 0]))) fails :cut_short
  expect decode(file_of(header_of(65_535, 65_535, 8, 6), [], stream)) fails :cut_short
  expect decode(file_of(header, [], zipped([0, 1, 0, 2, 0]))) fails :extra_pixels
  expect decode(file_of(header, [], stream + [0])) fails :extra_pixels
  expect decode(file_of(header, [], zipped([0, 1, 5, 2]))) fails :bad_pixels
  expect decode(file_of(header, [], stream[..stream.size - 1] + [0])) fails :bad_pixels
}

// One of EXIF's tags, with a whole number of 1, 2 or 4 bytes.
data Field { tag: u16, size: Int = 2, value: u8 }

const orientation: u16 = 0x112

// EXIF data that describes the main picture, after a gap, and then its thumbnail.
fn exif_of(order: Str, gap: Int, main: [Field], thumbnail: [Field]) -> List<u8> {
  var bytes = concat([order, written(order, 42, 2), written(order, 8 + gap, 4)])
  bytes.grow_by(gap, 0)
  for index, fields in [main, thumbnail] {
    bytes.extend(written(order, fields.size, 2))
    for field in fields {
      kind = if field.size == 1 { 1 } else if field.size == 2 { 3 } else { 4 }
      bytes.extend(concat([written(order, field.tag, 2), written(order, kind, 2)]))
      bytes.extend(concat([written(order, 1, 4), written(order, field.value, field.size)]))
      bytes.grow_by(4 - field.size, 0xff)
    }

    bytes.extend(written(order, if index == 0 { bytes.size + 4 } else { 0 }, 4))
  }

  bytes
}

fn written(order: Str, number: Int, size: Int) -> List<u8> {
  bytes = u32(number).le_bytes()[..size].list()
  if order == "II" { bytes } else { bytes.reversed() }
}

// A picture with these EXIF chunks either is read as it is without them, or is refused as turned.
fn is_refused_as_turned(exifs: [List<u8>]) -> Bool {
  original = samples.random_photo(3, 2, 1)
  chunks = exifs.flat_map(exif => chunk("eXIf", exif))
  file = each(plain_png.file_of(original, chunks, []), plain_png.file_of(original, [], chunks))
  decoded = decode(file) catch flaw {
    expect flaw.message.contains("Save it upright")
    return true
  }

  expect decoded == original
  false
}

test "a PNG is refused just if its main picture has an orientation from 2 to 8" (
  others: List<(u16, u8)>,
  place: u8,
  gap: u8,
  of_thumbnail: u8,
) {
  value = each(0..=10)
  var main = others
    .filter(((tag, _)) => tag != orientation)
    .map(((tag, number)) => Field { tag, value: number })
  if value < 10 {
    main.insert(place % (main.size + 1), Field {
      tag: orientation,
      size: 1 << (place % 3),
      value: u8(value),
    })
  }

  thumbnail = [Field { tag: orientation, value: of_thumbnail % 10 }]
  expect is_refused_as_turned([exif_of(each("II", "MM"), gap, main, thumbnail)])
    == (2 <= value <= 8)
}

fn exif_with(order: Str, value: u8) -> List<u8> {
  exif_of(order, 0, [Field { tag: orientation, value }], [])
}

test "an orientation counts in any of several chunks, and after JPEG's label" {
  (upright, turned) = (exif_with("II", 1), exif_with("MM", 6))
  expect is_refused_as_turned(each([upright, turned], [turned, upright], [[], turned]))
  expect is_refused_as_turned([concat(["Exif", [0, 0], turned])])
}

test "EXIF data that can't be understood is ignored" {
  turned = exif_with(each("II", "MM"), 6)

  // These are in the byte order, the 42, the start of the fields, and the tag, type and count.
  var spoiled = copy turned
  spoiled[each(each(0..8), each(10..18))] ^= 0x80
  expect not is_refused_as_turned([spoiled])
}

test "EXIF data that's cut short has an orientation only if that's all there" {
  (turned, size) = (exif_with(each("II", "MM"), 6), each(0..=26))
  expect is_refused_as_turned([turned[..size].list()]) == (size >= 22)
}
