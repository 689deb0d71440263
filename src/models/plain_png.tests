// Writes a PNG plainly, a pixel at a time. png.stet is compared with this.
import crc
import gzip
import ../palette { Color, Paints, Palette }
import ../photo { Photo }
import ../png_chunks
import ../view { View }

// The side, in pixels, of the squares that mark what's unknown.
const square_size = 8
const max_block_size = 65_535

pub fn file_of_view(view: View, meaning: Palette) -> List<u8> {
  var file = List<u8>()
  write(view, meaning.paints(), piece => file.extend(piece))
  file
}

// Passes the file to `add`, about a row at a time.
fn write<E>(view: View, paints: Paints<Color>, add: fn([u8]) fails E) {
  add([0x89, 'P', 'N', 'G', '\r', '\n', 0x1a, '\n'])

  var header = List<u8>()
  header.put_be32(u32(view.frame().width))
  header.put_be32(u32(view.frame().height))
  header.extend([8, 2, 0, 0, 0])  // 8 bits each of red, green and blue, and no interlacing.
  add(chunk("IHDR", header))

  // The IDAT chunks together are one zlib stream.
  add(chunk("IDAT", [0x78, 0x01]))
  var checksum = Adler32 {}
  for y in 0..view.frame().height {
    row = scanline(view, paints, y)
    checksum.add(row)
    for block in row.chunks(max_block_size) {
      add(chunk("IDAT", stored_block(block, is_last: false)))
    }
  }

  add(chunk("IDAT", concat([stored_block([], is_last: true), checksum.value().be_bytes()])))
  add(chunk("IEND", []))
}

// A compressed file, as another program might save, with any chunks that go around its pixels.
pub fn file_of(original: Photo, earlier: [u8] = [], later: [u8] = []) -> List<u8> {
  var rows = List<u8>()
  for row in original.pixels.chunks(original.frame.width) {
    rows.push(0)
    for color in row { rows.extend(color.levels()) }
  }

  header = concat([
    u32(original.frame.width).be_bytes(),
    u32(original.frame.height).be_bytes(),
    [8, 2, 0, 0, 0],
  ])
  concat([
    png_chunks.signature,
    chunk("IHDR", header),
    earlier,
    chunk("IDAT", gzip.compress(rows, :zlib)),
    later,
    chunk("IEND", []),
  ])
}

fn scanline(view: View, paints: Paints<Color>, y: Size) -> List<u8> {
  var row: List<u8> = [0]  // No filter.
  for x in 0..view.frame().width {
    color = paints.of(view.pixel(x, y), x / square_size, y / square_size)
    row.extend([color.red, color.green, color.blue])
  }

  row
}

fn stored_block(bytes: [u8], is_last: Bool) -> List<u8> {
  size = u16(bytes.size)
  concat([[u8(Int(is_last))], size.le_bytes(), (~size).le_bytes(), bytes])
}

pub fn chunk(kind: Str, body: [u8]) -> List<u8> {
  checksum = crc.crc32(crc.crc32(0, kind), body)
  concat([u32(body.size).be_bytes(), kind, body, checksum.be_bytes()])
}

// zlib's checksum (RFC 1950).
type Adler32 { low: Int = 1, high: Int = 0 }

// The longest row is far too short to overflow an Int, so one reduction at its end is enough.
fn Adler32.add(edit self, row: [u8]) {
  for byte in row {
    @low += byte
    @high += @low
  }

  @low %= 65_521
  @high %= 65_521
}

fn Adler32.value(self) -> u32 { u32((@high << 16) | @low) }
