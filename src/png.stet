// Writes a view as a PNG file, with a pixel for each of its own. The data isn't compressed.
//
// The file is an `opening`, the bands of rows and an `ending`. Any core can make any band.
import crc
import ./geometry { Frame }
import ./palette { Color, Paints }
import ./png_chunks
import ./view { View }

// The side, in pixels, of the squares that mark what's unknown.
const square_size = 8
const max_block_size = 65_535

// About how many bytes a band has.
const band_size = 256 * 1024

// Passes the file to `add`, a band at a time.
pub fn write<E>(view: View, paints: Paints<Color>, add: fn([u8]) fails E) {
  add(opening(view.frame()))
  var checksum = Adler32.new()
  for top in band_tops(view.frame()) {
    next = band(view, paints, top)
    add(next.bytes)
    checksum.append(next.checksum)
  }

  add(ending(checksum))
}

pub fn opening(frame: Frame) -> List<u8> {
  var file = copy png_chunks.signature, header = List<u8>()
  header.put_be32(u32(frame.width))
  header.put_be32(u32(frame.height))
  header.extend([8, 2, 0, 0, 0])  // 8 bits each of red, green and blue, and no interlacing.
  add_chunk(edit file, "IHDR", header, [])

  // The IDAT chunks together are one zlib stream.
  add_chunk(edit file, "IDAT", [0x78, 0x01], [])
  file
}

// `checksum` is of all the bands.
pub fn ending(checksum: Adler32) -> List<u8> {
  var file = List<u8>()
  add_chunk(edit file, "IDAT", block_header(0, is_last: true), checksum.value().be_bytes())
  add_chunk(edit file, "IEND", [], [])
  file
}

pub data Band { bytes: List<u8>, checksum: Adler32 }

fn scanline_size(frame: Frame) -> Size { 1 + 3 * frame.width }
fn band_height(frame: Frame) -> Size { band_size.ceil_div(scanline_size(frame)) }

// The first row of each band.
pub fn band_tops(frame: Frame) -> List<Size> {
  List.filled_by(frame.height.ceil_div(band_height(frame)), index => index * band_height(frame))
}

pub fn band(view: View, paints: Paints<Color>, top: Size) -> Band {
  frame = view.frame()
  size = scanline_size(frame)
  packed_colors = paints.known.map(color => color.packed())
  var bytes = List<u8>(), checksum = Adler32.new()
  var values = List.filled(frame.width, u8(0))
  var scanline = List.filled(size + 1, u8(0))  // Its first byte says that it has no filter.
  bytes.reserve(band_height(frame) * (size + 17 * size.ceil_div(max_block_size)))
  for y in top..min(top + band_height(frame), frame.height) {
    view.copy_row(y, edit values)
    paint(values, packed_colors, edit scanline[1..])
    view.each_unknown_run(y, (start, end) => {
      paint_unknown(paints, start, y, edit scanline[1 + 3 * start..1 + 3 * end])
    })

    checksum.append(Adler32.of(scanline[..size]))
    for block in scanline[..size].chunks(max_block_size) {
      add_chunk(edit bytes, "IDAT", block_header(u16(block.size), is_last: false), block)
    }
  }

  Band { bytes, checksum }
}

// Four bytes are stored for each pixel, and the next one overwrites the last of them.
fn paint(values: [u8], packed_colors: [u32], edit colors: [u8]) {
  require colors.size == 3 * values.size + 1

  known_colors = packed_colors[..256]
  for x, value in values { colors.store_le32(3 * x, known_colors[value]) }
}

// `colors` are those of the pixels from column `start` on.
fn paint_unknown(paints: Paints<Color>, start: Size, y: Size, edit colors: [u8]) {
  (even, odd) =
    (paints.of(none, 0, y / square_size).packed(), paints.of(none, 1, y / square_size).packed())
  for index in 0..colors.size / 3 {
    color = if (start + index) / square_size % 2 == 0 { even } else { odd }
    colors[3 * index..3 * index + 3].copy_from(color.le_bytes()[..3])
  }
}

// What comes before `size` bytes that are stored as they are.
fn block_header(size: u16, is_last: Bool) -> [u8; 5] {
  [u8(Int(is_last)), u8.wrap(size), u8(size >> 8), u8.wrap(~size), u8(~size >> 8)]
}

// Adds a chunk whose body is `start` and then `rest`.
fn add_chunk(edit file: List<u8>, kind: Str, start: [u8], rest: [u8]) {
  file.put_be32(u32(start.size + rest.size))
  checked_from = file.size
  file.extend(kind)
  file.extend(start)
  file.extend(rest)
  file.put_be32(crc.crc32(0, file[checked_from..]))
}

const modulus = 65_521
type Residue = Int where 0 <= it < modulus

// zlib's checksum (RFC 1950) of some bytes, in a form that can be joined to another's. `total` is
// their sum, and in `weighted` the last byte counts once, the one before it twice, and so on.
pub type Adler32 { size: Residue, total: Residue, weighted: Residue }

pub fn Adler32.new() -> Adler32 { Adler32 { size: 0, total: 0, weighted: 0 } }

const lanes = 64

// Each lane has every 64th byte. The longest row takes 3,072 rounds, so no sum gets to 2^31, and a
// guard for that would keep the loop from being vectorized.
simd fn Adler32.of(row: [u8]) -> Adler32 {
  require row.size <= 1 + 3 * geometry.max_side

  var totals = [u32(0); lanes], running = [u32(0); lanes]
  rounds = row.size / lanes
  for round in 0..rounds {
    bytes = row[round * lanes..(round + 1) * lanes]
    for k in 0..lanes {
      totals[k] = totals[k] +% u32(bytes[k])
      running[k] = running[k] +% totals[k]
    }
  }

  var total = 0, weighted = 0
  for k in 0..lanes {
    total += totals[k]
    weighted += lanes * Int(running[k]) - k * Int(totals[k])
  }

  for byte in row[rounds * lanes..] {
    total += byte
    weighted += total
  }

  Adler32 { size: row.size % modulus, total: total % modulus, weighted: weighted % modulus }
}

pub fn Adler32.append(edit self, later: Adler32) {
  @weighted = (@weighted + later.size * @total + later.weighted) % modulus
  @total = (@total + later.total) % modulus
  @size = (@size + later.size) % modulus
}

// The standard starts its sum at 1.
fn Adler32.value(self) -> u32 {
  u32((((@weighted + @size) % modulus) << 16) | ((@total + 1) % modulus))
}
