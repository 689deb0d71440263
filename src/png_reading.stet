// Reads a PNG file, and lays it over white.
import gzip
import ./geometry { Frame }
import ./palette { Color, white }
import ./photo { Flaw, Photo }
import ./png_chunks { Chunks }

pub fn decode(file: [u8]) -> Photo fails Flaw {
  claim never panics

  chunks = png_chunks.split(file)
  header = decode_header(chunks.header)
  coloring = coloring_of(header, chunks)

  // The pixels grow a row at a time, since the header may be wrong.
  size = header.row_size()
  var unpacker = gzip.Decompressor.new(:zlib, header.frame.height * (1 + size))
  var compressed: List<u8>? = chunks.compressed, waiting = List<u8>(), pixels = List<Color>()
  var row = List.filled(size, u8(0)), above = List.filled(size, u8(0))
  while (unpacker.next(() => compressed.take()) catch e { fail flaw_of(e) }) is some(piece) {
    waiting.extend(piece)
    var at = 0
    while waiting.size - at > size {
      row.copy_from(waiting[at + 1..at + 1 + size])
      unfilter(waiting[at], header.pixel_size(), above, edit row)
      add_row(header, coloring, row, edit pixels)
      swap(edit row, edit above)
      at += 1 + size
    }

    waiting.remove_range(0, at)
  }

  if pixels.size != header.frame.area() { fail :cut_short }

  // Some viewers turn it and some don't, so there's no telling where the setter saw the secret.
  if chunks.is_turned { fail :turned }
  Photo { frame: header.frame, pixels }
}

table flaw_of(error: gzip.Error) -> Flaw {
  :truncated                                     => :cut_short
  :too_big or :trailing_data                     => :extra_pixels
  :corrupt or :bad_checksum or :needs_dictionary => :bad_pixels
}

type Channels = Int where 1 <= it <= 4

table Kind   | code: u8 | channels: Channels {
  gray       | 0        | 1
  rgb        | 2        | 3
  indexed    | 3        | 1
  gray_alpha | 4        | 2
  rgb_alpha  | 6        | 4
}

// Bits for each sample.
type Depth = Int where it == 1 or it == 2 or it == 4 or it == 8

data Header { frame: Frame, kind: Kind, depth: Depth }

fn decode_header(body: [u8]) -> Header fails Flaw {
  if body.size != 13 { fail :bad_header }
  frame = photo.frame_of(body.load_be32(0), body.load_be32(4))
  kind = Kind.all.first_where(kind => kind.code == body[9]) else fail :bad_header
  if body[10] != 0 or body[11] != 0 or body[12] > 1 { fail :bad_header }
  if body[8] == 16 and kind is not :indexed { fail :too_deep }
  depth = Depth.of(body[8]) else fail :bad_header
  if depth < 8 and kind.channels > 1 { fail :bad_header }
  if body[12] == 1 { fail :interlaced }
  Header { frame, kind, depth }
}

// These two are in bytes, rounded up.
fn Header.row_size(self) -> Size { (@frame.width * @kind.channels * @depth).ceil_div(8) }
fn Header.pixel_size(self) -> Size { (@kind.channels * @depth).ceil_div(8) }

// How samples turn into colors.
type Coloring =
  | listed(List<Color>)  // There's one sample, and this is the color for each of its values.
  | rgb(clear: Color?)
  | gray_alpha
  | rgb_alpha

fn coloring_of(header: Header, chunks: Chunks) -> Coloring fails Flaw {
  if chunks.colors is some(bytes) {
    if header.kind is :gray | :gray_alpha or bytes.size % 3 != 0 or bytes.size is not 3..=768 {
      fail :bad_chunks
    }
  }

  // tRNS may name one clear color, in two bytes a sample, of which only `depth` bits count.
  match (header.kind, chunks.transparency) {
    (:gray, none) => :listed(grays(header.depth, none))
    (:gray, some([_, clear])) => :listed(grays(header.depth, clear))
    (:rgb, none) => :rgb(none)
    (:rgb, some([_, red, _, green, _, blue])) => :rgb(Color { red, green, blue })
    (:indexed, alphas) =>
      :listed(indexed_colors(chunks.colors else fail :bad_chunks, alphas else []))
    (:gray_alpha, none) => :gray_alpha
    (:rgb_alpha, none) => :rgb_alpha
    else => fail :bad_chunks
  }
}

fn grays(depth: Depth, clear: u8?) -> List<Color> {
  count = 1 << depth
  List.filled_by(count, value => {
    if clear is some(key) and key % count == value {
      white
    } else {
      palette.gray(u8(value * 255 / (count - 1)))
    }
  })
}

// The colors after the last of the `alphas` are opaque.
fn indexed_colors(bytes: [u8], alphas: [u8]) -> List<Color> fails Flaw {
  if alphas.size > bytes.size / 3 { fail :bad_chunks }
  List.filled_by(bytes.size / 3, at => over_white(Color.at(bytes, 3 * at), alphas.get(at) else 255))
}

fn over_white(color: Color, alpha: u8) -> Color {
  Color {
    red: lighten(color.red, alpha),
    green: lighten(color.green, alpha),
    blue: lighten(color.blue, alpha),
  }
}

fn lighten(level: u8, alpha: u8) -> u8 {
  // It's the nearest to the exact mix.
  claim -255 < 2 * (255 * result - level * alpha - 255 * (255 - alpha)) < 255

  u8(255 - (Int(255 - level) * alpha + 127) / 255)
}

fn add_row(header: Header, coloring: Coloring, row: [u8], edit pixels: List<Color>) fails Flaw {
  match coloring {
    :listed(colors) => for x in 0..header.frame.width {
      pixels.push(colors.get(sample(row, x, header.depth)) else fail :bad_pixels)
    }
    :rgb(clear) => for x in 0..row.size / 3 {
      color = Color.at(row, 3 * x)
      pixels.push(if clear == color { white } else { color })
    }
    :gray_alpha => for x in 0..row.size / 2 {
      pixels.push(palette.gray(lighten(row[2 * x], row[2 * x + 1])))
    }
    :rgb_alpha => for x in 0..row.size / 4 {
      pixels.push(over_white(Color.at(row, 4 * x), row[4 * x + 3]))
    }
  }
}

// Samples that share a byte start at its highest bits.
fn sample(row: [u8], x: Size, depth: Depth) -> Int {
  require x * depth < 8 * row.size

  bit = x * depth
  (Int(row[bit / 8]) >> (8 - depth - bit % 8)) & ((1 << depth) - 1)
}

// Each byte of a row was stored as its difference from a guess, which its filter makes from the
// bytes at the same place in the pixels to its left and above it.
fn unfilter(filter: u8, pixel_size: Size, above: [u8], edit row: [u8]) fails Flaw {
  require above.size == row.size

  if filter > 4 { fail :bad_pixels }
  if filter == 0 { return }
  for at, up in above {
    (left, corner) = if at < pixel_size {
      (u8(0), u8(0))
    } else {
      (row[at - pixel_size], above[at - pixel_size])
    }

    row[at] = row[at] +% match filter {
      1 => left
      2 => up
      3 => u8((Int(left) + up) / 2)
      else => paeth(left, up, corner)
    }
  }
}

// The neighbor that's nearest to where a smooth slope would lead.
fn paeth(left: u8, up: u8, corner: u8) -> u8 {
  slope = Int(left) + up - corner
  (to_left, to_up, to_corner) = ((slope - left).abs(), (slope - up).abs(), (slope - corner).abs())
  if to_left <= min(to_up, to_corner) { left } else if to_up <= to_corner { up } else { corner }
}
