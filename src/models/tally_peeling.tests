// Peels one pixel at a time, with every shadow in memory and a tally for each line. The program is
// compared with this where plain_peeling.tests won't do: on pictures that are too large for that,
// and on shadows whose sums are wrong. Both give the pixels row by row from the top left.
import ../geometry { Direction, Frame, first_line, line_count }
import ../mojette { Picture }
import ./plain_casting { Shadow }

// A pixel and its position, packed so that a line's whole state is the sum of its pixels' tallies:
//
//   bits 0 to 15   1, which adds up to a count. A line has fewer than 2^16 pixels
//   bits 16 to 31  x
//   bits 32 to 47  y
//   bits 56 to 63  the pixel's value
//
// The sum wraps, and its upper fields carry into each other, but subtracting undoes all of that. So
// when the count is down to 1, what's left is exactly the last pixel's tally. That spares us a walk
// along the line to find it, and taking a pixel out of a shadow is one subtraction.
type Tally = u64

fn position_tally(x: u16, y: u16) -> Tally { 1 | (u64(x) << 16) | (u64(y) << 32) }
fn value_tally(value: u8) -> Tally { u64(value) << 56 }

fn count_of(tally: Tally) -> u16 { u16.wrap(tally) }
fn x_of(tally: Tally) -> u16 { u16.wrap(tally >> 16) }
fn y_of(tally: Tally) -> u16 { u16.wrap(tally >> 32) }
fn value_of(tally: Tally) -> u8 { u8(tally >> 56) }

// The lines of all the shadows, end to end.
type Lines {
  tallies: List<Tally>,
  // In shadow s, the pixel (x, y) is on line `row_starts[y * shadows.size + s] + x`.
  row_starts: List<Size>,
}

fn Lines.new(frame: Frame, shadows: [Shadow]) -> Lines {
  var tallies = List<Tally>()
  var row_starts = List.filled(frame.height * shadows.size, Size(0))
  tallies.reserve(shadows.sum(shadow => shadow.sums.size))
  for s, shadow in shadows {
    start = tallies.size

    // A pixel is one byte, so the lowest byte of a sum is all that's needed to read it off.
    for sum in shadow.sums { tallies.push(value_tally(u8.wrap(sum))) }
    for y in 0..frame.height {
      first = start + first_line(frame, shadow.direction, y)
      row_starts[y * shadows.size + s] = first
      add_positions(edit tallies[first..first + frame.width], u16(y))
    }
  }

  Lines { tallies, row_starts }
}

fn add_positions(edit tallies: [Tally], y: u16) {
  require tallies.size <= geometry.max_side

  for x in 0..tallies.size { tallies[x] = tallies[x] +% position_tally(u16(x), y) }
}

// Finds a line with one unknown pixel, reads that off, subtracts it from every shadow, and carries
// on until no such line is left. Each pixel is subtracted once from each shadow.
pub fn peel(frame: Frame, shadows: [Shadow]) -> List<u8?> {
  require every shadow in shadows { shadow.sums.size == line_count(frame, shadow.direction) }

  Lines { tallies, row_starts } = Lines.new(frame, shadows)
  var lines = tallies
  var pixels = List<u8?>.filled(frame.area(), none)

  // The pixels that have been read off but not yet subtracted.
  var wave = List<Tally>(), next_wave = List<Tally>()
  for tally in lines { read_off(tally, frame, edit pixels, edit wave) }
  while not wave.is_empty() {
    for pixel in wave {
      row = Int(y_of(pixel)) * shadows.size
      for start in row_starts[row..row + shadows.size] {
        edit line = lines[start + x_of(pixel)]
        line = line -% pixel
        read_off(line, frame, edit pixels, edit next_wave)
      }
    }

    swap(edit wave, edit next_wave)
    next_wave.clear()
  }

  pixels
}

// Several lines may come down to the same pixel, and only the first adds it to `found`.
inline fn read_off(line: Tally, frame: Frame, edit pixels: [u8?], edit found: List<Tally>) {
  if count_of(line) != 1 { return }
  edit pixel = pixels[Int(y_of(line)) * frame.width + x_of(line)]
  if pixel is none {
    pixel = value_of(line)
    found.push(line)
  }
}

// The shadows aren't all of one picture.
pub data Contradiction {}

// Peels, and then checks the pixels against the whole of every sum, since `peel` takes the shadows
// on trust. If all are known, that means casting the very same shadows again.
pub fn restore(frame: Frame, shadows: [Shadow]) -> List<u8?> {
  require every shadow in shadows { shadow.sums.size == line_count(frame, shadow.direction) }

  pixels = peel(frame, shadows)
  if not could_cast(frame, pixels, shadows) { fail Contradiction {} }
  pixels
}

// Whether each sum is between the least and the most that the unknown pixels allow.
fn could_cast(frame: Frame, pixels: [u8?], shadows: [Shadow]) -> Bool {
  darkest = Picture { frame, pixels: pixels.map(pixel => pixel else 0) }
  brightest = Picture { frame, pixels: pixels.map(pixel => pixel else 255) }
  for shadow in shadows {
    least = plain_casting.cast(darkest, shadow.direction).sums
    most = plain_casting.cast(brightest, shadow.direction).sums
    for line, sum in shadow.sums {
      if not (least[line] <= sum <= most[line]) { return false }
    }
  }

  true
}
