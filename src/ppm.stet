// Reads a PPM file. Its header is a magic, the width, the height and the largest value. The reds,
// greens and blues follow, as numbers like those in a P3 file, or as bytes in a P6.
import ./palette { Color }
import ./photo { Flaw, Photo }

pub fn is_ppm(start: [u8]) -> Bool { start.starts_with("P3") or start.starts_with("P6") }

pub fn decode(file: [u8]) -> Photo fails Flaw {
  claim never panics

  if file.size < 2 or not is_ppm(file) { fail :other_kind }
  var rest = Rest { bytes: file[2..] }
  width = rest.number(:bad_header)
  height = rest.number(:bad_header)
  largest = rest.number(:bad_header)
  if rest.bytes.is_empty() { fail :cut_short }
  frame = photo.frame_of(width, height)
  if largest != 255 { fail :other_range }

  pixels = if file[1] == '3' {
    rest.written_pixels(frame.area())
  } else {
    rest.raw_pixels(frame.area())
  }

  Photo { frame, pixels }
}

// What hasn't been read yet.
type Rest { bytes: [u8] }

const spaces = ascii_set(" \t\n\u{b}\u{c}\r")
const line_ends = ascii_set("\n\r")

fn starts_blank(byte: u8) -> Bool { byte == '#' or spaces.has(byte) }

// Skips one space, or one comment with the end of its line, and says whether there was one.
fn Rest.skip_blank(edit self) -> Bool {
  first = @bytes.first() else return false
  if not starts_blank(first) { return false }
  last = if first == '#' { @bytes.find_in(line_ends) else @bytes.size - 1 } else { 0 }
  @bytes = @bytes[last + 1..]
  true
}

fn Rest.skip_blanks(edit self) {
  while @skip_blank() {}
}

// Only blanks may follow the pixels.
fn Rest.finish(edit self) fails Flaw {
  @skip_blanks()
  if not @bytes.is_empty() { fail :extra_pixels }
}

// No number that a picture may have is as large as this, so it stands for all the larger ones too.
const too_large = 1 << 16

// Reads some blanks and then a number, or fails with `flaw` if something else is there.
fn Rest.number(edit self, flaw: Flaw) -> Size fails Flaw {
  is_apart = @skip_blank()
  @skip_blanks()
  first = @bytes.first() else fail :cut_short
  if not is_apart or not first.is_digit() { fail flaw }

  var number: Size = 0
  while @bytes.first() is some(byte) and byte.is_digit() {
    number = min(10 * number + (byte - '0'), too_large)
    @bytes = @bytes[1..]
  }

  number
}

fn Rest.written_pixels(edit self, count: Size) -> List<Color> fails Flaw {
  claim if succeeds { result.size == count }

  // The list grows as it's read, since the header may be wrong.
  var pixels = List<Color>()
  for _ in 0..count {
    pixels.push(Color { red: @sample(), green: @sample(), blue: @sample() })
  }

  @finish()
  pixels
}

fn Rest.sample(edit self) -> u8 fails Flaw { u8.of(@number(:bad_pixels)) else fail :bad_pixels }

// A P6 file's first pixel may look like a blank, so this is the rule for where the pixels start:
// - The header ends with just one space.
// - If a comment comes before that space, some programs take its line's end for the space and some
//   don't. So the header goes on, through comments and then a space, while there are bytes to
//   spare.
// - If the pixels then start with a blank, and more follows them, the file is refused. They could
//   as well start later, as they do after a header with Windows line ends.
fn Rest.raw_pixels(edit self, count: Size) -> List<Color> fails Flaw {
  claim if succeeds { result.size == count }

  size = 3 * count
  var was_comment = @bytes.starts_with("#")
  if not @skip_blank() { fail :bad_header }
  while was_comment and @bytes.size > size {
    was_comment = @bytes.starts_with("#")
    _ = @skip_blank()
  }

  could_start_later = @bytes.size > size and starts_blank(@bytes[0])
  raw = @bytes.slice(0, size) else fail :cut_short
  @bytes = @bytes[size..]
  @finish()
  if could_start_later { fail :unclear_start }

  List.filled_by(count, at => Color.at(raw, 3 * at))
}
