// Letters the setter's message on the map, and reads it back. It goes below the X, and inside the
// middle half of the picture, which is the last part to be uncovered.
import ./font
import ./geometry { Frame, Side }
import ./mojette { Picture }
import ./palette { pixel }
import ./view { View }

pub data TooLong {}

// Nothing else in a map's middle half has these shades, which is how `read` finds a banner.
const ink = pixel(:ink, 0)
const paper = pixel(:paper, 0.9)

fn center_row(frame: Frame) -> Size { frame.height * 60 / 100 }

// Each word of a message, as rows of dots.
pub fn words_of(message: Str) -> List<List<Text>> { message.words().map(word => font.rows(word)) }

// The most pixels across and down that a banner may cover.
fn room_in(frame: Frame) -> (Size, Size) { (frame.width / 2, frame.height * 28 / 100) }

// Whether `add` would find room for these words, if only in dots of one pixel.
pub fn fits(words: [List<Text>], frame: Frame) -> Bool {
  (room_width, room_height) = room_in(frame)
  wrap(words, room_width, room_height) is not none
}

// Uses the largest dots that fit. A blank message leaves the picture as it is.
pub fn add(edit picture: Picture, message: Str) {
  words = words_of(message)
  if words.is_empty() { return }

  frame = picture.frame
  (room_width, room_height) = room_in(frame)
  for dot_size in reverse 1..room_height / (font.height + 2) + 1 {
    dots = typeset(words, room_width / dot_size, room_height / dot_size) else continue
    (width, height) = (dots[0].size * dot_size, dots.size * dot_size)
    (left, top) = ((frame.width - width) / 2, center_row(frame) - height / 2)
    for y in 0..height {
      for x in 0..width {
        is_ink = dots[y / dot_size][x / dot_size] == '#'
        picture.pixels[(top + y) * frame.width + left + x] = if is_ink { ink } else { paper }
      }
    }

    return
  }

  fail TooLong {}
}

const space = "..."

// Returns the number of each line's first word, or none if the lines don't fit with a margin of one
// dot.
fn wrap(words: [List<Text>], most_across: Size, most_down: Size) -> List<Size>? {
  var starts = List<Size>(), across = 0
  for index, word in words {
    across += space.size + word[0].size
    if index > 0 and across <= most_across { continue }
    starts.push(index)
    across = 2 + word[0].size
    if across > most_across or 1 + starts.size * (font.height + 1) > most_down { return none }
  }

  starts
}

// Wraps the words into centered lines. Each word, and the result, is rows of dots. Returns none if
// they don't fit.
fn typeset(words: [List<Text>], most_across: Size, most_down: Size) -> List<Text>? {
  starts = try wrap(words, most_across, most_down)
  var lines = List<List<Text>>()
  for number, start in starts {
    line = words[start..(starts.get(number + 1) else words.size)]
    lines.push(List.filled_by(font.height, y => line.map(word => copy word[y]).join(space)))
  }

  across = 2 + try lines.map(line => line[0].size).max()
  var dots: List<Text> = [".".repeat(across)]
  for line in lines {
    for row in line {
      dots.push(row.pad_start((across + row.size) / 2, '.').pad_end(across, '.'))
    }

    dots.push(".".repeat(across))
  }

  dots
}

// The message on a map that's wholly known, in capitals and with one space between words. A
// shadow's file has it only as pixels, and this looks at about one for each dot.
pub fn read(view: View) -> Text? {
  claim never panics

  frame = view.frame()
  (center_x, center_y) = (frame.width / 2, center_row(frame))
  (left, right) = run_around(center_x, frame.width, x => is_banner(view.pixel(x, center_y)))
  (top, bottom) = run_around(center_y, frame.height, y => is_banner(view.pixel(center_x, y)))
  dot_size = try margin_width(view, left, right, top, bottom)

  // The lines go end to end, where their margins make a space.
  var columns = List<u8>()
  for line_top in top + dot_size..bottom - font.height * dot_size by (font.height + 1) * dot_size {
    for x in left..right by dot_size {
      columns.push(font.column(y => view.pixel(x, line_top + y * dot_size) == ink))
    }
  }

  message = try font.read(columns)
  if message.is_empty() { none } else { message }
}

// That's one dot, since the longest line has ink just after it. Only a width that goes evenly into
// the banner's height is tried.
fn margin_width(view: View, left: Size, right: Size, top: Size, bottom: Size) -> Side? {
  require left <= right <= view.frame().width, top <= bottom <= view.frame().height

  for width in 1..right - left {
    if (bottom - top) % width != 0 { continue }
    for y in top..bottom by width {
      if view.pixel(left + width, y) == ink { return width }
    }
  }

  none
}

fn is_banner(value: u8?) -> Bool { value == ink or value == paper }

// Where the places that pass a test start and end, on either side of `center`.
fn run_around(center: Size, size: Side, passes: fn(Size) -> Bool) -> (Size, Size) {
  require center < size

  var start = center, end = center
  while start > 0 and passes(start - 1) { start -= 1 }
  while end < size and passes(end) { end += 1 }
  (start, end)
}
