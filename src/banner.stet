// Letters the setter's message on the map. It goes below the X, and inside the middle half of the
// picture, which is the last part to be uncovered.
import ./font
import ./geometry { Frame }
import ./mojette { Picture }
import ./palette { pixel }

pub data TooLong {}

// Each word of a message, as rows of dots.
pub fn words_of(message: Str) -> List<List<Text>> { message.words().map(word => font.rows(word)) }

// The most pixels across and down that a banner may cover.
fn room_in(frame: Frame) -> (Size, Size) { (frame.width / 2, frame.height * 28 / 100) }

// Whether `add` would find room for these words, if only in dots of one pixel.
pub fn fits(words: [List<Text>], frame: Frame) -> Bool {
  (room_width, room_height) = room_in(frame)
  wrap(words, room_width, room_height) is not none
}

// Uses the largest dots that fit. A blank message leaves the picture as it is.
pub fn add(edit picture: Picture, message: Str) {
  words = words_of(message)
  if words.is_empty() { return }

  frame = picture.frame
  (room_width, room_height) = room_in(frame)
  for dot_size in reverse 1..room_height / (font.height + 2) + 1 {
    dots = typeset(words, room_width / dot_size, room_height / dot_size) else continue
    (width, height) = (dots[0].size * dot_size, dots.size * dot_size)
    (left, top) = ((frame.width - width) / 2, frame.height * 60 / 100 - height / 2)
    for y in 0..height {
      for x in 0..width {
        is_ink = dots[y / dot_size][x / dot_size] == '#'
        value = if is_ink { pixel(:ink, 0) } else { pixel(:paper, 0.9) }
        picture.pixels[(top + y) * frame.width + left + x] = value
      }
    }

    return
  }

  fail TooLong {}
}

const space = "..."

// Returns the number of each line's first word, or none if the lines don't fit with a margin of one
// dot.
fn wrap(words: [List<Text>], most_across: Size, most_down: Size) -> List<Size>? {
  var starts = List<Size>(), across = 0
  for index, word in words {
    across += space.size + word[0].size
    if index > 0 and across <= most_across { continue }
    starts.push(index)
    across = 2 + word[0].size
    if across > most_across or 1 + starts.size * (font.height + 1) > most_down { return none }
  }

  starts
}

// Wraps the words into centered lines. Each word, and the result, is rows of dots. Returns none if
// they don't fit.
fn typeset(words: [List<Text>], most_across: Size, most_down: Size) -> List<Text>? {
  starts = try wrap(words, most_across, most_down)
  var lines = List<List<Text>>()
  for number, start in starts {
    line = words[start..(starts.get(number + 1) else words.size)]
    lines.push(List.filled_by(font.height, y => line.map(word => copy word[y]).join(space)))
  }

  across = 2 + try lines.map(line => line[0].size).max()
  var dots: List<Text> = [".".repeat(across)]
  for line in lines {
    for row in line {
      dots.push(row.pad_start((across + row.size) / 2, '.').pad_end(across, '.'))
    }

    dots.push(".".repeat(across))
  }

  dots
}
