// Letters the setter's message on the map. It goes below the X, and inside the middle half of the
// picture, which is the last part to be uncovered.
import ./font
import ./mojette { Picture }
import ./palette { pixel }

pub data TooLong {}

// Uses the largest dots that fit. A blank message leaves the picture as it is.
pub fn add(edit picture: Picture, message: Str) {
  words = message.words().map(word => font.rows(word))
  if words.is_empty() { return }

  frame = picture.frame
  (room_width, room_height) = (frame.width / 2, frame.height * 28 / 100)
  for dot_size in reverse 1..room_height / (font.height + 2) + 1 {
    dots = typeset(words, room_width / dot_size, room_height / dot_size) else continue
    (width, height) = (dots[0].size * dot_size, dots.size * dot_size)
    (left, top) = ((frame.width - width) / 2, frame.height * 60 / 100 - height / 2)
    for y in 0..height {
      for x in 0..width {
        is_ink = dots[y / dot_size][x / dot_size] == '#'
        value = if is_ink { pixel(:ink, 0) } else { pixel(:paper, 0.9) }
        picture.pixels[(top + y) * frame.width + left + x] = value
      }
    }

    return
  }

  fail TooLong {}
}

// Wraps the words into centered lines, with a margin of one dot. Each word, and the result, is rows
// of dots. Returns none if they don't fit.
fn typeset(words: [List<Text>], most_across: Size, most_down: Size) -> List<Text>? {
  space = "..."
  var lines = List<List<Text>>()
  for word in words {
    if edit lines.last() is some(line)
        and line[0].size + space.size + word[0].size + 2 <= most_across {
      for y in 0..font.height { line[y].add("{space}{word[y]}") }
    } else {
      lines.push(copy word)
    }
  }

  across = 2 + try lines.map(line => line[0].size).max()
  if across > most_across or 1 + lines.size * (font.height + 1) > most_down { return none }

  var dots: List<Text> = [".".repeat(across)]
  for line in lines {
    for row in line {
      dots.push(row.pad_start((across + row.size) / 2, '.').pad_end(across, '.'))
    }

    dots.push(".".repeat(across))
  }

  dots
}
