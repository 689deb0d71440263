import ./samples
import ./treasure_map

fn blank(width: Int, height: Int) -> Picture {
  Picture { frame: Frame { width, height }, pixels: List.filled(width * height, u8(0)) }
}

test "words are wrapped and centered" {
  words = ["I", "L", "T"].map(word => font.rows(word))
  expect typeset(words, 11, 13) == [
    "...........",
    ".###...#...",
    "..#....#...",
    "..#....#...",
    "..#....#...",
    ".###...###.",
    "...........",
    "....###....",
    ".....#.....",
    ".....#.....",
    ".....#.....",
    ".....#.....",
    "...........",
  ]

  expect typeset(words, 11, 12) is none and typeset(words, 4, 99) is none
}

test "a banner stays in the middle half of the picture" (width: u8, height: u8) {
  var picture = blank(60 + Int(width), 50 + Int(height))
  frame = picture.frame
  add(edit picture, "dig here")
  expect picture.pixels.has(pixel(:ink, 0))
  for at, value in picture.pixels {
    if value == 0 { continue }
    expect frame.width / 4 <= at % frame.width <= frame.width * 3 / 4
    expect frame.height / 4 <= at / frame.width <= frame.height * 3 / 4
  }
}

test "a message that's blank or doesn't fit leaves the picture alone" {
  var picture = blank(40, 30)
  add(edit picture, "  ")
  expect add(edit picture, "antidisestablishment") fails TooLong {}
  expect picture == blank(40, 30)
}

test "words fit just when they can be added" (width: u8, height: u8, lengths: List<u8>) {
  var picture = blank(1 + Int(width), 1 + Int(height))
  message = lengths.map(length => "m".repeat(length % 8)).join(" ")
  is_added = {
    add(edit picture, message)
    true
  } catch TooLong {} {
    false
  }

  expect fits(words_of(message), picture.frame) == is_added
}

fn read_off(picture: Picture) -> Text? { read(samples.whole_view(picture)) }

const letters = "ABCDEFGHIJKLMNOPQRSTUVWXYZ0123456789.,!?'-:       "

test "a map has no message until one is added, and then that one" (
  width: u8,
  height: u8,
  seed: u64,
  picks: List<u8>,
) {
  var picture =
    treasure_map.draw(Frame { width: 1 + 2 * Int(width), height: 1 + Int(height) }, seed)
  expect read_off(picture) is none

  message = picks.map(pick => "{Char(letters[Int(pick) % letters.size])}").join("")
  add(edit picture, message) catch TooLong {} { return }
  expect read_off(picture)
    == if message.is_blank() { none } else { message.words().list().join(" ") }
}

// Eight lines of small dots are as tall as one line of dots that are seven times the size.
test "marks that leave most of a line empty read back, in any number of lines" {
  mark = each(".", "'", "-", ",", ":", "..", "1")
  (width, height) = each((12, 400), (18, 25), (40, 175), (90, 175), (400, 30))
  for count in 1..=17 {
    var picture = treasure_map.draw(Frame { width, height }, 1)
    message = List.filled(count, mark).join(" ")
    add(edit picture, message) catch TooLong {} { break }
    expect read_off(picture) == message
  }
}

test "a map's middle half has neither of a banner's shades" (seed: u64) {
  picture = treasure_map.draw(
    each(Frame { width: 200, height: 200 }, Frame { width: 30, height: 300 }),
    seed,
  )
  Frame { width, height } = picture.frame
  for y in height / 4 - 1..=height * 3 / 4 + 1 {
    for x in width / 4 - 1..=width * 3 / 4 + 1 {
      expect not is_banner(picture.pixels[y * width + x])
    }
  }
}

test "a forged map that's all paper or all ink has no message" {
  frame = Frame { width: each(1, 7, 60), height: each(1, 7, 49) }
  expect read_off(Picture { frame, pixels: List.filled(frame.area(), each(ink, paper)) }) is none
}
