fn blank(width: Int, height: Int) -> Picture {
  Picture { frame: Frame { width, height }, pixels: List.filled(width * height, u8(0)) }
}

test "words are wrapped and centered" {
  words = ["I", "L", "T"].map(word => font.rows(word))
  expect typeset(words, 11, 13) == [
    "...........",
    ".###...#...",
    "..#....#...",
    "..#....#...",
    "..#....#...",
    ".###...###.",
    "...........",
    "....###....",
    ".....#.....",
    ".....#.....",
    ".....#.....",
    ".....#.....",
    "...........",
  ]

  expect typeset(words, 11, 12) is none and typeset(words, 4, 99) is none
}

test "a banner stays in the middle half of the picture" (width: u8, height: u8) {
  var picture = blank(60 + Int(width), 50 + Int(height))
  frame = picture.frame
  add(edit picture, "dig here")
  expect picture.pixels.has(pixel(:ink, 0))
  for at, value in picture.pixels {
    if value == 0 { continue }
    expect frame.width / 4 <= at % frame.width <= frame.width * 3 / 4
    expect frame.height / 4 <= at / frame.width <= frame.height * 3 / 4
  }
}

test "a message that's blank or doesn't fit leaves the picture alone" {
  var picture = blank(40, 30)
  add(edit picture, "  ")
  expect add(edit picture, "antidisestablishment") fails TooLong {}
  expect picture == blank(40, 30)
}

test "words fit just when they can be added" (width: u8, height: u8, lengths: List<u8>) {
  var picture = blank(1 + Int(width), 1 + Int(height))
  message = lengths.map(length => "m".repeat(length % 8)).join(" ")
  is_added = {
    add(edit picture, message)
    true
  } catch TooLong {} {
    false
  }

  expect fits(words_of(message), picture.frame) == is_added
}
