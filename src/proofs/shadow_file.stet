part of shadow_file

import ../layer

pub proof fn a_file_has_one_label(file: [u8], size: Int, a: Label, b: Label) {
  about is_head(file, size, a), is_head(file, size, b)

  require is_head(file, size, a), is_head(file, size, b)

  claim a == b
}

proof fn bytes_make_a_word(bytes: [u8], at: Int, word: Int) {
  require 0 <= at, at + 4 <= bytes.size, 0 <= word < 1 << 32
  claim (bytes.load_le32(at) == word)
    == (bytes[at] == byte_of(word, 0)
      and bytes[at + 1] == byte_of(word, 1)
      and bytes[at + 2] == byte_of(word, 2)
      and bytes[at + 3] == byte_of(word, 3))
}

proof fn words_make_the_part(picture: Picture, direction: Direction, first: Int, bytes: [u8]) {
  require 0 <= first,
    bytes.size % 4 == 0,
    4 * first + bytes.size <= part_of(picture, direction).size
  require every at in 0..bytes.size / 4 {
    bytes.load_le32(4 * at) == word_of(picture, direction, first + at)
  }

  claim bytes == part_of(picture, direction)[4 * first..4 * first + bytes.size]
}

proof fn part_has_its_words(picture: Picture, direction: Direction, index: Int) {
  require 0 <= index < 2 + line_count(picture.frame, direction)
  claim part_of(picture, direction).load_le32(4 * index) == word_of(picture, direction, index)

  layer.sum_of_bytes(picture.layer(), direction, index - 2, picture.frame.height)
  bytes_make_a_word(part_of(picture, direction), 4 * index, word_of(picture, direction, index))
}
