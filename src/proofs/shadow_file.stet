part of shadow_file

import ../layer

// A direction can be written in just one way.
pub proof fn same_direction_same_bytes(a: [u8], b: [u8], direction: Direction) {
  require starts_part(a, direction), starts_part(b, direction)
  claim a[..8] == b[..8]

  prove a[0] == b[0] and a[1] == b[1] and a[2] == b[2] and a[3] == b[3]
  prove a[4] == b[4] and a[5] == b[5] and a[6] == b[6] and a[7] == b[7]
}

pub proof fn a_file_has_one_label(file: [u8], size: Int, a: Label, b: Label) {
  about is_head(file, size, a), is_head(file, size, b)

  require is_head(file, size, a), is_head(file, size, b)

  claim a == b
}

pub proof fn the_start_is_enough(file: [u8], start: [u8], label: Label) {
  spec size = 54 + 32 * if file.size < 14 { 0 } else { number_at(file, 12) }

  require start == file[..min(size, file.size)]

  claim is_head(start, file.size, label) == is_head(file, file.size, label)
}

proof fn bytes_make_a_word(bytes: [u8], at: Int, word: Int) {
  require 0 <= at, at + 4 <= bytes.size, 0 <= word < 1 << 32
  claim (bytes.load_le32(at) == word)
    == (bytes[at] == byte_of(word, 0)
      and bytes[at + 1] == byte_of(word, 1)
      and bytes[at + 2] == byte_of(word, 2)
      and bytes[at + 3] == byte_of(word, 3))

  unfold byte_of(word, 0)
  unfold byte_of(word, 1)
  unfold byte_of(word, 2)
  unfold byte_of(word, 3)
}

proof fn words_make_the_part(picture: Picture, direction: Direction, first: Int, bytes: [u8]) {
  require 0 <= first,
    bytes.size % 4 == 0,
    4 * first + bytes.size <= part_of(picture, direction).size
  require every at in 0..bytes.size / 4 {
    bytes.load_le32(4 * at) == word_of(picture, direction, first + at)
  }

  claim bytes == part_of(picture, direction)[4 * first..4 * first + bytes.size]

  prove every at, byte in bytes { byte == part_of(picture, direction)[4 * first + at] } by {
    prove bytes.load_le32(4 * (at / 4)) == word_of(picture, direction, first + at / 4)
    bytes_make_a_word(bytes, 4 * (at / 4), word_of(picture, direction, first + at / 4))
    prove (4 * first + at) / 4 == first + at / 4 and (4 * first + at) % 4 == at % 4
    cases at % 4
  }
}

proof fn part_has_its_words(picture: Picture, direction: Direction, index: Int) {
  require 0 <= index < 2 + line_count(picture.frame, direction)
  claim part_of(picture, direction).load_le32(4 * index) == word_of(picture, direction, index)

  layer.sum_of_bytes(picture.layer(), direction, index - 2, picture.frame.height)
  bytes_make_a_word(part_of(picture, direction), 4 * index, word_of(picture, direction, index))
}
