test "glyphs are set a column apart" {
  expect rows("Hi !") == ["#.#.###...#", "#.#..#....#", "###..#....#", "#.#..#.....", "#.#.###...#"]
  expect rows("café") fails MissingGlyph { letter: 'é' }
}

test "each glyph is a rectangle, and no two are alike" {
  glyphs = List.filled_by(128, code => glyph(Char(u8(code)))).filter_map(dots => dots)
  expect Set.of(glyphs.map(dots => "{dots}")).size == glyphs.size
  for dots in glyphs {
    parts = dots.words().list()
    expect parts.size == height and parts.all(part => part.size == parts[0].size)
  }
}

test "every letter reads back, beside any other" {
  letters = letters_by_columns.values().filter(letter => letter != ' ')
  expect letters.size == 43
  for first in letters {
    for second in letters {
      line = "{first}{second} {first}"
      expect read(columns_of(rows(line).map(row => row[..]))) == line
    }
  }
}

test "columns that aren't a glyph can't be read" { expect read([0b11111, 0, 0b10111]) is none }
