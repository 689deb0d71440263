// A small font of capitals, digits and a few marks.

pub const height = 5

// A glyph's rows from the top, with a # for each dot.
pub table glyph(letter: Char) -> Str? {
  'A'  => ".#. #.# ### #.# #.#"
  'B'  => "##. #.# ##. #.# ##."
  'C'  => ".## #.. #.. #.. .##"
  'D'  => "##. #.# #.# #.# ##."
  'E'  => "### #.. ##. #.. ###"
  'F'  => "### #.. ##. #.. #.."
  'G'  => ".### #... #.## #..# .##."
  'H'  => "#.# #.# ### #.# #.#"
  'I'  => "### .#. .#. .#. ###"
  'J'  => "..# ..# ..# #.# .#."
  'K'  => "#..# #.#. ##.. #.#. #..#"
  'L'  => "#.. #.. #.. #.. ###"
  'M'  => "#...# ##.## #.#.# #...# #...#"
  'N'  => "#..# ##.# #.## #..# #..#"
  'O'  => ".##. #..# #..# #..# .##."
  'P'  => "##. #.# ##. #.. #.."
  'Q'  => ".##. #..# #..# #.#. .#.#"
  'R'  => "##. #.# ##. #.# #.#"
  'S'  => ".## #.. .#. ..# ##."
  'T'  => "### .#. .#. .#. .#."
  'U'  => "#.# #.# #.# #.# ###"
  'V'  => "#.# #.# #.# #.# .#."
  'W'  => "#...# #...# #.#.# ##.## #...#"
  'X'  => "#.# #.# .#. #.# #.#"
  'Y'  => "#.# #.# .#. .#. .#."
  'Z'  => "### ..# .#. #.. ###"
  '0'  => "### #.# #.# #.# ###"
  '1'  => ".#. ##. .#. .#. ###"
  '2'  => "##. ..# .#. #.. ###"
  '3'  => "### ..# .## ..# ###"
  '4'  => "#.# #.# ### ..# ..#"
  '5'  => "### #.. ### ..# ###"
  '6'  => "### #.. ### #.# ###"
  '7'  => "### ..# .#. .#. .#."
  '8'  => "### #.# ### #.# ###"
  '9'  => "### #.# ### ..# ###"
  '.'  => ". . . . #"
  ','  => ".. .. .. .# #."
  '!'  => "# # # . #"
  '?'  => "##. ..# .#. ... .#."
  '\'' => "# # . . ."
  '-'  => "... ... ### ... ..."
  ':'  => ". # . # ."
  ' '  => ". . . . ."
  else => none
}

// Returns the rows of a line of text, with an empty column between its glyphs. Small letters become
// capitals.
pub fn rows(line: Str) -> List<Text> {
  var lettered = List<Text>.filled(height, "")
  for letter in line.upper_ascii().chars {
    dots = glyph(letter) else fail MissingGlyph { letter }
    for y, part in dots.words().list() {
      if not lettered[y].is_empty() { lettered[y].push('.') }
      lettered[y].add(part)
    }
  }

  lettered
}

pub data MissingGlyph { letter: Char }

// A column of dots, with a bit for each, from the top.
pub fn column(has_dot: fn(Size) -> Bool) -> u8 {
  var bits = u8(0)
  for y in 0..height {
    if has_dot(y) { bits |= u8(1) << y }
  }

  bits
}

fn columns_of(lettered: [Str]) -> List<u8> {
  List.filled_by(lettered[0].size, x => column(y => lettered[y][x] == '#'))
}

const letters_by_columns: Map<List<u8>, Char> = Map.of_pairs(
  List
    .filled_by(128, code => Char(u8(code)))
    .filter_map(letter => glyph(letter).map(dots => (columns_of(dots.words().list()), letter)))
)

// Reads the words in some columns, or returns none if they aren't glyphs. No letter has an empty
// column, so one ends a letter, and more end a word.
pub fn read(columns: [u8]) -> Text? {
  var text = ""
  for dots in columns.split(0) {
    text.push_char(if dots.is_empty() { ' ' } else { try letters_by_columns.get(dots) })
  }

  text.words().list().join(" ")
}
