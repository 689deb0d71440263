// A small font of capitals, digits and a few marks.

pub const height = 5

// A glyph's rows from the top, with a # for each dot.
pub table glyph(letter: Char) -> Str? {
  'A'  => ".#. #.# ### #.# #.#"
  'B'  => "##. #.# ##. #.# ##."
  'C'  => ".## #.. #.. #.. .##"
  'D'  => "##. #.# #.# #.# ##."
  'E'  => "### #.. ##. #.. ###"
  'F'  => "### #.. ##. #.. #.."
  'G'  => ".### #... #.## #..# .##."
  'H'  => "#.# #.# ### #.# #.#"
  'I'  => "### .#. .#. .#. ###"
  'J'  => "..# ..# ..# #.# .#."
  'K'  => "#..# #.#. ##.. #.#. #..#"
  'L'  => "#.. #.. #.. #.. ###"
  'M'  => "#...# ##.## #.#.# #...# #...#"
  'N'  => "#..# ##.# #.## #..# #..#"
  'O'  => ".##. #..# #..# #..# .##."
  'P'  => "##. #.# ##. #.. #.."
  'Q'  => ".##. #..# #..# #.#. .#.#"
  'R'  => "##. #.# ##. #.# #.#"
  'S'  => ".## #.. .#. ..# ##."
  'T'  => "### .#. .#. .#. .#."
  'U'  => "#.# #.# #.# #.# ###"
  'V'  => "#.# #.# #.# #.# .#."
  'W'  => "#...# #...# #.#.# ##.## #...#"
  'X'  => "#.# #.# .#. #.# #.#"
  'Y'  => "#.# #.# .#. .#. .#."
  'Z'  => "### ..# .#. #.. ###"
  '0'  => "### #.# #.# #.# ###"
  '1'  => ".#. ##. .#. .#. ###"
  '2'  => "##. ..# .#. #.. ###"
  '3'  => "### ..# .## ..# ###"
  '4'  => "#.# #.# ### ..# ..#"
  '5'  => "### #.. ### ..# ###"
  '6'  => "### #.. ### #.# ###"
  '7'  => "### ..# .#. .#. .#."
  '8'  => "### #.# ### #.# ###"
  '9'  => "### #.# ### ..# ###"
  '.'  => ". . . . #"
  ','  => ".. .. .. .# #."
  '!'  => "# # # . #"
  '?'  => "##. ..# .#. ... .#."
  '\'' => "# # . . ."
  '-'  => "... ... ### ... ..."
  ':'  => ". # . # ."
  ' '  => ". . . . ."
  else => none
}

// Returns the rows of a line of text, with an empty column between its glyphs. Small letters become
// capitals.
pub fn rows(line: Str) -> List<Text> {
  var lettered = List<Text>.filled(height, "")
  for letter in line.upper_ascii().chars {
    dots = glyph(letter) else fail MissingGlyph { letter }
    for y, part in dots.words().list() {
      if not lettered[y].is_empty() { lettered[y].push('.') }
      lettered[y].add(part)
    }
  }

  lettered
}

pub data MissingGlyph { letter: Char }
