// What a pixel's byte means. On a made-up map, its top three bits are a material, and the rest are
// a shade of that. A setter's own picture comes with a color for each value.

pub data Color { red: u8, green: u8, blue: u8 }

pub const white = gray(255)

pub fn gray(level: u8) -> Color { Color { red: level, green: level, blue: level } }

// The color whose red, green and blue are the three bytes from `start` on.
pub fn Color.at(bytes: [u8], start: Size) -> Color {
  require start + 3 <= bytes.size

  Color { red: bytes[start], green: bytes[start + 1], blue: bytes[start + 2] }
}

pub fn Color.levels(self) -> [u8; 3] { [@red, @green, @blue] }

// The square of the distance.
pub fn Color.distance(self, other: Color) -> Int {
  (Int(@red) - other.red).pow(2)
    + (Int(@green) - other.green).pow(2)
    + (Int(@blue) - other.blue).pow(2)
}

// Red, green and blue, from the lowest byte up.
pub fn Color.packed(self) -> u32 { u32(@red) | (u32(@green) << 8) | (u32(@blue) << 16) }

pub type Colors = List<Color> where it.size == 256
pub type Palette = map | own(Colors)

// `symbols` go from dark to light, for a terminal with no colors.
pub table Material | dark: u32 | light: u32 | symbols: Str {
  sea              | 0x0b2f63  | 0x7fd8dc   | " ~"
  sand             | 0xc9a860  | 0xfbeeb8   | "."
  grass            | 0x4c8a35  | 0xb4d86c   | ","
  forest           | 0x143f22  | 0x4f9448   | "&"
  rock             | 0x54433c  | 0xf4ece0   | "^"
  paper            | 0xc8a86e  | 0xfaefcf   | " "
  ink              | 0x24140a  | 0x5a3418   | "█"
  paint            | 0x8c1010  | 0xf02820   | "oX"
}

const shade_count = 32

// `light` is from 0 for the darkest shade to 1 for the lightest, and is clamped to those.
pub fn pixel(material: Material, light: F32) -> u8 {
  u8(Int(material) * shade_count + (light * F32(shade_count)).to_int_clamped(0, shade_count - 1))
}

pub fn material_of(value: u8) -> Material { Material.all[Int(value) / shade_count] }

pub fn symbol_of(value: u8) -> Char {
  symbols = material_of(value).symbols.char_list()
  symbols[Int(value) % shade_count * symbols.size / shade_count]
}

const map_colors: List<Color> = List.filled_by(256, value => blend(u8(value)))

fn blend(value: u8) -> Color {
  Color { red: channel(value, 16), green: channel(value, 8), blue: channel(value, 0) }
}

fn channel(value: u8, shift: Int) -> u8 {
  material = material_of(value)
  dark = Int((material.dark >> shift) & 0xff)
  light = Int((material.light >> shift) & 0xff)
  u8(dark + (light - dark) * (Int(value) % shade_count) / (shade_count - 1))
}

// What a view is drawn with: a paint for each value, and two for the checkerboard of unknown
// pixels.
pub data Paints<T> { known: List<T>, unknown: (T, T) }

// `column` and `row` say which square of the checkerboard this is.
pub fn Paints.of(self, value: u8?, column: Size, row: Size) -> read T {
  if value is some(known) { return @known[known] }
  if (column + row) % 2 == 0 { @unknown.0 } else { @unknown.1 }
}

pub fn Paints.map<T, U>(self, convert: fn(T) -> U) -> Paints<U> {
  Paints { known: @known.map(convert), unknown: (convert(@unknown.0), convert(@unknown.1)) }
}

// No pixel of a map is gray.
const grays = (gray(0x30), gray(0x44))

// There are 343 of these, so no picture has them all.
const spread_colors = cube([0, 43, 85, 128, 170, 213, 255])

pub fn Palette.paints(self) -> Paints<Color> {
  claim if self is :own(colors) {
    result.known == colors and not colors.has(result.unknown.0) and not colors.has(result.unknown.1)
  }

  match self {
    :map => Paints { known: map_colors, unknown: grays }
    :own(colors) => {
      unused = spread_colors.filter(color => not colors.has(color))
      Paints { known: colors, unknown: standing_out(unused, colors) }
    }
  }
}

// Every mix of these levels of red, green and blue, with blue changing fastest.
pub fn cube(levels: [u8]) -> List<Color> {
  var mixes = List<Color>()
  for red in levels {
    for green in levels {
      for blue in levels { mixes.push(Color { red, green, blue }) }
    }
  }

  mixes
}

// The choice that's farthest from all the colors, and then the one that's farthest from those and
// it.
pub fn standing_out(choices: [Color], colors: [Color]) -> (Color, Color) {
  claim choices.has(result.0) and choices.has(result.1) and result.0 != result.1

  first = farthest(choices, colors)
  (first, farthest(choices.filter(choice => choice != first), colors + [first]))
}

fn farthest(choices: [Color], colors: [Color]) -> Color {
  claim choices.has(result)

  choices.max_by(choice => colors.map(color => color.distance(choice)).min() else 0)
    else panic("there are at least two choices")
}
