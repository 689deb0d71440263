// What a pixel's byte means. Its top three bits are a material, and the rest are a shade of that.

pub data Color { red: u8, green: u8, blue: u8 }

// `symbols` go from dark to light, for a terminal with no colors.
pub table Material | dark: u32 | light: u32 | symbols: Str {
  sea              | 0x0b2f63  | 0x7fd8dc   | " ~"
  sand             | 0xc9a860  | 0xfbeeb8   | "."
  grass            | 0x4c8a35  | 0xb4d86c   | ","
  forest           | 0x143f22  | 0x4f9448   | "&"
  rock             | 0x54433c  | 0xf4ece0   | "^"
  paper            | 0xc8a86e  | 0xfaefcf   | " "
  ink              | 0x24140a  | 0x5a3418   | "█"
  paint            | 0x8c1010  | 0xf02820   | "oX"
}

const shade_count = 32

// `light` is from 0 for the darkest shade to 1 for the lightest, and is clamped to those.
pub fn pixel(material: Material, light: F32) -> u8 {
  u8(Int(material) * shade_count + (light * F32(shade_count)).to_int_clamped(0, shade_count - 1))
}

pub fn material_of(value: u8) -> Material { Material.all[Int(value) / shade_count] }

pub fn symbol_of(value: u8) -> Char {
  symbols = material_of(value).symbols.char_list()
  symbols[Int(value) % shade_count * symbols.size / shade_count]
}

const colors: List<Color> = List.filled_by(256, value => blend(u8(value)))

fn blend(value: u8) -> Color {
  Color { red: channel(value, 16), green: channel(value, 8), blue: channel(value, 0) }
}

fn channel(value: u8, shift: Int) -> u8 {
  material = material_of(value)
  dark = Int((material.dark >> shift) & 0xff)
  light = Int((material.light >> shift) & 0xff)
  u8(dark + (light - dark) * (Int(value) % shade_count) / (shade_count - 1))
}

// Unknown pixels are a checkerboard of two grays, and no known pixel is gray. `column` and `row`
// say which square this is.
pub fn color_of(value: u8?, column: Size, row: Size) -> Color {
  if value is some(known) { return colors[known] }
  gray: u8 = if (column + row) % 2 == 0 { 0x30 } else { 0x44 }
  Color { red: gray, green: gray, blue: gray }
}
