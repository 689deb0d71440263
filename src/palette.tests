import ./samples

fn color_of(value: u8?, column: Size, row: Size) -> Color {
  Palette.map.paints().of(value, column, row)
}

test "a pixel keeps its material in any light" (material: Material, light: F32) {
  expect material_of(pixel(material, light)) == material
}

test "a material's shades run from its dark color and symbol to its light ones" {
  expect color_of(pixel(:sea, 0), 0, 0) == Color { red: 0x0b, green: 0x2f, blue: 0x63 }
  expect color_of(pixel(:sea, 1), 0, 0) == Color { red: 0x7f, green: 0xd8, blue: 0xdc }
  expect symbol_of(pixel(:sea, 0)) == ' ' and symbol_of(pixel(:sea, 1)) == '~'
}

test "every value has its own color, and none can be taken for unknown" {
  known = List.filled_by(256, value => color_of(u8(value), 0, 0))
  expect Set.of(known + [color_of(none, 0, 0), color_of(none, 1, 0)]).size == 258
}

test "an own picture's checkerboard has none of its colors, whichever it takes away" (seed: Int) {
  for colors in [
    samples.random_colors(seed),
    spread_colors[..256].list(),
    spread_colors.last_items(256).list(),
  ] {
    paints = Palette.own(colors).paints()
    expect paints.known == colors
    expect Set.of(colors + [paints.of(none, 0, 0), paints.of(none, 1, 0)]).size
      == Set.of(colors).size + 2
  }
}

test "in a gray photo, the checkerboard has two pure, bright colors" {
  colors = List.filled_by(256, value => gray(u8(value)))
  unknown = Palette.own(colors).paints().unknown
  for color in [unknown.0, unknown.1] {
    expect Set.of([color.red, color.green, color.blue]) == Set.of([u8(0), 255])
  }
}
