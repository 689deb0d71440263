test "a pixel keeps its material in any light" (material: Material, light: F32) {
  expect material_of(pixel(material, light)) == material
}

test "a material's shades run from its dark color and symbol to its light ones" {
  expect color_of(pixel(:sea, 0), 0, 0) == Color { red: 0x0b, green: 0x2f, blue: 0x63 }
  expect color_of(pixel(:sea, 1), 0, 0) == Color { red: 0x7f, green: 0xd8, blue: 0xdc }
  expect symbol_of(pixel(:sea, 0)) == ' ' and symbol_of(pixel(:sea, 1)) == '~'
}

test "every value has its own color, and none can be taken for unknown" {
  known = List.filled_by(256, value => color_of(u8(value), 0, 0))
  expect Set.of(known + [color_of(none, 0, 0), color_of(none, 1, 0)]).size == 258
}
