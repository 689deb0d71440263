import ./geometry { Frame }
import ./palette { pixel }
import ./samples

const sand = pixel(:sand, 0)
const rock = pixel(:rock, 0)

fn view_of(width: Side, pixels: List<u8?>) -> View {
  samples.view_of(Frame { width, height: pixels.size / width }, pixels)
}

test "without colors, a character is ? if either of its pixels is unknown" {
  view = view_of(3, [sand, none, rock, sand, sand, none, rock, sand, none])
  expect draw(view, 80, each(:plain, :no_color, :ansi16)) == ".??\n^.?\n"
}

test "with colors, each half of a character is a pixel, and unknown ones are gray" {
  view = view_of(1, [sand, none])
  expect draw(view, 80, :true_color) == "\u{1b}[38;2;201;168;96;48;2;48;48;48m▀\u{1b}[0m\n"
  expect draw(view, 80, :ansi256) == "\u{1b}[38;5;179;48;5;236m▀\u{1b}[0m\n"
}

test "with 256 colors, no known pixel is taken from the ramp of grays" {
  code = color_code(palette.color_of(u8(each(0..256)), 0, 0), :ansi256)
  expect code.trim_prefix("5;").to_int() is some(number) and 16 <= number < 232
}

test "a large view is sampled to fit, whichever side is longer" {
  pixels: List<u8?> = [none, sand, none, none, rock, none, sand]
  expect draw(view_of(7, pixels), 3, :plain) == ".^.\n"
  expect draw(view_of(1, pixels), 3, :plain) == ".\n.\n"
}

test "without colors, ink is drawn in half blocks" {
  ink = pixel(:ink, 0)
  expect draw(view_of(4, [ink, ink, sand, ink, ink, sand, ink, none]), 80, :plain) == "█▀▄?\n"
}
