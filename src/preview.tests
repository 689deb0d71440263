import ./geometry { Frame }
import ./palette { pixel }
import ./samples

const sand = pixel(:sand, 0)
const rock = pixel(:rock, 0)

fn view_of(width: Side, pixels: List<u8?>) -> View {
  samples.view_of(Frame { width, height: pixels.size / width }, pixels)
}

fn codes_of(meaning: Palette, support: ColorSupport) -> Paints<Text> {
  color_codes(meaning, support) else panic("no colors")
}

test "without colors, a character is ? if either of its pixels is unknown" {
  view = view_of(3, [sand, none, rock, sand, sand, none, rock, sand, none])
  expect draw(view, :map, 80, each(:plain, :no_color, :ansi16)) == ".??\n^.?\n"
}

test "with colors, each half of a character is a pixel, and unknown ones are gray" {
  view = view_of(1, [sand, none])
  expect draw(view, :map, 80, :true_color) == "\u{1b}[38;2;201;168;96;48;2;48;48;48m▀\u{1b}[0m\n"
  expect draw(view, :map, 80, :ansi256) == "\u{1b}[38;5;179;48;5;236m▀\u{1b}[0m\n"
}

test "with 256 colors, no known pixel is taken from the ramp of grays" {
  code = codes_of(:map, :ansi256).known[each(0..256)]
  expect code.trim_prefix("5;").to_int() is some(number) and 16 <= number < 232
}

test "a large view is sampled to fit, whichever side is longer" {
  pixels: List<u8?> = [none, sand, none, none, rock, none, sand]
  expect draw(view_of(7, pixels), :map, 3, :plain) == ".^.\n"
  expect draw(view_of(1, pixels), :map, 3, :plain) == ".\n.\n"
}

test "without colors, ink is drawn in half blocks" {
  ink = pixel(:ink, 0)
  expect draw(view_of(4, [ink, ink, sand, ink, ink, sand, ink, none]), :map, 80, :plain) == "█▀▄?\n"
}

test "without colors, an own picture's character goes by its upper pixel's brightness" {
  colors = [
    (0, 0, 0),
    (191, 0, 0),
    (0, 192, 0),
    (128, 0, 255),
    (128, 128, 128),
    (255, 255, 65),
    (66, 255, 255),
    (255, 255, 255),
  ].map(((red, green, blue)) => Color { red: u8(red), green: u8(green), blue: u8(blue) })
  view = view_of(10, [0, 1, 2, 3, 4, 5, 6, 7, none, 0, 7, 7, 7, 7, 0, 0, 0, 0, 0, none])
  expect draw(view, :own(samples.repeated(colors)), 80, each(:plain, :ansi16)) == "##++..  ??\n"
}

test "with colors, an own picture's pixels are their own, or the terminal's nearest" {
  meaning = Palette.own(samples.repeated([
    gray(255),
    gray(0),
    gray(50),
    Color { red: 200, green: 10, blue: 0 },
  ]))
  view = view_of(2, [0, 1, 2, 3])
  expect draw(view, meaning, 80, :true_color)
    == "\u{1b}[38;2;255;255;255;48;2;50;50;50m▀\u{1b}[38;2;0;0;0;48;2;200;10;0m▀\u{1b}[0m\n"
  expect draw(view, meaning, 80, :ansi256)
    == "\u{1b}[38;5;231;48;5;236m▀\u{1b}[38;5;16;48;5;160m▀\u{1b}[0m\n"
}

test "no pixel is drawn as the checkerboard is, even if the picture has all the terminal's colors" {
  colors = each(
    samples.repeated(terminal_colors),
    List.filled_by(256, value => gray(u8(value))),
    samples.random_colors(1),
  )
  codes = codes_of(:own(colors), each(:true_color, :ansi256))
  expect codes.unknown.0 != codes.unknown.1
  expect not codes.known.has(codes.unknown.0) and not codes.known.has(codes.unknown.1)
}
