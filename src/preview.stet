// Draws a view on a terminal, with two pixels to a character, one above the other.
//
// A large view is sampled and never averaged, so whatever is shown is one real pixel.
import colors { ColorSupport }
import ./geometry { Side }
import ./palette { Color, Colors, Paints, Palette, gray }
import ./view { View }

// Fits the view in a square that's `columns` characters wide.
pub fn draw(view: View, meaning: Palette, columns: Side, support: ColorSupport) -> Text {
  step = max(view.frame().width, view.frame().height).ceil_div(columns)
  xs = sample_places(view.frame().width, step)
  ys = sample_places(view.frame().height, step)
  codes = color_codes(meaning, support)

  var text = ""
  for row in 0..ys.size by 2 {
    // An odd last row fills both halves of its characters.
    (upper, lower) = (ys[row], ys[min(row + 1, ys.size - 1)])
    if codes is some(paints) {
      for column, x in xs {
        top = paints.of(view.pixel(x, upper), column / 2, row / 2)
        bottom = paints.of(view.pixel(x, lower), column / 2, row / 2)
        text.add("\u{1b}[38;{top};48;{bottom}m▀")
      }

      text.add("\u{1b}[0m")
    } else {
      for x in xs {
        text.push_char(symbol(meaning, view.pixel(x, upper), view.pixel(x, lower)))
      }
    }

    text.push('\n')
  }

  text
}

// The middle of each stretch of `step` pixels. The last stretch may be shorter.
fn sample_places(size: Side, step: Side) -> List<Size> {
  List.filled_by(size.ceil_div(step), i => (i * step + min((i + 1) * step, size)) / 2)
}

fn symbol(meaning: Palette, upper: u8?, lower: u8?) -> Char {
  (some(top), some(bottom)) = (upper, lower) else return '?'
  match meaning {
    :map => map_symbol(top, bottom)
    :own(colors) => shade_symbol(Int(colors[top].red) + colors[top].green + colors[top].blue)
  }
}

// Ink is drawn in half blocks, since lettering needs both of a character's pixels to be legible.
fn map_symbol(top: u8, bottom: u8) -> Char {
  match (palette.material_of(top), palette.material_of(bottom)) {
    (:ink, :ink) => '█'
    (:ink, _) => '▀'
    (_, :ink) => '▄'
    else => palette.symbol_of(top)
  }
}

table shade_symbol(brightness: Int) -> Char {
  0..=191   => '#'
  192..=383 => '+'
  384..=575 => '.'
  else      => ' '
}

// How to ask the terminal for each color, or none if it has too few.
fn color_codes(meaning: Palette, support: ColorSupport) -> Paints<Text>? {
  if support is :true_color {
    return meaning.paints().map(color => "2;{color.red};{color.green};{color.blue}")
  }

  if support is not :ansi256 { return none }
  numbers = match meaning {
    :map => meaning.paints().map(map_number)
    :own(colors) => own_numbers(colors)
  }

  numbers.map(number => "5;{number}")
}

// A map's unknown pixels use the terminal's ramp of grays, and its known ones the cube of colors.
fn map_number(color: Color) -> Int {
  if color.red == color.green and color.green == color.blue {
    return 232 + (Int(color.red) - 3) / 10
  }

  16 + 36 * cube_level(color.red) + 6 * cube_level(color.green) + cube_level(color.blue)
}

// The nearest of the cube's levels, which are 0, 95, 135, 175, 215 and 255.
fn cube_level(channel: u8) -> Int {
  if channel < 48 { 0 } else if channel < 115 { 1 } else { (Int(channel) - 35) / 40 }
}

// The cube and the ramp, which are a terminal's colors from number 16 on.
const cube_colors = palette.cube([0, 95, 135, 175, 215, 255])
const terminal_colors = cube_colors + List.filled_by(24, step => gray(u8(8 + 10 * step)))

// A picture might use every one of the terminal's colors, so two are set aside first.
fn own_numbers(colors: Colors) -> Paints<Int> {
  unknown = palette.standing_out(cube_colors, colors)
  others = terminal_colors.filter(color => color != unknown.0 and color != unknown.1)
  known = colors.map(color => {
    others.min_by(other => other.distance(color)) else panic("only two are set aside")
  })

  Paints { known, unknown }.map(color => {
    16 + (terminal_colors.find(color) else panic("each is one of the terminal's"))
  })
}
