// Draws a view on a terminal, with two pixels to a character, one above the other.
//
// A large view is sampled and never averaged, so whatever is shown is one real pixel.
import colors { ColorSupport }
import ./geometry { Side }
import ./palette { Color }
import ./view { View }

// Fits the view in a square that's `columns` characters wide.
pub fn draw(view: View, columns: Side, support: ColorSupport) -> Text {
  step = max(view.frame().width, view.frame().height).ceil_div(columns)
  xs = sample_places(view.frame().width, step)
  ys = sample_places(view.frame().height, step)

  var text = ""
  for row in 0..ys.size by 2 {
    // An odd last row fills both halves of its characters.
    (upper, lower) = (ys[row], ys[min(row + 1, ys.size - 1)])
    if support is :true_color | :ansi256 {
      for column, x in xs {
        top = color_code(palette.color_of(view.pixel(x, upper), column / 2, row / 2), support)
        bottom = color_code(palette.color_of(view.pixel(x, lower), column / 2, row / 2), support)
        text.add("\u{1b}[38;{top};48;{bottom}m▀")
      }

      text.add("\u{1b}[0m")
    } else {
      for x in xs {
        text.push_char(symbol(view.pixel(x, upper), view.pixel(x, lower)))
      }
    }

    text.push('\n')
  }

  text
}

// The middle of each stretch of `step` pixels. The last stretch may be shorter.
fn sample_places(size: Side, step: Side) -> List<Size> {
  List.filled_by(size.ceil_div(step), i => (i * step + min((i + 1) * step, size)) / 2)
}

// Ink is drawn in half blocks, since lettering needs both of a character's pixels to be legible.
fn symbol(upper: u8?, lower: u8?) -> Char {
  (some(top), some(bottom)) = (upper, lower) else return '?'
  match (palette.material_of(top), palette.material_of(bottom)) {
    (:ink, :ink) => '█'
    (:ink, _) => '▀'
    (_, :ink) => '▄'
    else => palette.symbol_of(top)
  }
}

fn color_code(color: Color, support: ColorSupport) -> Text {
  if support is :true_color { return "2;{color.red};{color.green};{color.blue}" }

  // Unknown pixels use the terminal's ramp of grays, and known ones its cube of colors.
  if color.red == color.green and color.green == color.blue {
    return "5;{232 + (Int(color.red) - 3) / 10}"
  }

  "5;{16 + 36 * cube_level(color.red) + 6 * cube_level(color.green) + cube_level(color.blue)}"
}

// The nearest of the cube's levels, which are 0, 95, 135, 175, 215 and 255.
fn cube_level(channel: u8) -> Int {
  if channel < 48 { 0 } else if channel < 115 { 1 } else { (Int(channel) - 35) / 40 }
}
