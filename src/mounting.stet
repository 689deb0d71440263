// Turns a setter's picture into one that can cast shadows, with a border and a byte for each pixel.
import ./mirroring { Mirror, reflected }
import ./mojette { Picture }
import ./palette { Color, white }
import ./photo { Photo }
import ./placing { Placement }
import ./reducing { Reduction }

pub data Mounted { picture: Picture, is_exact: Bool }

// The picture is the original, in its place among any reflections, and white elsewhere.
pub spec fn Mounted.shows(self, original: Photo, placed: Placement, mirror: Mirror?) -> Bool {
  @picture.frame == placed.frame
    and @picture.palette is :own(colors)
    and every y in 0..placed.frame.height {
      every x in 0..placed.frame.width {
        may_stand_for(
          colors[@picture.pixel(x, y)],
          if mirror is some(glass) and not glass.leaves_out(x, y) {
            reflection_at(original, x - placed.left, y - placed.top)
          } else {
            color_at(original, x - placed.left, y - placed.top)
          },
          @is_exact,
        )
      }
    }
}

spec fn color_at(original: Photo, x: Int, y: Int) -> Color {
  if original.frame.has(x, y) { original.pixels[y * original.frame.width + x] } else { white }
}

spec fn reflection_at(original: Photo, x: Int, y: Int) -> Color {
  color_at(original, reflected(x, original.frame.width), reflected(y, original.frame.height))
}

spec fn may_stand_for(shown: Color, color: Color, is_exact: Bool) -> Bool {
  if is_exact or (color.red == 255 and color.green == 255 and color.blue == 255) {
    return shown == color
  }

  -32 <= shown.red - color.red <= 32
    and -32 <= shown.green - color.green <= 32
    and -32 <= shown.blue - color.blue <= 32
}

pub fn mount(original: Photo, placed: Placement, mirror: Mirror? = none) -> Mounted {
  require placed.holds(original.frame)
  require mirror is not some(glass) or (glass.inner == original.frame and glass.placed == placed)
  claim result.shows(original, placed, mirror)

  // Even if the colors are reduced, a reflection has just the same one as its original.
  claim if mirror is some(glass) {
    every y in 0..placed.frame.height {
      every x in 0..placed.frame.width {
        glass.leaves_out(x, y)
          or result.picture.pixel(x, y) == result.picture.pixels[glass.source_of(x, y)]
      }
    }
  }

  (inner, frame) = (original.frame, placed.frame)
  adds_white = if mirror is some(glass) { glass.leaves_gaps() } else { frame != inner }
  reduction = reducing.reduce(original.pixels, adds_white)
  border = if adds_white { checked_value(reduction, white) } else { 0 }
  var pixels = List.filled(frame.area(), border)
  is_exact = put_in_place(original, placed, reduction, edit pixels)
  if mirror is some(glass) { glass.fill(edit pixels) }
  Mounted { picture: Picture { frame, pixels, palette: :own(reduction.colors) }, is_exact }
}

// Leaves the border as it is, and returns whether every color is kept exactly.
fn put_in_place(
  original: Photo,
  placed: Placement,
  reduction: Reduction,
  edit pixels: [u8],
) -> Bool {
  require placed.holds(original.frame), pixels.size == placed.frame.area()
  claim every y in 0..placed.frame.height {
    every x in 0..placed.frame.width {
      at = y * placed.frame.width + x
      if original.frame.has(x - placed.left, y - placed.top) {
        may_stand_for(
          reduction.colors[pixels[at]],
          color_at(original, x - placed.left, y - placed.top),
          result,
        )
      } else {
        pixels[at] == (old pixels)[at]
      }
    }
  }

  (inner, frame) = (original.frame, placed.frame)
  var is_exact = true
  for y in 0..inner.height {
    // The rows above this one are done, and the rest are as they were.
    invariant every done in 0..placed.top + y {
      every x in 0..frame.width {
        at = done * frame.width + x
        if inner.has(x - placed.left, done - placed.top) {
          may_stand_for(
            reduction.colors[pixels[at]],
            color_at(original, x - placed.left, done - placed.top),
            is_exact,
          )
        } else {
          pixels[at] == (old pixels)[at]
        }
      }
    }

    invariant every at in (placed.top + y) * frame.width..pixels.size {
      pixels[at] == (old pixels)[at]
    }

    start = (placed.top + y) * frame.width + placed.left
    row = original.pixels[y * inner.width..(y + 1) * inner.width]
    if not fill_row(reduction, row, edit pixels[start..start + inner.width]) { is_exact = false }
  }

  is_exact
}

// Returns whether every color is kept exactly.
fn fill_row(reduction: Reduction, row: [Color], edit values: [u8]) -> Bool {
  require row.size == values.size
  claim every x, color in row { may_stand_for(reduction.colors[values[x]], color, result) }

  var is_exact = true
  for x, color in row {
    values[x] = checked_value(reduction, color)
    if reduction.colors[values[x]] != color { is_exact = false }
  }

  is_exact
}

// Nothing is proved of how the colors are picked, so every pixel is checked.
fn checked_value(reduction: Reduction, color: Color) -> u8 {
  claim may_stand_for(reduction.colors[result], color, false)

  value = reduction.value_of(color)
  shown = reduction.colors[value]
  limit = if color == white { 0 } else { reducing.most_change }
  change = max(
    max((Int(shown.red) - color.red).abs(), (Int(shown.green) - color.green).abs()),
    (Int(shown.blue) - color.blue).abs(),
  )
  if change > limit { panic("white is kept, and no other color is moved far") }
  value
}
