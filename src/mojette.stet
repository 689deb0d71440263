// The Mojette transform, which sums a picture's pixels along parallel lines.
import ./geometry { Direction, Frame, first_line, line_count }

// The pixels go row by row from the top left.
pub data Picture { frame: Frame, pixels: List<u8> } where pixels.size == frame.area()

// A sum for each line, in the order of `geometry.first_line`. A line has at most one pixel in each
// row, so its sum is below 2^24.
pub data Shadow { direction: Direction, sums: List<u32> }

pub fn Picture.row(self, y: Size) -> [u8] {
  require y < @frame.height

  @pixels[y * @frame.width..(y + 1) * @frame.width]
}

pub fn cast(picture: Picture, direction: Direction) -> Shadow {
  claim result.direction == direction
  claim result.sums.size == line_count(picture.frame, direction)

  frame = picture.frame
  var sums = List.filled(line_count(frame, direction), u32(0))
  for y in 0..frame.height {
    first = first_line(frame, direction, y)
    add_row(edit sums[first..first + frame.width], picture.row(y))
  }

  Shadow { direction, sums }
}

simd fn add_row(edit sums: [u32], row: [u8]) {
  require sums.size == row.size

  // No sum comes near 2^32, and an overflow guard would keep this loop from being vectorized.
  for x in 0..row.size { sums[x] = sums[x] +% u32(row[x]) }
}
