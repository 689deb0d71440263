// Casts a whole shadow plainly, a row at a time. `mojette.cast_lines` is compared with this, and
// other tests get their shadows from it. Only tests use it, but it isn't a .tests file, since its
// claims wouldn't be proved there.
import ../geometry { Direction, first_line, line_count }
import ../mojette { Picture }

// A sum for each line, in the order of `geometry.first_line`. A line has at most one pixel in each
// row, so its sum is below 2^24.
pub data Shadow { direction: Direction, sums: List<u32> }

pub fn cast(picture: Picture, direction: Direction) -> Shadow {
  claim result.direction == direction
  claim result.sums.size == line_count(picture.frame, direction)

  frame = picture.frame
  var sums = List.filled(line_count(frame, direction), u32(0))
  for y in 0..frame.height {
    first = first_line(frame, direction, y)
    add_row(edit sums[first..first + frame.width], picture.row(y))
  }

  Shadow { direction, sums }
}

simd fn add_row(edit sums: [u32], row: [u8]) {
  require sums.size == row.size

  // No sum comes near 2^32, and an overflow guard would keep this loop from being vectorized.
  for x in 0..row.size { sums[x] = sums[x] +% u32(row[x]) }
}
