// The Mojette transform, which sums a picture's pixels along parallel lines.
import ./geometry { Coordinate, Direction, Frame, crossing, family_size, first_line, line_count }

// The pixels go row by row from the top left.
pub data Picture { frame: Frame, pixels: List<u8> } where pixels.size == frame.area()

// A sum for each line, in the order of `geometry.first_line`. A line has at most one pixel in each
// row, so its sum is below 2^24.
pub data Shadow { direction: Direction, sums: List<u32> }

pub fn Picture.row(self, y: Size) -> [u8] {
  require y < @frame.height

  @pixels[y * @frame.width..(y + 1) * @frame.width]
}

pub fn cast(picture: Picture, direction: Direction) -> Shadow {
  claim result.direction == direction
  claim result.sums.size == line_count(picture.frame, direction)

  frame = picture.frame
  var sums = List.filled(line_count(frame, direction), u32(0))
  for y in 0..frame.height {
    first = first_line(frame, direction, y)
    add_row(edit sums[first..first + frame.width], picture.row(y))
  }

  Shadow { direction, sums }
}

simd fn add_row(edit sums: [u32], row: [u8]) {
  require sums.size == row.size

  // No sum comes near 2^32, and an overflow guard would keep this loop from being vectorized.
  for x in 0..row.size { sums[x] = sums[x] +% u32(row[x]) }
}

// The sums of this many lines stay in a core's nearest cache while rows are added to them.
const stretch_size = 8192

// This many pixels add up to no more than a u16 holds.
pub const most_short_terms = 257

// Fills `sums` with those of the lines from number `first` on, in four little-endian bytes each.
pub fn cast_lines(picture: Picture, direction: Direction, first: Size, edit sums: [u8]) {
  require sums.size % 4 == 0, first + sums.size / 4 <= line_count(picture.frame, direction)

  family_lines = family_size(picture.frame, direction)
  var done = 0, short_sums = [u16(0); stretch_size]
  while 4 * done < sums.size {
    (family, start) = ((first + done) / family_lines, (first + done) % family_lines)
    size = min(min(sums.size / 4 - done, family_lines - start), stretch_size)
    cast_stretch(
      picture,
      direction,
      family,
      start,
      edit short_sums[..size],
      edit sums[4 * done..4 * (done + size)],
    )
    done += size
  }
}

// Casts some lines of one family. `short_sums` is all zeros, both before and after.
simd fn cast_stretch(
  picture: Picture,
  direction: Direction,
  family: Coordinate,
  start: Size,
  edit short_sums: [u16],
  edit sums: [u8],
) {
  require sums.size == 4 * short_sums.size

  frame = picture.frame
  rows = crossing(frame, direction, family, start, start + short_sums.size)
  first = family * family_size(frame, direction) + start
  for batch in 0..max(rows.count, 1) by most_short_terms {
    for step in batch..min(batch + most_short_terms, rows.count) {
      y = rows.top + step * direction.q
      offset = first_line(frame, direction, y) - first
      (from, to) = (max(offset, 0), min(offset + frame.width, short_sums.size))
      add_short(edit short_sums[from..to], picture.row(y)[from - offset..to - offset])
    }

    for line in 0..short_sums.size {
      earlier = if batch == 0 { 0 } else { sums.load_le32(4 * line) }
      sums.store_le32(4 * line, earlier +% u32(short_sums[line]))
      short_sums[line] = 0
    }
  }
}

// No sum overflows here or above, and a guard for that would keep the loops from being vectorized.
inline fn add_short(edit sums: [u16], pixels: [u8]) {
  require sums.size == pixels.size

  for x in 0..pixels.size { sums[x] = sums[x] +% u16(pixels[x]) }
}
