// The Mojette transform, which sums a picture's pixels along parallel lines.
import ./geometry {
  Coordinate, Crossing, Direction, Frame, crossing, family_size, first_line, line_count,
}
import ./layer { Layer }
import ./palette { Palette }

// The pixels go row by row from the top left.
pub data Picture { frame: Frame, pixels: List<u8>, palette: Palette = :map }
  where pixels.size == frame.area()

pub spec fn Picture.layer(self) -> Layer {
  opaque

  claim result.frame == @frame and result.is_at_most(255)
  claim every y in 0..@frame.height {
    every x in 0..@frame.width { result.at(x, y) == @pixel(x, y) }
  }

  Layer.of(@frame, (x, y) => @pixel(x, y))
}

pub spec fn Picture.pixel(self, x: Int, y: Int) -> u8 { @pixels.get(y * @frame.width + x) else 0 }

// The total of the pixels on a line.
pub spec fn Picture.sum(self, direction: Direction, line: Int) -> Int {
  @layer().sum(direction, line)
}

pub fn Picture.row(self, y: Size) -> [u8] {
  require y < @frame.height
  claim result.size == @frame.width and every x, pixel in result { pixel == @layer().at(x, y) }

  @pixels[y * @frame.width..(y + 1) * @frame.width]
}

// The sums of this many lines stay in a core's nearest cache while rows are added to them.
const stretch_size = 8192

// This many pixels add up to no more than a u16 holds.
pub const most_short_terms = 257

// Fills `sums` with those of the lines from number `first` on, in four little-endian bytes each.
pub fn cast_lines(picture: Picture, direction: Direction, first: Size, edit sums: [u8]) {
  require sums.size % 4 == 0, first + sums.size / 4 <= line_count(picture.frame, direction)
  claim every line in 0..sums.size / 4 {
    sums.load_le32(4 * line) == picture.sum(direction, first + line)
  }

  family_lines = family_size(picture.frame, direction)
  var done = 0, short_sums = [u16(0); stretch_size]
  while 4 * done < sums.size {
    invariant every short in short_sums { short == 0 }
    invariant every line in 0..done {
      sums.load_le32(4 * line) == picture.sum(direction, first + line)
    }

    (family, start) = ((first + done) / family_lines, (first + done) % family_lines)
    size = min(min(sums.size / 4 - done, family_lines - start), stretch_size)
    cast_stretch(
      picture,
      direction,
      family,
      start,
      edit short_sums[..size],
      edit sums[4 * done..4 * (done + size)],
    )
    done += size
  }
}

// Casts some lines of one family. `short_sums` is all zeros, both before and after.
simd fn cast_stretch(
  picture: Picture,
  direction: Direction,
  family: Coordinate,
  start: Size,
  edit short_sums: [u16],
  edit sums: [u8],
) {
  require sums.size == 4 * short_sums.size
  proved require family < direction.q,
    start + short_sums.size <= family_size(picture.frame, direction)
  proved require every short in short_sums { short == 0 }
  claim every short in short_sums { short == 0 }
  claim every line in 0..short_sums.size {
    sums.load_le32(4 * line)
      == picture.sum(direction, family * family_size(picture.frame, direction) + start + line)
  }

  frame = picture.frame
  rows = crossing(frame, direction, family, start, start + short_sums.size)
  first = family * family_size(frame, direction) + start
  spec pixels = picture.layer()
  proof layer.sums_start_at_zero(pixels, direction, first, first + short_sums.size, rows)
  var batch: Size = 0
  loop {
    invariant batch == 0 or every line in 0..short_sums.size {
      sums.load_le32(4 * line)
        == pixels.sum_above(direction, first + line, rows.row(frame, direction, batch))
    }

    batch_end = min(batch + most_short_terms, rows.count)
    add_rows(picture, direction, first, rows, batch, batch_end, edit short_sums)
    prove every line in 0..short_sums.size {
      0
        <= pixels.sum_above(direction, first + line, rows.row(frame, direction, batch_end))
        < 1 << 24
    } by {
      if batch_end < rows.count {
        geometry.between_rows(frame, direction, first, first + short_sums.size, rows, batch_end)
      }

      layer.sum_of_bytes(pixels, direction, first + line, rows.row(frame, direction, batch_end))
    }

    carry(edit short_sums, edit sums, batch == 0)
    if batch_end == rows.count { return }
    batch = batch_end
  }
}

// Adds up the rows from number `batch` up to `batch_end`, on the lines from `first` on.
inline fn add_rows(
  picture: Picture,
  direction: Direction,
  first: Size,
  rows: Crossing,
  batch: Size,
  batch_end: Size,
  edit short_sums: [u16],
) {
  proved require rows.covers(picture.frame, direction, first, first + short_sums.size)
  proved require batch <= batch_end <= min(batch + most_short_terms, rows.count)
  proved require every short in short_sums { short == 0 }
  claim every line, short in short_sums {
    short
      == picture.layer()
          .sum_above(direction, first + line, rows.row(picture.frame, direction, batch_end))
        - picture.layer()
          .sum_above(direction, first + line, rows.row(picture.frame, direction, batch))
  }

  frame = picture.frame
  spec pixels = picture.layer()
  for step in batch..batch_end {
    invariant every short in short_sums { short <= 255 * (step - batch) }
    invariant every line, short in short_sums {
      short
        == pixels.sum_above(direction, first + line, rows.row(frame, direction, step))
          - pixels.sum_above(direction, first + line, rows.row(frame, direction, batch))
    }

    y = rows.top + step * direction.q
    offset = first_line(frame, direction, y) - first
    (from, to) = (max(offset, 0), min(offset + frame.width, short_sums.size))
    add_short(edit short_sums[from..to], picture.row(y)[from - offset..to - offset])

    proof layer.sums_gain_a_row(pixels, direction, first, first + short_sums.size, rows, step)
  }
}

// No sum overflows here or below, and a guard for that would keep the loops from being vectorized.
inline fn add_short(edit sums: [u16], pixels: [u8]) {
  require sums.size == pixels.size
  claim every x, sum in sums { sum == (old sums)[x] +% u16(pixels[x]) }

  for x in 0..pixels.size { sums[x] = sums[x] +% u16(pixels[x]) }
}

// Moves the short sums into the long ones, which hold nothing yet if this `is_first`.
inline fn carry(edit short_sums: [u16], edit sums: [u8], is_first: Bool) {
  require sums.size == 4 * short_sums.size
  claim every short in short_sums { short == 0 }
  claim every line, short in old short_sums {
    sums.load_le32(4 * line)
      == (if is_first { u32(0) } else { (old sums).load_le32(4 * line) }) +% u32(short)
  }

  for line in 0..short_sums.size {
    earlier = if is_first { 0 } else { sums.load_le32(4 * line) }
    sums.store_le32(4 * line, earlier +% u32(short_sums[line]))
    short_sums[line] = 0
  }
}
