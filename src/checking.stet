// Checks a peeled view against a shadow's sums, a piece at a time.
import ./bundles { track }
import ./geometry { Direction, crossing, family_size, first_line }
import ./mojette { most_short_terms }
import ./plan { Known }
import ./view { View, load, strip_lanes }

// Sums are passed as a file has them, in four little-endian bytes each. They're followed by this
// many bytes of anything, so that a whole strip's worth can be loaded at any line.
pub const sums_padding = 4 * strip_lanes

// Checks the view against the whole of each sum in the bundles from `start` up to `end`, since
// peeling takes the shadows on trust. Once the known pixels are subtracted, what's left has to be
// something that the unknown ones could add up to. For a complete view, that's 0.
pub fn could_cast(view: View, direction: Direction, start: Size, end: Size, sums: [u8]) -> Bool {
  if view.strips.size == 1 {
    could_cast_by_rows(view, direction, start, end, sums)
  } else {
    could_cast_by_cells(view, direction, start, end, sums)
  }
}

// With one strip, the pixels are in plain rows. A cell may be far narrower than a vector, so this
// subtracts whole rows.
simd fn could_cast_by_rows(
  view: View,
  direction: Direction,
  start: Size,
  end: Size,
  sums: [u8],
) -> Bool {
  grid = view.grid
  (cells, slope, lanes) = (grid.cells(), grid.slope(direction), grid.lanes)
  per_family = family_size(cells, slope)
  var bundle = start, at = 0
  while bundle < end {
    (family, line) = (bundle / per_family, bundle % per_family)
    count = min(min(end - bundle, per_family - line), 4096 / lanes)
    size = grid.bundle_start(direction, bundle + count) - grid.bundle_start(direction, bundle)
    var rest = sums[at..at + 4 * size].load_le32s(sum => sum)
    rest.grow_to(count * lanes, 0)  // A family's last bundle may be short.
    var long_unknown = List.filled(count, u16(0)), short_unknown = List.filled(count, u16(0))
    rows = crossing(cells, slope, family, line, line + count)
    for step in 0..rows.count {
      y = rows.top + step * slope.q
      offset = first_line(cells, slope, y) - bundle
      (from, to) = (max(offset, 0), min(offset + cells.width, count))
      (first_cell, end_cell) = (y * cells.width + from - offset, y * cells.width + to - offset)
      subtract_row(
        view.pixels[first_cell * lanes..end_cell * lanes],
        edit rest[from * lanes..to * lanes],
      )
      count_unknown(
        view.known[first_cell..end_cell],
        edit long_unknown[from..to],
        edit short_unknown[from..to],
      )
    }

    for index in 0..count {
      for lane in 0..lanes {
        unknown = if lane < grid.long_lanes() { long_unknown[index] } else { short_unknown[index] }
        if rest[index * lanes + lane] > 255 * u32(unknown) { return false }
      }
    }

    (bundle, at) = (bundle + count, at + 4 * size)
  }

  true
}

inline fn subtract_row(pixels: [u8], edit rest: [u32]) {
  require pixels.size == rest.size

  for x in 0..rest.size { rest[x] = rest[x] -% u32(pixels[x]) }
}

// A line has fewer than 2^16 cells, and a guard for that would keep the loop from being vectorized.
inline fn count_unknown(known: [Known], edit long: [u16], edit short: [u16]) {
  require long.size == known.size, short.size == known.size

  for x in 0..known.size {
    long[x] = long[x] +% if known[x] is :everything { 0 } else { 1 }
    short[x] = short[x] +% if known[x] is :nothing { 1 } else { 0 }
  }
}

simd fn could_cast_by_cells(
  view: View,
  direction: Direction,
  start: Size,
  end: Size,
  sums: [u8],
) -> Bool {
  grid = view.grid
  (cells, slope) = (grid.cells(), grid.slope(direction))
  per_family = family_size(cells, slope)
  var at = 0

  // A line's cells that those lanes know.
  var long_known = List<Size>(), short_known = List<Size>()
  for bundle in start..end {
    line = track(cells, slope, bundle)
    long_known.clear()
    short_known.clear()
    for index in 0..line.count {
      cell = line.first + index * line.stride
      if view.known[cell] is :everything { long_known.push(cell) }
      if view.known[cell] is not :nothing { short_known.push(cell) }
    }

    long_most = u32(255 * (line.count - long_known.size))
    short_most = u32(255 * (line.count - short_known.size))
    lanes = if bundle % per_family == per_family - 1 { grid.long_lanes() } else { grid.lanes }
    var largest = [u32(0); strip_lanes]  // Of what's left in the strips that are all long lanes.
    for strip in view.strips {
      if strip.first_lane >= lanes { break }
      from = at + 4 * strip.first_lane
      known = if strip.has_short_lanes() { short_known[..] } else { long_known[..] }
      rest = subtract_cells(
        sums[from..from + sums_padding],
        view.pixels[strip.start..strip.end],
        strip.lanes,
        known,
      )
      if strip.long_lanes == strip_lanes {
        for k in 0..strip_lanes { largest[k] = max(largest[k], rest[k]) }
      } else if exceeds(rest, 0, strip.long_lanes, long_most)
          or exceeds(
            rest,
            strip.long_lanes,
            min(lanes - strip.first_lane, strip.lanes),
            short_most,
          ) {
        return false
      }
    }

    if exceeds(largest, 0, strip_lanes, long_most) { return false }
    at += 4 * lanes
  }

  true
}

// Whether any of the lanes from `start` up to `end` is above `most`.
inline fn exceeds(values: [u32; strip_lanes], start: Size, end: Size, most: u32) -> Bool {
  require start <= strip_lanes, end <= strip_lanes

  var above: u64 = 0
  for k in 0..strip_lanes {
    above |= if values[k] > most { u64(1) << k } else { 0 }
  }

  above & first_bits(end) & ~first_bits(start) != 0
}

inline fn first_bits(count: Size) -> u64 {
  if count < 64 { (u64(1) << count) - 1 } else { ~u64(0) }
}

// A line's pixels add up to less than 2^24. So if its sum is too small for them, what's left wraps
// around to far more than any pixels could make up.
inline fn subtract_cells(
  sums: [u8],
  strip: [u8],
  lanes: Size,
  cells: [Size],
) -> [u32; strip_lanes] {
  require sums.size == 4 * strip_lanes

  var rest = [u32(0); strip_lanes]
  for k in 0..strip_lanes { rest[k] = sums.load_le32(4 * k) }
  for batch in 0..cells.size by most_short_terms {
    var total = [u16(0); strip_lanes]
    for cell in cells[batch..min(batch + most_short_terms, cells.size)] {
      pixels = load<strip_lanes>(strip, cell * lanes)
      for k in 0..strip_lanes { total[k] = total[k] +% u16(pixels[k]) }
    }

    for k in 0..strip_lanes { rest[k] = rest[k] -% u32(total[k]) }
  }

  rest
}

// Adds to `wanted` the cells that `could_cast` will load from every strip, for the same bundles.
pub fn foresee(view: View, direction: Direction, start: Size, end: Size, edit wanted: List<Size>) {
  if view.strips.size == 1 { return }  // The processor foresees whole rows by itself.
  (cells, slope) = (view.grid.cells(), view.grid.slope(direction))
  for bundle in start..end {
    line = track(cells, slope, bundle)
    for index in 0..line.count {
      cell = line.first + index * line.stride
      if view.known[cell] is :everything { wanted.push(cell) }
    }
  }
}
