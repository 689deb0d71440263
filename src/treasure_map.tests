import ./models/plain_map
import ./palette { Material }

const frame = Frame { width: 64, height: 40 }

test "a seed always draws the same map, and the next seed another" (seed: u32) {
  expect draw(frame, seed) == draw(frame, seed)
  expect draw(frame, seed) != draw(frame, u64(seed) + 1)
}

test "the X is on land, and there's sea around the island" (seed: u64) {
  chart = plain_map.Chart.new(vec2(1.6, 1), seed)
  expect palette.material_of(chart.pixel_at(chart.treasure)) == :paint
  expect chart.height(chart.treasure) > 0.0
  expect draw(frame, seed).pixels.count(value => palette.material_of(value) == :sea) > 200
}

test "a map can be any shape" {
  (width, height) = each((1, 1), (1, 3000), (3000, 1))
  expect draw(Frame { width, height }, 1).pixels.size == width * height
}

test "a small map is the plain one" (width: u8, height: u8, seed: u64) {
  small = Frame { width: 1 + Int(width) / 4, height: 1 + Int(height) / 4 }
  expect draw(small, seed) == plain_map.draw(small, seed)
}

// Only in a large map do a tile's pixels share cells of the noise, or miss most of the marks.
test "a band of a large map is the plain one's" {
  (width, height, top) = each(
    (8000, 6000, 150),
    (8000, 6000, 1000),
    (8000, 6000, 2000),
    (8000, 6000, 5100),
    (1500, 2000, 700),
    (65_535, 65_535, 22_000),
    (65_535, 40, 8),
  )

  scale = 2.0 / F32(min(width, height))
  corner = vec2(F32(width), F32(height)) * (scale / 2.0)
  rows = if width > 8000 { 1 } else { tile_height }
  var band = List.filled(rows * width, u8(0))
  Chart.new(corner, 7).draw_band(scale, width, top, edit band)
  plain = plain_map.Chart.new(corner, 7)
  for at, value in band {
    place = vec2(F32(at % width) + 0.5, F32(top + at / width) + 0.5) * scale - corner
    expect value == plain.pixel_at(place)
  }
}
