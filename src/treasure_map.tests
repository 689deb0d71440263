import ./palette { Material }

const frame = Frame { width: 64, height: 40 }

test "a seed always draws the same map, and the next seed another" (seed: u32) {
  expect draw(frame, seed) == draw(frame, seed)
  expect draw(frame, seed) != draw(frame, u64(seed) + 1)
}

test "the X is on land, and there's sea around the island" (seed: u64) {
  chart = Chart.new(vec2(1.6, 1), seed)
  expect palette.material_of(chart.pixel_at(chart.treasure)) == :paint
  expect chart.height(chart.treasure) > 0.0
  expect draw(frame, seed).pixels.count(value => palette.material_of(value) == :sea) > 200
}

test "a map can be any shape" {
  (width, height) = each((1, 1), (1, 3000), (3000, 1))
  expect draw(Frame { width, height }, 1).pixels.size == width * height
}
