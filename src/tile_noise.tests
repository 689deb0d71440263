import random

test "it's the library's noise, in one cell, in four or in many" {
  var rng = random.new(1), tile = TileNoise(), spreads = Set<Spread>()
  ranges: List<F32> = [2, 300, 100_000]
  radii: List<F32> = [0.001, 0.1, 0.4, 3]
  for round in 0..600 {
    (range, radius) = (ranges[round % 3], radii[round % 4])
    center = vec2(F32(rng.float() - 0.5), F32(rng.float() - 0.5)) * range
    places = List.filled_by(run_size, k => center + shading.direction(F32(k)) * radius)
    tile.move_to(center, radius + range / 1e6)
    spreads.add(tile.spread)
    expect tile.at(k => places[k]).list() == places.map(place => noise(place))
  }

  expect spreads.size == 3
}
