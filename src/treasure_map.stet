// Makes up the picture: an island, with a trail from the sea to an X.
//
// Peeling works in from the corners, so those have the teasers, and the X is near the middle.
import math
import random
import shading { Vec2, abs, fract, sin, smoothstep, vec2 }
import ./geometry { Coordinate, Frame, Side }
import ./mojette { Picture }
import ./palette { pixel }
import ./tile_noise { Run, TileNoise, run_size }

// Places are measured from the picture's center, and its shorter side is 2 long.
type Chart {
  corner: Vec2,   // The bottom right one.
  terrain: Vec2,  // Which part of the endless noise this island is cut from.
  treasure: Vec2,
  anchorage: Vec2,
  compass: Vec2,
  winding: F32,  // How far the trail strays to either side.
}

// The picture is drawn in tiles, each of which is a stack of this many runs.
const tile_height = 32

pub fn draw(frame: Frame, seed: u64) -> Picture {
  size = vec2(F32(frame.width), F32(frame.height))
  scale = 2.0 / min(size.x, size.y)
  chart = Chart.new(size * (scale / 2.0), seed)

  var pixels = List.filled(frame.area(), u8(0))
  pixels.parallel_chunks(tile_height * frame.width, (start, edit band) => {
    chart.draw_band(scale, frame.width, start / frame.width, edit band)
  })

  Picture { frame, pixels }
}

fn Chart.new(corner: Vec2, seed: u64) -> Chart {
  var rng = random.new(seed)
  side: F32 = if rng.chance(0.5) { 1 } else { -1 }
  Chart {
    corner,
    terrain: vec2(between(edit rng, 0, 200), between(edit rng, 0, 200)),
    treasure: vec2(between(edit rng, -0.3, 0.3), between(edit rng, -0.4, -0.25)) * corner,
    anchorage: vec2(side * 0.82, between(edit rng, -0.75, -0.55)) * corner,
    compass: vec2(-side * (corner.x - 0.3), corner.y - 0.3),
    winding: side * between(edit rng, 0.08, 0.16),
  }
}

fn between(edit rng: random.Rng, low: F32, high: F32) -> F32 {
  low + (high - low) * F32(rng.float())
}

// A run of pixels. They're as wide as a `Run`'s numbers, so that the two fill vectors alike.
type Pixels = [u32; run_size]

// Draws a row of tiles, whose first row of pixels is `top`.
simd fn Chart.draw_band(self, scale: F32, width: Side, top: Coordinate, edit band: [u8]) {
  var tile = Tile {}, centers: Run = [0; run_size]
  for k in 0..run_size { centers[k] = F32(k) + 0.5 }
  half_diagonal = vec2(F32(run_size / 2), F32(tile_height / 2)).length()
  for left in 0..width by run_size {
    middle = vec2(F32(left + run_size / 2), F32(top + tile_height / 2))
    tile.move_to(self, middle * scale - @corner, (half_diagonal + 1.0) * scale)

    var xs: Run = [0; run_size]
    for k in 0..run_size { xs[k] = (F32(left) + centers[k]) * scale - @corner.x }
    for row in 0..band.size / width {
      y = (F32(top + row) + 0.5) * scale - @corner.y
      var pixels: Pixels = [0; run_size], bytes = [u8(0); run_size]
      if not tile.is_all_border { pixels = @ground(edit tile, xs, y) }
      @add_marks(tile, xs, y, edit pixels)
      for k in 0..run_size { bytes[k] = u8.wrap(pixels[k]) }

      start = row * width + left
      if left + run_size <= width {
        band[start..start + run_size].copy_from(bytes)
      } else {
        band[start..start + width - left].copy_from(bytes[..width - left])
      }
    }
  }
}

// What's worked out once for all of a tile's pixels. They're within `radius` of `center`, with a
// pixel to spare for rounding. A mark that can't reach that far isn't drawn.
type Tile {
  center: Vec2 = Vec2.zero(),
  radius: F32 = 0,
  is_all_border: Bool = false,
  has_border: Bool = false,
  has_cross: Bool = false,
  has_trail: Bool = false,
  has_rose: Bool = false,
  paper: TileNoise = TileNoise(),
  relief: Relief = Relief {},
  is_ready_for_land: Bool = false,  // Whether the rest have been moved here. The sea needs none.
  sunward_relief: Relief = Relief {},
  canopy: TileNoise = TileNoise(),
  woods: TileNoise = TileNoise(),
}

inline fn Tile.move_to(edit self, chart: Chart, center: Vec2, radius: F32) {
  (@center, @radius, @is_ready_for_land) = (center, radius, false)
  @is_all_border = chart.inset(center) + radius < border_width
  @has_border = chart.inset(center) - radius < border_width
  @has_cross = (center - chart.treasure).length() - radius < cross_reach
  @has_trail = chart.is_near_trail(center, radius)
  @has_rose = (center - chart.compass).length() - radius < rose_reach
  if @has_border {
    @paper.move_to(chart.paper_place(center), radius * paper_grain)
  }

  if not @is_all_border { @relief.move_to(chart, center, radius) }
}

inline fn Tile.get_ready_for_land(edit self, chart: Chart) {
  @sunward_relief.move_to(chart, @center - sun_step, @radius)
  @canopy.move_to(chart.canopy_place(@center), @radius * canopy_grain)
  @woods.move_to(chart.woods_place(@center), @radius * woods_grain)
  @is_ready_for_land = true
}

// Each mark is painted over those before it.
inline fn Chart.add_marks(self, tile: Tile, xs: Run, y: F32, edit pixels: Pixels) {
  if tile.has_rose {
    for k in 0..run_size { pixels[k] = rose(vec2(xs[k], y) - @compass, pixels[k]) }
  }

  if tile.has_trail {
    for k in 0..run_size { pixels[k] = @trail(vec2(xs[k], y), pixels[k]) }
  }

  if tile.has_cross {
    for k in 0..run_size { pixels[k] = cross(vec2(xs[k], y) - @treasure, pixels[k]) }
  }

  if tile.has_border {
    grain = tile.paper.at(k => @paper_place(vec2(xs[k], y)))
    for k in 0..run_size { pixels[k] = @border(vec2(xs[k], y), grain[k], pixels[k]) }
  }
}

const border_width: F32 = 0.055
const paper_grain: F32 = 14

inline fn Chart.inset(self, at: Vec2) -> F32 { min(@corner.x - abs(at.x), @corner.y - abs(at.y)) }
inline fn Chart.paper_place(self, at: Vec2) -> Vec2 { at * paper_grain + @terrain }

inline fn Chart.border(self, at: Vec2, grain: F32, under: u32) -> u32 {
  if @inset(at) >= border_width { return under }
  if @inset(at) >= 0.04 { pixel(:ink, 0.5) } else { pixel(:paper, 0.3 + 0.6 * grain) }
}

const cross_reach: F32 = 0.238

// `at` is measured from the middle of the X.
inline fn cross(at: Vec2, under: u32) -> u32 {
  from_stroke = abs(abs(at.x) - abs(at.y))
  from_middle = abs(at.x) + abs(at.y)
  if from_stroke < 0.04 and from_middle < 0.22 { return pixel(:paint, 1.0 - from_middle) }
  if from_stroke < 0.058 and from_middle < cross_reach { pixel(:paper, 1) } else { under }
}

const ring_radius: F32 = 0.06

// A dashed wave from a ring at the anchorage to the treasure.
inline fn Chart.trail(self, at: Vec2, under: u32) -> u32 {
  route = @treasure - @anchorage
  offset = at - @anchorage
  if offset.length() < ring_radius {
    return if offset.length() < 0.04 { pixel(:paint, 0.4) } else { pixel(:paper, 1) }
  }

  progress = offset.dot(route) / route.length_squared()
  if not (0.0 < progress < 1.0) { return under }
  aside = route.cross(offset) / route.length() - @winding * sin(progress * F32(math.tau))
  is_dash = fract(progress * route.length() * 9.0) < 0.6
  if abs(aside) < 0.02 and is_dash { pixel(:paint, 0.4) } else { under }
}

// Whether `at` is within `radius` of a box around the trail. The ring is wider than the dashes.
inline fn Chart.is_near_trail(self, at: Vec2, radius: F32) -> Bool {
  route = @treasure - @anchorage
  offset = at - @anchorage
  (along, aside) = (offset.dot(route) / route.length(), route.cross(offset) / route.length())
  margin = radius + ring_radius
  return -margin < along < route.length() + margin and abs(aside) < abs(@winding) + margin
}

const rose_reach: F32 = 0.2

// A compass rose, whose north point is red. `at` is measured from its middle.
inline fn rose(at: Vec2, under: u32) -> u32 {
  (long, short) = (max(abs(at.x), abs(at.y)), min(abs(at.x), abs(at.y)))
  if long + 3.5 * short < rose_reach {
    is_lit = (at.x * at.y > 0.0) == (abs(at.x) > abs(at.y))
    if is_lit { return pixel(:paper, 1) }
    return if -at.y > abs(at.x) { pixel(:paint, 0.4) } else { pixel(:ink, 0.5) }
  }

  if abs(at.length() - 0.125) < 0.006 { pixel(:paper, 0.6) } else { under }
}

// The sun is in the northwest, and a slope is measured over this step from there.
const sun_step = vec2(0.01, 0.01)
const canopy_grain: F32 = 40
const woods_grain: F32 = 3.5

inline fn Chart.canopy_place(self, at: Vec2) -> Vec2 { at * canopy_grain + @terrain }
inline fn Chart.woods_place(self, at: Vec2) -> Vec2 { at * woods_grain - @terrain }

inline fn Chart.ground(self, edit tile: Tile, xs: Run, y: F32) -> Pixels {
  heights = @heights(tile.relief, xs, y)
  var pixels: Pixels = [0; run_size], at_sea: u32 = 0  // A bit for each pixel.
  for k in 0..run_size {
    at_sea |= if heights[k] < 0.0 { u32(1) << k } else { 0 }
  }

  if at_sea != ~u32(0) {
    if not tile.is_ready_for_land { tile.get_ready_for_land(self) }
    var sunward_xs: Run = [0; run_size]
    for k in 0..run_size { sunward_xs[k] = xs[k] - sun_step.x }
    sunward = @heights(tile.sunward_relief, sunward_xs, y - sun_step.y)
    canopy = tile.canopy.at(k => @canopy_place(vec2(xs[k], y)))
    woods = tile.woods.at(k => @woods_place(vec2(xs[k], y)))
    for k in 0..run_size {
      pixels[k] = land(heights[k], sunward[k], canopy[k], woods[k])
    }
  }

  if at_sea != 0 {
    for k in 0..run_size {
      pixels[k] = if heights[k] < 0.0 { sea(heights[k]) } else { pixels[k] }
    }
  }

  pixels
}

inline fn sea(height: F32) -> u32 {
  has_ripple = height > -0.16 and fract(height * 18.0) < 0.16
  pixel(:sea, 0.85 * shading.exp(height * 3.5) + if has_ripple { 0.15 } else { 0.0 })
}

inline fn land(height: F32, sunward_height: F32, canopy: F32, woods: F32) -> u32 {
  light = 0.55 + 16.0 * (height - sunward_height)
  if height < 0.05 { return pixel(:sand, light + 0.2) }
  if height > 0.5 { return pixel(:rock, light + 1.5 * (height - 0.6)) }
  is_wooded = height > 0.12 and woods + 0.15 * canopy > 0.6
  if is_wooded { pixel(:forest, light + 0.6 * (canopy - 0.5)) } else { pixel(:grass, light) }
}

const octave_count = 5
const relief_grain: F32 = 1.7
const mound_radius: F32 = 0.4

// What a tile's heights are made from.
type Relief {
  octaves: [TileNoise; octave_count] = [TileNoise(); octave_count],
  is_near_treasure: Bool = false,
}

inline fn Relief.move_to(edit self, chart: Chart, center: Vec2, radius: F32) {
  var sample = center * relief_grain, reach = radius * relief_grain
  for edit octave in @octaves {
    octave.move_to(sample + chart.terrain, reach)
    (sample, reach) = (next_octave(sample), 2.0 * reach)
  }

  @is_near_treasure = (center - chart.treasure).length() - radius < mound_radius
}

// Turns a place about the center, and doubles its distance.
inline fn next_octave(at: Vec2) -> Vec2 { vec2(1.6 * at.x + 1.2 * at.y, 1.6 * at.y - 1.2 * at.x) }

// The sea is at 0. The land is a rough dome, which never dips into the sea at the treasure.
inline fn Chart.heights(self, relief: Relief, xs: Run, y: F32) -> Run {
  var heights: Run = [0; run_size], strength = F32(0.8)
  var sample_xs: Run = [0; run_size], sample_ys: Run = [y * relief_grain; run_size]
  for k in 0..run_size { sample_xs[k] = xs[k] * relief_grain }
  for octave in 0..octave_count {
    bumps = relief.octaves[octave].at(k => vec2(sample_xs[k], sample_ys[k]) + @terrain)
    for k in 0..run_size {
      heights[k] += strength * (bumps[k] - 0.5)
      next = next_octave(vec2(sample_xs[k], sample_ys[k]))
      (sample_xs[k], sample_ys[k]) = (next.x, next.y)
    }

    strength *= 0.45
  }

  for k in 0..run_size {
    heights[k] = heights[k] + 0.45 - 0.7 * (vec2(xs[k], y) / @corner).length_squared()
  }

  if relief.is_near_treasure {
    for k in 0..run_size {
      nearness = smoothstep(mound_radius, 0, (vec2(xs[k], y) - @treasure).length())
      heights[k] = shading.mix(heights[k], 0.25, nearness)
    }
  }

  heights
}
