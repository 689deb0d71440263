// The treasure map, drawn plainly, a pixel at a time. A seed has to go on drawing the same picture,
// so that a lost shadow can be made again, and treasure_map.stet is compared with this.
import math
import random
import shading { Vec2, abs, fract, noise, sin, smoothstep, vec2 }
import ../geometry { Frame }
import ../mojette { Picture }
import ../palette { pixel }

// Places are measured from the picture's center, and its shorter side is 2 long.
pub type Chart {
  corner: Vec2,   // The bottom right one.
  terrain: Vec2,  // Which part of the endless noise this island is cut from.
  pub treasure: Vec2,
  anchorage: Vec2,
  compass: Vec2,
  winding: F32,  // How far the trail strays to either side.
}

pub fn draw(frame: Frame, seed: u64) -> Picture {
  size = vec2(F32(frame.width), F32(frame.height))
  scale = 2.0 / min(size.x, size.y)
  chart = Chart.new(size * (scale / 2.0), seed)

  var pixels = List.filled(frame.area(), u8(0))
  pixels.parallel_chunks(frame.width, (start, edit row) => {
    y = F32(start / frame.width) + 0.5
    for x in 0..row.size {
      row[x] = chart.pixel_at(vec2(F32(x) + 0.5, y) * scale - chart.corner)
    }
  })

  Picture { frame, pixels }
}

pub fn Chart.new(corner: Vec2, seed: u64) -> Chart {
  var rng = random.new(seed)
  side: F32 = if rng.chance(0.5) { 1 } else { -1 }
  Chart {
    corner,
    terrain: vec2(between(edit rng, 0, 200), between(edit rng, 0, 200)),
    treasure: vec2(between(edit rng, -0.3, 0.3), between(edit rng, -0.4, -0.25)) * corner,
    anchorage: vec2(side * 0.82, between(edit rng, -0.75, -0.55)) * corner,
    compass: vec2(-side * (corner.x - 0.3), corner.y - 0.3),
    winding: side * between(edit rng, 0.08, 0.16),
  }
}

fn between(edit rng: random.Rng, low: F32, high: F32) -> F32 {
  low + (high - low) * F32(rng.float())
}

pub fn Chart.pixel_at(self, at: Vec2) -> u8 {
  @border(at) else cross(at - @treasure) else @trail(at) else rose(at - @compass) else @ground(at)
}

fn Chart.border(self, at: Vec2) -> u8? {
  inset = min(@corner.x - abs(at.x), @corner.y - abs(at.y))
  if inset >= 0.055 { return none }
  if inset >= 0.04 { return pixel(:ink, 0.5) }
  pixel(:paper, 0.3 + 0.6 * noise(at * 14.0 + @terrain))
}

// `at` is measured from the middle of the X.
fn cross(at: Vec2) -> u8? {
  from_stroke = abs(abs(at.x) - abs(at.y))
  from_middle = abs(at.x) + abs(at.y)
  if from_stroke < 0.04 and from_middle < 0.22 { return pixel(:paint, 1.0 - from_middle) }
  if from_stroke < 0.058 and from_middle < 0.238 { return pixel(:paper, 1) }
  none
}

// A dashed wave from a ring at the anchorage to the treasure.
fn Chart.trail(self, at: Vec2) -> u8? {
  route = @treasure - @anchorage
  offset = at - @anchorage
  if offset.length() < 0.06 {
    return if offset.length() < 0.04 { pixel(:paint, 0.4) } else { pixel(:paper, 1) }
  }

  progress = offset.dot(route) / route.length_squared()
  if not (0.0 < progress < 1.0) { return none }
  aside = route.cross(offset) / route.length() - @winding * sin(progress * F32(math.tau))
  is_dash = fract(progress * route.length() * 9.0) < 0.6
  if abs(aside) < 0.02 and is_dash { pixel(:paint, 0.4) } else { none }
}

// A compass rose, whose north point is red. `at` is measured from its middle.
fn rose(at: Vec2) -> u8? {
  (long, short) = (max(abs(at.x), abs(at.y)), min(abs(at.x), abs(at.y)))
  if long + 3.5 * short < 0.2 {
    is_lit = (at.x * at.y > 0.0) == (abs(at.x) > abs(at.y))
    if is_lit { return pixel(:paper, 1) }
    return if -at.y > abs(at.x) { pixel(:paint, 0.4) } else { pixel(:ink, 0.5) }
  }

  if abs(at.length() - 0.125) < 0.006 { pixel(:paper, 0.6) } else { none }
}

fn Chart.ground(self, at: Vec2) -> u8 {
  height = @height(at)
  if height < 0.0 {
    has_ripple = height > -0.16 and fract(height * 18.0) < 0.16
    return pixel(:sea, 0.85 * shading.exp(height * 3.5) + if has_ripple { 0.15 } else { 0.0 })
  }

  // The sun is in the northwest.
  light = 0.55 + 16.0 * (height - @height(at - vec2(0.01, 0.01)))
  if height < 0.05 { return pixel(:sand, light + 0.2) }
  if height > 0.5 { return pixel(:rock, light + 1.5 * (height - 0.6)) }
  canopy = noise(at * 40.0 + @terrain)
  is_wooded = height > 0.12 and noise(at * 3.5 - @terrain) + 0.15 * canopy > 0.6
  if is_wooded { pixel(:forest, light + 0.6 * (canopy - 0.5)) } else { pixel(:grass, light) }
}

// The sea is at 0. The land is a rough dome, which never dips into the sea at the treasure.
pub fn Chart.height(self, at: Vec2) -> F32 {
  var roughness = F32(0), strength = F32(0.8), sample = at * 1.7
  for _ in 0..5 {
    roughness += strength * (noise(sample + @terrain) - 0.5)
    strength *= 0.45
    sample = vec2(1.6 * sample.x + 1.2 * sample.y, 1.6 * sample.y - 1.2 * sample.x)
  }

  natural = roughness + 0.45 - 0.7 * (at / @corner).length_squared()
  shading.mix(natural, 0.25, smoothstep(0.4, 0, (at - @treasure).length()))
}
