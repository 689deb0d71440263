// `shading.noise`, to the last bit, for many places that are close together.
//
// The noise blends random numbers that stand at the corners of a grid of cells, and most of its
// time goes on making those. In a large picture thousands of pixels share a cell, and its corners.
import shading { Vec2, floor, mix, noise, vec2 }

// A number for each of a run of pixels, which are worked on side by side.
pub const run_size = 32
pub type Run = [F32; run_size]
pub type Lane = Int where 0 <= it < run_size

// Which cells the places can be in. `many` is for small pictures, and saves nothing.
type Spread = one | two_by_two | many

pub type TileNoise {
  spread: Spread = :many,
  origin: Vec2 = vec2(0.5, 0.5),  // The first cell's top left corner. No cell has this one.
  // For each of the two by two cells, the noise at its left corners, and how much higher it is at
  // its right ones.
  top: [F32; 4] = [0; 4],
  top_rise: [F32; 4] = [0; 4],
  bottom: [F32; 4] = [0; 4],
  bottom_rise: [F32; 4] = [0; 4],
}

pub fn TileNoise.new() -> TileNoise { TileNoise {} }

// Gets ready for places that are within `radius` of `center`, give or take rounding.
pub inline fn TileNoise.move_to(edit self, center: Vec2, radius: F32) {
  reach = radius + 0.001
  first = vec2(floor(center.x - reach), floor(center.y - reach))
  span = max(floor(center.x + reach) - first.x, floor(center.y + reach) - first.y)
  @spread = if span == 0.0 { :one } else if span == 1.0 { :two_by_two } else { :many }
  if @spread is not :many and first != @origin { @find_corners(first) }
}

// The four cells' top left corners, and then their top right, bottom left and bottom right ones.
const across: [F32; 16] = [0, 1, 0, 1, 1, 2, 1, 2, 0, 1, 0, 1, 1, 2, 1, 2]
const down: [F32; 16] = [0, 0, 1, 1, 0, 0, 1, 1, 1, 1, 2, 2, 1, 1, 2, 2]

simd fn TileNoise.find_corners(edit self, origin: Vec2) {
  var corners = [F32(0); 16]
  for k in 0..16 {
    corners[k] = noise(vec2(origin.x + across[k], origin.y + down[k]))
  }

  @origin = origin
  for cell in 0..4 {
    @top[cell] = corners[cell]
    @top_rise[cell] = corners[4 + cell] - corners[cell]
    @bottom[cell] = corners[8 + cell]
    @bottom_rise[cell] = corners[12 + cell] - corners[8 + cell]
  }
}

// The noise at each `place(k)`, which has to be where `move_to` said.
pub inline fn TileNoise.at(self, place: fn(Lane) -> Vec2) -> Run {
  var xs: Run = [0; run_size], ys: Run = [0; run_size], values: Run = [0; run_size]
  for k in 0..run_size { (xs[k], ys[k]) = (place(k).x, place(k).y) }
  match @spread {
    :one => for k in 0..run_size { values[k] = @blend(0, xs[k] - @origin.x, ys[k] - @origin.y) }
    :two_by_two => for k in 0..run_size {
      (is_right, is_low) = (xs[k] >= @origin.x + 1.0, ys[k] >= @origin.y + 1.0)
      values[k] = @blend(
        Int(is_right) + if is_low { 2 } else { 0 },
        xs[k] - if is_right { @origin.x + 1.0 } else { @origin.x },
        ys[k] - if is_low { @origin.y + 1.0 } else { @origin.y },
      )
    }
    :many => for k in 0..run_size { values[k] = noise(vec2(xs[k], ys[k])) }
  }

  values
}

// x and y are measured from the cell's top left corner.
inline fn TileNoise.blend(self, cell: Int, x: F32, y: F32) -> F32 {
  require 0 <= cell < 4

  upper = @top[cell] + @top_rise[cell] * ease(x)
  lower = @bottom[cell] + @bottom_rise[cell] * ease(x)
  mix(upper, lower, ease(y))
}

// Doubling is exact, so the fused multiply-add rounds just as `3 - 2 * t` does.
inline fn ease(t: F32) -> F32 { t * t * t.mul_add(-2, 3) }
