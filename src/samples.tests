// Small pictures and directions for the other tests.
import random
import ./geometry { Direction, Frame }
import ./mojette { Picture }
import ./shadow_file

pub type SmallSide = Int where 1 <= it <= 14
pub type SmallP = Int where -5 <= it <= 5
pub type SmallQ = Int where 1 <= it <= 5
pub type Slopes = List<(SmallP, SmallQ)> where it.size <= 8

pub fn noise(width: Int, height: Int, seed: Int) -> Picture {
  var rng = random.new(seed)
  Picture { frame: Frame { width, height }, pixels: rng.bytes(width * height) }
}

// Puts the slopes in lowest terms, and drops any repeats.
pub fn directions_of(slopes: Slopes) -> List<Direction> {
  var directions = List<Direction>()
  for (p, q) in slopes {
    directions.push_unique(Direction { p: p / p.gcd(q), q: q / p.gcd(q) })
  }

  directions
}

pub fn files_of(picture: Picture, directions: [Direction]) -> List<List<u8>> {
  var files = List<List<u8>>()
  shadow_file.encode_each(picture, directions, (_, file) => files.push(copy file))
  files
}
