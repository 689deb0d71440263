// Small pictures, directions, files and views for the other tests.
import random
import sha256 { sha256 }
import ./bundles { Grid }
import ./geometry { Direction, Frame }
import ./hashing { Hash }
import ./models/plain_casting { Shadow }
import ./mojette { Picture }
import ./palette { Color, Colors, Palette }
import ./photo { Photo }
import ./placing { Rectangle }
import ./plan { Known, Plan }
import ./shadow_file { Label }
import ./view { View }

pub type SmallSide = Int where 1 <= it <= 14
pub type SmallP = Int where -5 <= it <= 5
pub type SmallQ = Int where 1 <= it <= 5
pub type Slopes = List<(SmallP, SmallQ)> where it.size <= 8

pub fn noise(width: Int, height: Int, seed: Int) -> Picture {
  var rng = random.new(seed)
  Picture { frame: Frame { width, height }, pixels: rng.bytes(width * height) }
}

pub fn random_photo(width: Int, height: Int, seed: Int) -> Photo {
  var rng = random.new(seed)
  pixels = rng.bytes(3 * width * height).chunks(3).map(rgb => Color.at(rgb, 0))
  Photo { frame: Frame { width, height }, pixels }
}

pub fn random_colors(seed: Int) -> Colors { random_photo(16, 16, seed).pixels }

// A rectangle of the frame, which any four bytes can pick.
pub fn secret_in(frame: Frame, picks: [u8; 4]) -> Rectangle {
  (left, top) = (Int(picks[0]) % frame.width, Int(picks[1]) % frame.height)
  Rectangle {
    left,
    top,
    width: 1 + picks[2] % (frame.width - left),
    height: 1 + picks[3] % (frame.height - top),
  }
}

// How far any pixel's red, green or blue has moved.
pub fn largest_change(pixels: [Color], shown: [Color]) -> Int {
  var largest = 0
  for at, color in pixels {
    for channel, level in color.levels() {
      largest = max(largest, (Int(level) - shown[at].levels()[channel]).abs())
    }
  }

  largest
}

pub fn p3_of(original: Photo) -> Text {
  numbers = original.pixels.map(color => "{color.red} {color.green} {color.blue}\n").join("")
  "P3\n{original.frame.width} {original.frame.height}\n255\n{numbers}"
}

pub fn p6_of(original: Photo) -> List<u8> {
  var file = copy "P6\n{original.frame.width} {original.frame.height}\n255\n".bytes
  for color in original.pixels { file.extend([color.red, color.green, color.blue]) }
  file
}

// Noise in colors of its own.
pub fn colored_noise(width: Int, height: Int, seed: Int) -> Picture {
  Picture { ..noise(width, height, seed), palette: :own(random_colors(seed)) }
}

// These colors, over and over.
pub fn repeated(colors: [Color]) -> Colors {
  List.filled_by(256, value => colors[value % colors.size])
}

// Puts the slopes in lowest terms, and drops any repeats.
pub fn directions_of(slopes: Slopes) -> List<Direction> {
  var directions = List<Direction>()
  for (p, q) in slopes {
    directions.push_unique(Direction { p: p / p.gcd(q), q: q / p.gcd(q) })
  }

  directions
}

pub fn shadow_part(shadow: Shadow) -> List<u8> {
  var part = List<u8>()
  part.reserve(8 + 4 * shadow.sums.size)
  part.put_le32(u32.wrap(shadow.direction.p))
  part.put_le32(u32(shadow.direction.q))
  for sum in shadow.sums { part.put_le32(sum) }
  part
}

// A header that vouches for these parts, whatever they hold.
pub fn header_for(frame: Frame, parts: [List<u8>], meaning: Palette = :map) -> List<u8> {
  shadow_file.puzzle_part(frame, meaning, parts.map(part => sha256(part)))
}

// A file with good checksums, whatever its shadow's part holds.
pub fn forged(frame: Frame, part: List<u8>) -> List<u8> { header_for(frame, [part]) + part }

// The files of one puzzle. Their checksums are good, whatever the sums are.
pub fn files_for(frame: Frame, shadows: [Shadow], meaning: Palette = :map) -> List<List<u8>> {
  parts = shadows.map(shadow => shadow_part(shadow))
  header = header_for(frame, parts, meaning)
  parts.map(part => header + part)
}

// The files that hold a picture's true shadows.
pub fn files_of(picture: Picture, directions: [Direction]) -> List<List<u8>> {
  shadows = directions.map(direction => plain_casting.cast(picture, direction))
  files_for(picture.frame, shadows, picture.palette)
}

pub fn view_of(frame: Frame, pixels: [u8?]) -> View {
  known: List<Known> = pixels.map(pixel => if pixel is none { :nothing } else { :everything })
  var shown = View.blank(Grid { frame, lanes: 1 }, known)
  shown.fill_strips((_, _, edit bytes) => {
    for at, pixel in pixels { bytes[at] = pixel else 0 }
  })

  shown
}

// What `pixels_of` gives for a view of the whole picture.
pub fn all_pixels(picture: Picture) -> List<u8?> { picture.pixels.map(pixel => some(pixel)) }

pub fn whole_view(picture: Picture) -> View { view_of(picture.frame, all_pixels(picture)) }

// Row by row from the top left.
pub fn pixels_of(shown: View) -> List<u8?> {
  width = shown.frame().width
  List.filled_by(shown.frame().area(), at => shown.pixel(at % width, at / width))
}

// Whether peeling with these directions reveals a pixel that's wholly in the middle half, each way.
pub fn shows_the_middle(frame: Frame, directions: [Direction]) -> Bool {
  plan = Plan(frame, directions)
  shown = View.blank(plan.grid, plan.known)
  for y in frame.height.ceil_div(4)..3 * frame.height / 4 {
    for x in frame.width.ceil_div(4)..3 * frame.width / 4 {
      if shown.pixel(x, y) is not none { return true }
    }
  }

  false
}

// Every collection that's one short. A smaller one reveals no more.
fn one_short(chosen: [Direction], needed: Int) -> List<List<Direction>> {
  var collections = List<List<Direction>>()
  for subset in u64(0)..u64(1) << chosen.size {
    if subset.count_ones() != needed - 1 { continue }
    var gathered = List<Direction>()
    for at, direction in chosen {
      if (subset >> at) & 1 == 1 { gathered.push(direction) }
    }

    collections.push(gathered)
  }

  collections
}

pub fn hide_the_middle(frame: Frame, chosen: [Direction], needed: Int) -> Bool {
  not one_short(chosen, needed).any(gathered => shows_the_middle(frame, gathered))
}

// For each pixel, row by row, whether any collection that's too small reveals it.
pub fn shown_early(frame: Frame, chosen: [Direction], needed: Int) -> List<Bool> {
  var are_shown = List.filled(frame.area(), false)
  for gathered in one_short(chosen, needed) {
    plan = Plan(frame, gathered)
    for at, pixel in pixels_of(View.blank(plan.grid, plan.known)) {
      if pixel is not none { are_shown[at] = true }
    }
  }

  are_shown
}

pub data ShadowFile { label: Label, shadow: Shadow }

// Decodes a file that's all in memory.
pub fn decode(file: [u8]) -> ShadowFile {
  head = shadow_file.decode_head(file.first_items(shadow_file.head_size(file)), file.size)
  var part = Hash.new()
  part.add(file[head.part_start()..])
  label = head.accept(part)
  sums = file[head.sums_start()..].load_le32s(sum => sum)
  ShadowFile { label, shadow: Shadow { direction: label.direction, sums } }
}
