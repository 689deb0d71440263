import random
import ./palette { gray }
import ./samples { largest_change, random_photo }

// What each pixel is drawn as.
fn drawn(pixels: [Color], adds_white: Bool) -> List<Color> {
  reduction = reduce(pixels, adds_white)
  pixels.map(color => reduction.colors[reduction.value_of(color)])
}

test "up to 256 colors are kept exactly, however close they are, and a border counts as one" {
  close =
    List.filled_by(256, at => Color { red: u8(at % 7), green: u8(at / 7 % 7), blue: u8(at / 49) })
  pixels = each(close, samples.random_colors(1))
  expect drawn(pixels, adds_white: false) == pixels
  expect drawn(pixels[1..], adds_white: true) == pixels[1..]
  expect drawn(pixels[1..] + [white], adds_white: true) == pixels[1..] + [white]
  expect drawn(pixels, adds_white: true) != pixels
}

test "no color moves too far, even beside a far commoner one, and white stays pure" (
  seed: Int,
  common: List<Color>,
) {
  var pixels = random_photo(40, 40, seed).pixels + [white, gray(254), gray(0), gray(63), gray(192)]
  for color in common.first_items(5) { pixels.grow_by(2_000, color) }
  shown = drawn(pixels, adds_white: false)
  expect largest_change(pixels, shown) <= 32
  expect shown[1_600] == white
}

test "a group's color is pulled from its mean to stay near its rarest" {
  tallies: List<Tally> = [
    Tally { color: gray(0), count: 4_000_000_000 },
    Tally { color: gray(63), count: 1 },
  ]
  expect Group(tallies).color() == gray(31)
}

test "the colors suit the picture: a green photo stays close, and its one red pixel stays red" {
  red = Color { red: 250, green: 3, blue: 9 }
  pixels = random_photo(100, 100, 1).pixels.map(color => Color {
    red: 20 + color.red / 8,
    green: 100 + color.green / 4,
    blue: color.blue / 8,
  }) + [red]

  shown = drawn(pixels, adds_white: true)
  expect largest_change(pixels, shown) <= 6 and shown.last() == red
  expect Set.of(shown).size == 255
}

test "the colors don't depend on the pixels' order, and reducing them again changes nothing" {
  pixels = random_photo(30, 30, 1).pixels
  var shuffled = copy pixels, rng = random.new(1)
  rng.shuffle(edit shuffled)
  colors = reduce(pixels, adds_white: true).colors
  expect reduce(shuffled, adds_white: true).colors == colors
  expect reduce(drawn(pixels, adds_white: true), adds_white: true).colors == colors
}
