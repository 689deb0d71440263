import random
import ./models/plain_placing
import ./samples

// Tries every frame, and asks just what `make` would.
fn plain_smallest(
  least: Frame,
  most: Frame,
  count: Count,
  needed: Count,
  words: [List<Text>],
) -> Frame? {
  var safe = List<Frame>()
  for width in least.width..=most.width {
    for height in least.height..=most.height {
      frame = Frame { width, height }
      chosen = directions.choose(frame, count, needed) catch _ { continue }
      if directions.surely_hide_the_middle(chosen, frame, needed) and banner.fits(words, frame) {
        safe.push(frame)
      }
    }
  }

  safe.min_by(frame => (frame.area(), frame.width))
}

test "the search finds what trying every frame does" (
  width: u8,
  height: u8,
  spare: u8,
  choice: u8,
  length: u8,
) {
  least = Frame { width: 1 + Int(width) % 100, height: 1 + Int(height) % 60 }
  most = Frame { width: least.width + 24, height: least.height + 80 }
  needed = 1 + Int(choice) % 9
  count = needed + spare % 12
  for words in [[], banner.words_of("dig it ".repeat(length % 4))] {
    expect smallest(least, most, count, needed, words)
      == plain_smallest(least, most, count, needed, words)
  }
}

test "a frame is enlarged across, down or both ways" {
  expect enlarge(Frame { width: 640, height: 400 }, 12, 12) == Frame { width: 648, height: 400 }
  expect enlarge(Frame { width: 14, height: 20 }, 12, 2) == Frame { width: 14, height: 24 }
  expect enlarge(Frame { width: 78, height: 100 }, 64, 4) == Frame { width: 92, height: 264 }
}

test "no frame is named if none within the limits is safe" {
  expect enlarge(Frame { width: 65_535, height: 400 }, 12, 12) is none
  expect enlarge(Frame { width: 2_000, height: 2_000 }, 40_000, 2) is none
}

test "the picked frame is the one that trying every frame near it finds" {
  (count, needed) = each((12, 12), (12, 8), (7, 7), (30, 18), (24, 12), (40, 20))
  picked = pick(count, needed, "") else panic("no frame")
  most = Frame { width: picked.width + 2 * needed, height: picked.height + 20 }
  expect plain_smallest(usual, most, count, needed, []) == picked
}

// The lowest safe frames have the least to spare. Steps that are tall and lean one way uncover
// most.
test "a picked or enlarged frame hides the middle when many are needed too" (
  choice: u8,
  spare: u8,
  seed: Int,
) {
  needed = 2 + Int(choice) % 30
  count = needed + spare % 40
  for found in [pick(count, needed, ""), enlarge(Frame { width: 1, height: 1 }, count, needed)] {
    frame = found else continue
    chosen = directions.choose(frame, count, needed)
    var shuffled = chosen, rng = random.new(seed)
    rng.shuffle(edit shuffled)
    for order in [chosen, chosen.reversed(), chosen.sorted_by(d => d.p < 0), shuffled] {
      expect not samples.shows_the_middle(frame, order[..needed - 1])
    }
  }
}

fn placed_at(width: Side, height: Side, left: Int, top: Int) -> Placement {
  Placement { frame: Frame { width, height }, left, top }
}

test "a picture is surrounded as trying every frame and place would" (
  width: samples.SmallSide,
  height: samples.SmallSide,
  area: [u8; 4],
  choice: u8,
  spare: u8,
  has_secret: Bool,
) {
  inner = Frame { width, height }
  secret = if has_secret {
    some(samples.secret_in(inner, area))
  } else {
    placing.middle_half(inner)
  }

  needed = 1 + Int(choice) % 5
  count = needed + spare % 6
  found = surround(inner, secret, count, needed) else panic("no frame")

  var tried = List<Placement>()
  for across in 1..=found.frame.area() {
    for down in 1..=found.frame.area() / across {
      frame = Frame { width: across, height: down }
      chosen = directions.choose(frame, count, needed) catch _ { continue }
      if not directions.surely_hide_the_middle(chosen, frame, needed) { continue }
      tried.push(plain_placing.place(inner, secret, frame) else continue)
    }
  }

  expect tried.min_by(placed => (placed.frame.area(), placed.frame.width)) == found
}

test "a secret near a corner gets a border on that side" {
  secret = Rectangle { left: 850, top: 100, width: 100, height: 80 }
  expect surround(Frame { width: 1_000, height: 700 }, secret, 12, 12)
    == placed_at(1_272, 800, 4, 100)
}

test "a height whose middle half is too low is passed over, though a lower one would do" {
  inner = Frame { width: 1, height: 10 }
  secret = Rectangle { left: 0, top: 0, width: 1, height: 10 }
  expect height_for(inner, secret, 1, 99) == 20 and height_for(inner, secret, 21, 99) == 22
}

test "a side may reach 65,535, and no further" {
  line = Frame { width: 65_535, height: 1 }
  expect surround(line, none, 1, 1) == placed_at(65_535, 1, 0, 0)
  expect surround(line, none, 2, 2) is none
  tall = Frame { width: 4, height: 49_152 }
  corner = Rectangle { left: 1, top: 0, width: 1, height: 1 }
  expect surround(Frame { ..tall, height: 49_151 }, corner, 2, 2) == placed_at(4, 65_535, 0, 16_384)
  expect surround(tall, corner, 2, 2) is none
  expect surround(Frame { width: 1, height: 1 }, none, 20_000, 3) is none
}

// `surround` relies on both of these to skip frames.
test "a frame that's safe stays so if it's made taller, or its steps are made 1 wide" {
  (needed, spare) = (each(1, 2, 3, 5, 8, 12), each(0, 1, 7, 18))
  for step in 1..=15 {
    var was_safe = false
    for height in 1..=250 {
      is_safe_now = is_safe(Frame { width: step * needed, height }, needed + spare, needed)
      expect is_safe_now or not was_safe
      expect not is_safe_now or is_safe(Frame { width: needed, height }, needed + spare, needed)
      was_safe = is_safe_now
    }
  }
}
