// Tries every frame, and asks just what `make` would.
fn plain_smallest(least: Frame, most: Frame, count: Count, needed: Count) -> Frame? {
  var safe = List<Frame>()
  for width in least.width..=most.width {
    for height in least.height..=most.height {
      frame = Frame { width, height }
      chosen = directions.choose(frame, count, needed) catch _ { continue }
      if directions.surely_hide_the_middle(chosen, frame, needed) { safe.push(frame) }
    }
  }

  safe.min_by(frame => (frame.area(), frame.width))
}

test "the search finds what trying every frame does" (width: u8, height: u8, spare: u8, pick: u8) {
  least = Frame { width: 1 + Int(width) % 100, height: 1 + Int(height) % 60 }
  most = Frame { width: least.width + 24, height: least.height + 80 }
  needed = 1 + Int(pick) % 9
  count = needed + spare % 12
  expect smallest(least, most, count, needed) == plain_smallest(least, most, count, needed)
}

test "a frame is enlarged across, down or both ways" {
  expect enlarge(Frame { width: 640, height: 400 }, 12, 12) == Frame { width: 648, height: 400 }
  expect enlarge(Frame { width: 14, height: 20 }, 12, 2) == Frame { width: 14, height: 24 }
  expect enlarge(Frame { width: 78, height: 100 }, 64, 4) == Frame { width: 92, height: 264 }
}

test "no frame is named if none within the limits is safe" {
  expect enlarge(Frame { width: 65_535, height: 400 }, 12, 12) is none
  expect enlarge(Frame { width: 2_000, height: 2_000 }, 40_000, 2) is none
}
