import ./samples

// For each pixel, row by row, whether it's in the corners.
fn marks_of(corners: Corners) -> List<Bool> {
  width = corners.frame.width
  List.filled_by(corners.frame.area(), at => {
    (top, bottom) = corners.hidden_rows(at % width)
    not (top <= at / width < bottom)
  })
}

test "each column further in loses the tallest step that's left" {
  chosen = [(2, 5), (-2, 5), (2, 3), (-2, 3), (2, 1)].map(((p, q)) => Direction { p, q })
  expect Corners(Frame { width: 8, height: 40 }, chosen, 4).depths == [8, 8, 3, 3, 4, 4, 9, 9]
}

test "the corners are just the pixels that some collection which is too small shows" {
  (needed, spare) = (each(1..=6), each(0, 1, 4))
  var sure_count = 0
  for step in 1..=6 {
    for height in 1..=60 {
      frame = Frame { width: step * needed, height }
      chosen = directions.choose(frame, needed + spare, needed) catch _ { continue }
      if not directions.surely_hide_the_middle(chosen, frame, needed) { continue }
      expect marks_of(Corners(frame, chosen, needed)) == samples.shown_early(frame, chosen, needed)
      sure_count += 1
    }
  }

  expect sure_count > 0
}

test "so they are at the usual size, with a dozen shadows" {
  (frame, needed) = (Frame { width: 648, height: 400 }, each(12, 3))
  chosen = directions.choose(frame, 12, needed)
  expect marks_of(Corners(frame, chosen, needed)) == samples.shown_early(frame, chosen, needed)
}
