test "a slope can be written in only one way" {
  expect Direction.of(-3, 2) == Direction { p: -3, q: 2 }
  expect Direction.of(0, 1) == Direction { p: 0, q: 1 }
  for (p, q) in [(6, 4), (3, -2), (0, 2), (1, 0), (0, 0), (65_536, 1), (1, 65_536)] {
    expect Direction.of(p, q) is none
  }
}

test "pixels share a line exactly when the textbook's q * x - p * y is the same" {
  frame = Frame { width: each(1, 2, 5), height: each(1, 3, 6) }
  direction = Direction.of(each(-6..=6), each(1, 2, 3, 7)) else return
  var ours_by_textbook = Map<Int, Int>(), textbook_by_ours = Map<Int, Int>()
  for y in 0..frame.height {
    for x in 0..frame.width {
      ours = first_line(frame, direction, y) + x
      textbook = direction.q * x - direction.p * y
      expect ours < line_count(frame, direction)
      expect ours_by_textbook.get_or_insert(textbook, ours) == ours
      expect textbook_by_ours.get_or_insert(ours, textbook) == textbook
    }
  }
}

test "Katz's criterion is met by reaching either side exactly" {
  directions = [Direction { p: -3, q: 1 }, Direction { p: 2, q: 3 }]
  expect reach(directions) == Reach { across: 5, down: 4 }
  expect meets_katz(Frame { width: 5, height: 99 }, directions)
  expect meets_katz(Frame { width: 99, height: 4 }, directions)
  expect not meets_katz(Frame { width: 6, height: 5 }, directions)
  expect not meets_katz(Frame { width: 1, height: 1 }, [])
}
