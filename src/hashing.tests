test "taking turns changes no hash" (rounds: List<(u8, u8, u8)>) {
  var hashes = List.filled(3, Hash.new()), wholes = List<List<u8>>.filled(3, [])
  for round, (a, b, c) in rounds {
    pieces = [a, b, c].map(size => List.filled_by(3 * Int(size), at => u8.wrap(at * round + size)))
    add_each(edit hashes, pieces.map(piece => piece[..]), () => {})
    for i, piece in pieces { wholes[i].extend(piece) }
  }

  expect hashes.map(hash => hash.digest()) == wholes.map(whole => sha256.sha256(whole))
}

test "every file is in one group, in order, and no group is empty or too large" {
  file_count = each(0..70)
  var next = 0
  for group in groups(file_count, each(1, 2, 4, 7)) {
    expect group.start == next and 1 <= group.end - group.start <= largest_group
    next = group.end
  }

  expect next == file_count
}
