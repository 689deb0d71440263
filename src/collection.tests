import ./models/plain_casting
import ./restoring
import ./samples { ShadowFile, directions_of, files_of, noise }

// Any two of these three are enough.
fn puzzle_files(seed: Int) -> List<ShadowFile> {
  files_of(noise(4, 9, seed), directions_of([(2, 1), (-2, 1), (3, 1)])).map(f => samples.decode(f))
}

test "copies of a shadow count once, in any order" (first: u8, rest: List<u8>) {
  files = puzzle_files(1)
  var collection = Collection.new(files[Int(first) % 3].label), held = Set.of([first % 3])
  for pick in rest {
    collection.add(files[Int(pick) % 3].label)
    held.add(pick % 3)
  }

  expect collection.directions.size == held.size
  expect collection.is_enough() == (held.size >= 2)
  shadows = collection.directions.map(direction => plain_casting.cast(noise(4, 9, 1), direction))
  expect (samples.pixels_of(restoring.restore(collection.puzzle.frame, shadows))
      == samples.all_pixels(noise(4, 9, 1)))
    == (held.size >= 2)
}

test "a shadow of another picture is refused, though its size and directions are the same" {
  var collection = Collection.new(puzzle_files(1)[0].label)
  expect collection.add(puzzle_files(2)[each(0, 1)].label) fails OtherPuzzle {}
  expect collection.directions.size == 1
}

test "an edited shadow with mended checksums belongs to another puzzle" {
  files = puzzle_files(1)
  var shadows = files.map(file => file.shadow)
  shadows[1].sums[0] += 1
  edited = samples.files_for(files[0].label.puzzle.frame, shadows)[1]

  var collection = Collection.new(files[0].label)
  expect collection.add(samples.decode(edited).label) fails OtherPuzzle {}
}
