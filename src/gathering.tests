import system { FakeDisk }
import ./models/plain_casting
import ./samples { directions_of, files_of, noise }

with Fs, Disk, FileInfo, FileControl = FakeDisk.new()

// Both of these are needed.
fn puzzle_files() -> List<List<u8>> { files_of(noise(3, 4, 1), directions_of([(1, 1), (-2, 1)])) }

fn saved(files: [List<u8>]) -> List<Given> {
  var given = List<Given>()
  for index, file in files {
    io.save("./{index}", file, durable: false)
    given.push(Given { name: "{index}", path: "./{index}" })
  }

  given
}

fn peel(files: [Given]) { Proposal(files).verify() }

// Both commands refuse the file, whether it's alone, first or last.
fn expect_refused(bad: List<u8>) {
  for files in [[bad].list(), [bad, puzzle_files()[0]].list(), [puzzle_files()[0], bad].list()] {
    expect gather(saved(files)) fails Refusal { .. }
    expect peel(saved(files)) fails Refusal { .. }
  }
}

test "a file with any one byte changed is refused" {
  for at in 0..puzzle_files()[1].size {
    var file = copy puzzle_files()[1]
    file[at] ^= u8(1) << (at % 8)
    expect_refused(file)
  }
}

test "a file that's cut short anywhere, or has grown, is refused" {
  file = puzzle_files()[1]
  for size in 0..file.size { expect_refused(file[..size]) }
  expect_refused(file + [0])
}

test "a file with any one byte of its colors changed is refused" {
  original = files_of(samples.colored_noise(3, 4, 1), directions_of([(1, 1), (-2, 1)]))[0]
  expect gather(saved([original])).puzzle.palette() == :own(samples.random_colors(1))
  for at in 78..78 + 768 {
    var file = copy original
    file[at] ^= u8(1) << (at % 8)
    expect gather(saved([file])) fails Refusal { .. }
    expect peel(saved([file])) fails Refusal { .. }
  }
}

test "a view that was peeled from a wrong sum is refused, though the file is mended meanwhile" {
  var files = puzzle_files()
  files[0][118] ^= 1  // The first line has just one pixel.
  proposal = Proposal(saved(files))
  _ = saved(puzzle_files())
  expect proposal.verify() fails Refusal {
    message: "these files are damaged: no picture casts all of their shadows",
  }
}

test "a file that shrinks after its head was read is refused, even if its header lists what's left" {
  frame = geometry.Frame { width: 2, height: 1 }
  part: List<u8> = [0, 0, 0, 0, 1, 0, 0, 0, 0, 0, 0, 0]
  header = samples.header_for(frame, [part])
  proposal = Proposal(saved([header + part + [0, 0, 0, 0]]))
  _ = saved([header + part])
  expect proposal.verify() fails Refusal { .. }
}

test "one wrong bit in a direction doesn't make a view far larger than its picture" {
  // A step as tall as the picture leaves one pixel on each line, so any p fits the file's size.
  var files = files_of(noise(11, 600, 1), [Direction { p: 11, q: 600 }])
  files[0][79] ^= 0x80  // Now p is 32,779.
  proposal = Proposal(saved(files))
  expect proposal.view.pixels.size < 2 * 11 * 600
  expect proposal.verify() fails Refusal { .. }
}

test "two different shadows in one direction are refused, whichever comes first" {
  (one, other) = each((1, 2), (2, 1))
  direction = Direction { p: 3, q: 1 }
  shadows = [one, other].list().map(seed => plain_casting.cast(noise(3, 4, seed), direction))
  files = samples.files_for(geometry.Frame { width: 3, height: 4 }, shadows)
  expect peel(saved(files)) fails Refusal {
    message: "these files are damaged: no picture casts all of their shadows",
  }
}
