// Writes a puzzle's files to its folder.
//
// Every file begins with the hashes of all the others. So they're written as drafts, with a gap for
// that, and only get their names once they're whole and on the disk.
import cores
import io
import tasks
import ./geometry { Direction }
import ./hashing { Digest }
import ./mojette { Picture }
import ./shadow_file { PartEncoder }

// Fails with `exists` if one of the names is taken.
pub fn publish(folder: Path, picture: Picture, directions: [Direction]) {
  claim never uses files except [
    io.make_folders,
    write_drafts,
    io.rename_new,
    io.remove,
    io.remove_tree,
    io.sync,
  ]

  drafts: Path = "{folder}/.drafts-{Random.below(1 << 62)}"
  io.make_folders(drafts, durable: false)
  {
    write_drafts(drafts, picture, directions)

    // The names are taken in order, so of two setters, the one who's second takes none.
    for index in 0..directions.size {
      io.rename_new("{drafts}/{name_of(index)}", "{folder}/{name_of(index)}", durable: false)
    }
  } catch e {
    io.remove_tree(drafts) catch _ {}  // The first failure is the one to report.
    fail e
  }

  io.remove(drafts, durable: false)
  io.sync(folder)
}

fn name_of(index: Size) -> Text { "{(index + 1).zero_pad(2)}.shadow" }

fn write_drafts(drafts: Path, picture: Picture, directions: [Direction]) {
  groups = hashing.groups(directions.size, cores.count())
  digests = cores.map(groups, group => write_parts(drafts, picture, directions, group)).flatten()
  header = shadow_file.puzzle_part(picture.frame, digests)
  _ = cores.map(groups, group => {
    for index in group.start..group.end {
      file = io.open_to_write("{drafts}/{name_of(index)}", create: false)
      file.write_at(0, header)
      file.sync()
    }
  })
}

const pieces_between_syncs = 16

// Makes a draft for each of the group's directions, with all but its puzzle's part.
fn write_parts(
  drafts: Path,
  picture: Picture,
  directions: [Direction],
  group: hashing.Group,
) -> List<Digest> {
  var files = List<io.File>()
  for index in group.start..group.end {
    files.push(io.create_new("{drafts}/{name_of(index)}", replacing: none))
  }

  var encoder = PartEncoder(picture, directions[group.start..group.end], directions.size)
  write_some(edit encoder, files)
  while not encoder.is_done() {
    // The disk takes about as long as the hashing, so it works on what's there in the meantime.
    _ = tasks.all(
      () => {
        _ = tasks.sleep(0s)  // This lets the syncs start.
        write_some(edit encoder, files)
      },
      () => tasks.map(files, file => file.sync()),
    )
  }

  encoder.digests()
}

fn write_some(edit encoder: PartEncoder, files: [io.File]) {
  for _ in 0..pieces_between_syncs {
    encoder.next((index, at, piece) => files[index].write_at(at, piece))
  }
}
