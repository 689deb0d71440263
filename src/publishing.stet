// Writes a puzzle's files to its folder.
//
// Every file begins with the hashes of all the others. So they're written as drafts, with a gap for
// that, and only get their names once they're whole and on the disk.
import cores
import io
import tasks
import ./geometry { Direction }
import ./hashing { Digest }
import ./mojette { Picture }
import ./shadow_file { PartEncoder }

// Fails with `exists` if one of the names is taken.
pub fn publish(folder: Path, picture: Picture, directions: [Direction]) {
  // It only writes to and moves the files that it has created.
  claim before io.open_to_write(path, _, _) { io.create_new(path) returned _ }
  claim before io.File.write_at(file, _, _) { is_created(file.name) }
  claim before io.rename_new(from, _, _) { io.create_new(from) returned _ }

  // It only removes its hidden folder, whose name was free, and it moves nothing into that.
  claim before io.remove_tree(path, _) {
    io.exists(path) returned false
      and any Random.below(_) returned number { path == drafts_folder(folder, number) }
  }

  claim before io.rename_new(_, to, _) {
    any index in 0..directions.size { to == shadow_path(folder, index) }
  }

  drafts = drafts_folder(folder, Random.below(1 << 62))
  if io.exists(drafts) { fail io.error(drafts, :exists) }
  io.make_folders(drafts, durable: false)
  {
    write_drafts(drafts, picture, directions)

    // The names are taken in order, so of two setters, the one who's second takes none.
    for index in 0..directions.size {
      io.rename_new(shadow_path(drafts, index), shadow_path(folder, index), durable: false)
    }
  } catch e {
    io.remove_tree(drafts) catch _ {}  // The first failure is the one to report.
    fail e
  }

  _ = io.remove_folder_if_empty(drafts, durable: false)
  io.sync(folder)
}

// `io.create_new` fails if a name is taken, so nothing was in this file before.
spec fn is_created(name: Str) -> Bool {
  any io.create_new(path, _) returned _ { path.display() == name }
}

spec fn has_created(drafts: Path, start: Size, end: Size) -> Bool {
  every index in start..end { io.create_new(shadow_path(drafts, index)) returned _ }
}

fn drafts_folder(folder: Path, number: Int) -> Path { "{folder}/.drafts-{number}" }
fn shadow_path(folder: Path, index: Size) -> Path { "{folder}/{name_of(index)}" }
fn name_of(index: Size) -> Text { "{(index + 1).zero_pad(2)}.shadow" }

fn write_drafts(drafts: Path, picture: Picture, directions: [Direction]) {
  claim if succeeds { has_created(drafts, 0, directions.size) }

  groups = hashing.groups(directions.size, cores.count())
  digests = cores.map(groups, group => write_parts(drafts, picture, directions, group))
  prove every group in groups { has_created(drafts, group.start, group.end) }
  prove has_created(drafts, 0, directions.size)
  header = shadow_file.puzzle_part(picture.frame, digests.flatten())
  _ = cores.map(groups, group => {
    for index in group.start..group.end {
      file = io.open_to_write(shadow_path(drafts, index), create: false)
      file.write_at(0, header)
      file.sync()
    }
  })
}

const pieces_between_syncs = 16

// Makes a draft for each of the group's directions, with all but its puzzle's part.
fn write_parts(
  drafts: Path,
  picture: Picture,
  directions: [Direction],
  group: hashing.Group,
) -> List<Digest> {
  claim if succeeds { has_created(drafts, group.start, group.end) }

  var files = List<io.File>()
  for index in group.start..group.end {
    invariant has_created(drafts, group.start, index)
    invariant every file in files { is_created(file.name) }

    files.push(io.create_new(shadow_path(drafts, index), replacing: none))
  }

  var encoder = PartEncoder(picture, directions[group.start..group.end], directions.size)
  write_some(edit encoder, files)
  while not encoder.is_done() {
    // The disk takes about as long as the hashing, so it works on what's there in the meantime.
    _ = tasks.all(
      () => {
        _ = tasks.sleep(0s)  // This lets the syncs start.
        write_some(edit encoder, files)
      },
      () => tasks.map(files, file => file.sync()),
    )
  }

  encoder.digests()
}

fn write_some(edit encoder: PartEncoder, files: [io.File]) {
  for _ in 0..pieces_between_syncs {
    encoder.advance()
    for index, file in files {
      piece = encoder.piece(index)
      if not piece.is_empty() { file.write_at(encoder.part_start + encoder.start, piece) }
    }
  }
}
