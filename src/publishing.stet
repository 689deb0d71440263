// Writes a puzzle's files to its folder.
//
// Every file begins with the hashes of all the others. So they're written as drafts, with a gap for
// that, and only get their names once they're whole and on the disk.
import cli
import cores
import io
import sha256 { sha256_of }
import sockets
import tasks
import ./command_line { Failure }
import ./geometry { Direction }
import ./hashing { Digest }
import ./mojette { Picture }
import ./shadow_file { Label, PartEncoder, Puzzle, part_of }
import ./stopping { stop_if_canceled }

// Makes the folder if it's missing, and refuses it unless it's empty.
pub fn prepare_folder(folder: cli.File) {
  io.make_folders(folder.path())
  names = io.list_names(folder.path())
  if names.any(name => not name.starts_with(".")) { fail Failure { message: occupied(folder) } }
  if names.first() is some(name) {
    fail Failure { message: "{occupied(folder)}. It holds {name}, which is hidden" }
  }
}

fn occupied(folder: cli.File) -> Text {
  "{folder} isn't empty, and each puzzle needs its own folder"
}

// Another setter may have filled the folder since it was prepared, and it's then refused after all.
pub fn publish_until_signal(folder: cli.File, picture: Picture, directions: [Direction]) {
  stopping.until_signal(
    () => publish(folder.path(), picture, directions)
  ) catch io.Error { reason: :exists, .. } {
    fail Failure { message: occupied(folder) }
  }
}

// Fails with `exists` if one of the names is taken. If it fails or is canceled, it clears its
// drafts.
pub fn publish(folder: Path, picture: Picture, directions: [Direction]) {
  require 1 <= directions.size <= 65_535

  // Each direction gets a good file, with the picture's sums and colors, and all have one header.
  claim if succeeds {
    any shadow_file.puzzle_part(_, _, _) returned header {
      every index, direction in directions {
        is_good(header, picture, directions.size, direction)
          and any io.rename_new(from, to, _) returned _ {
            to == shadow_path(folder, index) and has_shadow(from, header, picture, direction)
          }
      }
    }
  }

  // It only writes to and moves the files that it has created.
  claim before io.open_to_write(path, _, _) { io.create_new(path) returned _ }
  claim before io.File.write_at(file, _, _) { is_created(file.name) }
  claim before io.rename_new(from, _, _) { io.create_new(from) returned _ }

  // It only removes drafts that it has created, and then their hidden folder, whose name was free.
  // It moves nothing into that.
  claim before io.remove(path, _) {
    io.create_new(path) returned _
      and any Random.below(_) returned number {
        any index in 0..directions.size {
          path == shadow_path(drafts_folder(folder, number), index)
        }
      }
  }

  claim before io.remove_folder_if_empty(path, _) {
    io.exists(path) returned false
      and any Random.below(_) returned number { path == drafts_folder(folder, number) }
  }

  claim before io.rename_new(_, to, _) {
    any index in 0..directions.size { to == shadow_path(folder, index) }
  }

  drafts = drafts_folder(folder, Random.below(1 << 62))
  if io.exists(drafts) { fail io.error(drafts, :exists) }

  // The drafts from `named` up to `created` are this run's to remove.
  var named: Size = 0, created: Size = 0
  {
    io.make_folders(drafts, durable: false)
    while created < directions.size {
      invariant created <= directions.size and has_created(drafts, 0, created)

      stop_if_canceled()
      _ = io.create_new(shadow_path(drafts, created), replacing: none)
      created += 1
    }

    write_drafts(drafts, picture, directions)

    // The names are taken in order, so of two setters, the one who's second takes none. A cancel
    // doesn't stop a rename, so it can't leave half a puzzle.
    while named < created {
      invariant every done in 0..named {
        io.rename_new(shadow_path(drafts, done), shadow_path(folder, done)) returned _
      }

      io.rename_new(shadow_path(drafts, named), shadow_path(folder, named), durable: false)
      named += 1
    }

    _ = io.remove_folder_if_empty(drafts, durable: false)
  } catch e {
    // A second Ctrl-C would otherwise end the program with the job half done.
    sockets.ignore_signals([:int], () => {
      tasks.uncanceled(forever, () => clear_drafts(drafts, named, created))
    })

    fail e
  }

  io.sync(folder)
}

// This follows another failure, which is the one to report.
fn clear_drafts(drafts: Path, start: Size, end: Size) {
  // Freeing a gigabyte can take half a second.
  _ = cores.map(List.filled_by(end - start, at => start + at), index => {
    io.remove(shadow_path(drafts, index), durable: false) catch _ {}
  })

  _ = io.remove_folder_if_empty(drafts, durable: false) catch _ { false }
}

spec fn is_good(
  header: List<u8>,
  picture: Picture,
  shadow_count: Int,
  direction: Direction,
) -> Bool {
  if not (1 <= shadow_count <= 65_535) or header.size > 1 << 22 { return false }
  label = Label { puzzle: Puzzle { header, frame: picture.frame, shadow_count }, direction }
  file = header + part_of(picture, direction)
  shadow_file.is_intact(file, label)
    and shadow_file.has_sums_of(file, label, picture)
    and shadow_file.has_palette(header, picture.palette)
}

spec fn has_shadow(path: Path, header: [u8], picture: Picture, direction: Direction) -> Bool {
  has_header(path.display(), header)
    and has_part(path.display(), header.size, part_of(picture, direction))
}

spec fn has_header(name: Str, header: [u8]) -> Bool {
  any io.File.write_at(file, at, bytes) returned _ {
    file.name == name and at == 0 and bytes == header
  }
}

spec fn has_part(name: Str, start: Int, part: [u8]) -> Bool {
  has_stretch(name, start, part, 0, part.size)
}

// The part's bytes from `from` up to `to` have been written to their places after `start`.
spec fn has_stretch(name: Str, start: Int, part: [u8], from: Int, to: Int) -> Bool {
  every offset in max(from, 0)..min(to, part.size) {
    any io.File.write_at(file, at, bytes) returned _ {
      file.name == name
        and at <= start + offset < at + bytes.size
        and bytes[start + offset - at] == part[offset]
    }
  }
}

// `io.create_new` fails if a name is taken, so nothing was in this file before.
spec fn is_created(name: Str) -> Bool {
  any io.create_new(path, _) returned _ { path.display() == name }
}

spec fn is_draft(name: Str, drafts: Path, count: Size) -> Bool {
  any index in 0..count { name == shadow_path(drafts, index).display() }
}

spec fn has_created(drafts: Path, start: Size, end: Size) -> Bool {
  every index in start..end { io.create_new(shadow_path(drafts, index)) returned _ }
}

fn drafts_folder(folder: Path, number: Int) -> Path { "{folder}/.drafts-{number}" }
fn shadow_path(folder: Path, index: Size) -> Path { "{folder}/{name_of(index)}" }
fn name_of(index: Size) -> Text { "{(index + 1).zero_pad(2)}.shadow" }

fn write_drafts(drafts: Path, picture: Picture, directions: [Direction]) {
  require 1 <= directions.size <= 65_535
  claim before io.open_to_write(path, _, _) {
    any index in 0..directions.size { path == shadow_path(drafts, index) }
  }

  claim before io.File.write_at(file, _, _) { is_draft(file.name, drafts, directions.size) }
  claim if succeeds {
    any shadow_file.puzzle_part(_, _, _) returned header {
      every index, direction in directions {
        is_good(header, picture, directions.size, direction)
          and has_shadow(shadow_path(drafts, index), header, picture, direction)
      }
    }
  }

  groups = hashing.groups(directions.size, cores.count())
  by_group = cores.map(groups, group => write_parts(drafts, picture, directions, group))
  prove every group in groups {
    has_parts(drafts, picture, directions, group.start, group.end)
  }

  prove has_parts(drafts, picture, directions, 0, directions.size)
  prove every number, group in groups { are_digests(by_group[number], picture, directions, group) }

  var digests = List.filled(directions.size, [u8(0); 32])
  for number, group in groups {
    invariant digests.size == directions.size
    invariant every earlier in groups[..number] {
      every index in earlier.start..earlier.end {
        digests[index] == sha256_of(part_of(picture, directions[index]))
      }
    }

    digests[group.start..group.end].copy_from(by_group[number])
  }

  header = shadow_file.puzzle_part(picture.frame, picture.palette, digests)
  prove every index, direction in directions {
    is_good(header, picture, directions.size, direction)
  } by {
    prove digests[index] == sha256_of(part_of(picture, direction))
    shadow_file.made_files_are_good(
      Puzzle { header, frame: picture.frame, shadow_count: directions.size },
      picture,
      direction,
    )
  }

  _ = cores.map(groups, group => write_headers(drafts, header, group))
  prove every group in groups { have_header(drafts, header, group.start, group.end) }
  prove have_header(drafts, header, 0, directions.size)
  prove header.size == shadow_file.header_size(picture.palette, directions.size)
  prove every index, direction in directions {
    has_shadow(shadow_path(drafts, index), header, picture, direction)
  }
}

spec fn has_parts(
  drafts: Path,
  picture: Picture,
  directions: [Direction],
  start: Size,
  end: Size,
) -> Bool {
  every index in start..min(end, directions.size) {
    has_part(
      shadow_path(drafts, index).display(),
      shadow_file.header_size(picture.palette, directions.size),
      part_of(picture, directions[index]),
    )
  }
}

spec fn have_header(drafts: Path, header: [u8], start: Size, end: Size) -> Bool {
  every index in start..end { has_header(shadow_path(drafts, index).display(), header) }
}

spec fn are_digests(
  digests: [Digest],
  picture: Picture,
  directions: [Direction],
  group: hashing.Group,
) -> Bool {
  group.end <= directions.size
    and digests.size == group.end - group.start
    and every index in group.start..group.end {
      digests[index - group.start] == sha256_of(part_of(picture, directions[index]))
    }
}

fn write_headers(drafts: Path, header: [u8], group: hashing.Group) {
  claim before io.File.write_at(file, _, _) { is_draft(file.name, drafts, group.end) }
  claim if succeeds { have_header(drafts, header, group.start, group.end) }

  for index in group.start..group.end {
    file = io.open_to_write(shadow_path(drafts, index), create: false)
    file.write_at(0, header)
    file.sync()
  }
}

const pieces_between_syncs = 16

// Fills the empty draft for each of the group's directions, with all but its puzzle's part.
fn write_parts(
  drafts: Path,
  picture: Picture,
  directions: [Direction],
  group: hashing.Group,
) -> List<Digest> {
  claim before io.File.write_at(file, _, _) { is_draft(file.name, drafts, group.end) }
  claim if succeeds {
    has_parts(drafts, picture, directions, group.start, group.end)
  }

  claim if succeeds { are_digests(result, picture, directions, group) }

  stop_if_canceled()
  var files = List<io.File>()
  for index in group.start..group.end {
    // This is why the pieces can only go to drafts.
    invariant every file in files { is_draft(file.name, drafts, group.end) }

    files.push(io.open_to_write(shadow_path(drafts, index), create: false))
  }

  var encoder = PartEncoder(picture, directions[group.start..group.end], directions.size)
  spec fresh = encoder
  write_some(edit encoder, files)
  while not encoder.is_done() {
    invariant encoder.is_same_job(fresh) and has_pieces(encoder, files, 0, encoder.end)

    // The disk takes about as long as the hashing, so it works on what's there in the meantime.
    _ = tasks.all(
      () => {
        _ = tasks.sleep(0s)  // This lets the syncs start.
        write_some(edit encoder, files)
      },
      () => tasks.map(files, file => file.sync()),
    )
  }

  prove every index in group.start..group.end {
    files[index - group.start].name == shadow_path(drafts, index).display()
      and encoder.directions[index - group.start] == directions[index]
  }

  encoder.digests()
}

spec fn has_pieces(encoder: PartEncoder, files: [io.File], from: Int, to: Int) -> Bool {
  every index in 0..min(files.size, encoder.directions.size) {
    has_stretch(
      files[index].name,
      encoder.part_start,
      part_of(encoder.picture, encoder.directions[index]),
      from,
      to,
    )
  }
}

fn write_some(edit encoder: PartEncoder, files: [io.File]) {
  require files.size == encoder.directions.size
  claim encoder.is_same_job(old encoder)
  claim if succeeds { has_pieces(encoder, files, old encoder.end, encoder.end) }

  for _ in 0..pieces_between_syncs {
    invariant encoder.is_same_job(old encoder)
      and has_pieces(encoder, files, old encoder.end, encoder.end)

    encoder.advance()
    write_pieces(encoder, files)
  }
}

fn write_pieces(encoder: PartEncoder, files: [io.File]) {
  require files.size == encoder.directions.size
  claim if succeeds { has_pieces(encoder, files, encoder.start, encoder.end) }

  for index, file in files {
    invariant has_pieces(encoder, files[..index], encoder.start, encoder.end)

    piece = encoder.piece(index)
    if not piece.is_empty() { file.write_at(encoder.part_start + encoder.start, piece) }
  }
}
