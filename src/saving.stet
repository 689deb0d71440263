// Saves a peeled picture as a PNG, without ever overwriting a shadow. This is to `peel` what
// publishing.stet is to `make`.
//
// The file is written as a draft, and only gets its name once the picture has been verified.
import cli
import cores
import file_changes { Writer }
import io
import tasks
import ./command_line { Failure }
import ./gathering { Proposal, Refusal }
import ./palette { Color, Paints }
import ./png
import ./shadow_file
import ./stopping { Stopped }
import ./view { View }

pub fn verify_and_save(proposal: Proposal, out: cli.File) {
  claim if succeeds { Proposal.verify returned _ and proposal.is_verified() }

  save_png(proposal, out) catch e {
    // A refusal comes before any trouble with the PNG.
    if e is not Refusal(_) | Stopped(_) { proposal.verify() }
    fail e
  }
}

// Writes a draft, and verifies the proposal while the disk stores that. It's kept only if that
// succeeds.
fn save_png(proposal: Proposal, out: cli.File) {
  // It's an easy slip to write `--out *.shadow`, which would destroy a shadow that was hard to win.
  claim before file_changes.save_by_writer(path, _, _) {
    path == out.path() and last holds_shadow(path) returned false
  }

  claim before io.save_with(path, _, _) {
    path == out.path() and last holds_shadow(path) returned false
  }

  claim before holds_shadow(path) { path == out.path() }

  // It's the proposal's view that's saved, and a device gets it only once it's verified.
  claim before write_png(view, _, _) { view == proposal.view }
  claim before png.write(view, _, _) { view == proposal.view and proposal.is_verified() }
  claim if succeeds { Proposal.verify returned _ and proposal.is_verified() }
  claim never uses files except [
    files.read,
    file_changes.save_by_writer,
    io.save_with,
    Writer.add,
    Writer.flush,
    Writer.sync,
  ]

  is_a_shadow = Failure { message: "{out} is a shadow, so it won't be overwritten" }
  if holds_shadow(out.path()) { fail is_a_shadow }
  paints = proposal.collection().puzzle.palette().paints()

  // A Writer can't take a device, such as /dev/null.
  if io.stat(out.path()) is some(stat) and stat.kind is not :file {
    proposal.verify()
    io.save_with(out.path(), add => png.write(proposal.view, paints, add))
    return
  }

  stopping.until_signal(() => file_changes.save_by_writer(out.path(), (edit writer) => {
    claim if succeeds { Proposal.verify returned _ and proposal.is_verified() }

    // The draft replaces the file only if that still wasn't a shadow once all the slow work was
    // done.
    claim if succeeds {
      Writer.sync returned _
        and after Writer.sync(_) returned _ { holds_shadow(_) returned false }
        and after Proposal.verify(_) returned _ { holds_shadow(_) returned false }
    }

    writer = write_png(proposal.view, paints, writer.take())
    writer.flush()

    // A sync goes on after its wait has timed out, and the next one says how it ended.
    tasks.limit_waits(100us, () => writer.sync()) catch io.Error {
      reason: :busy | :canceled,
      ..,
    } {}

    proposal.verify()
    writer.sync()
    if holds_shadow(out.path()) { fail is_a_shadow }
  }))
}

type PngDraft { writer: Writer, checksum: png.Adler32 = png.Adler32.new() }

// Makes the bands on all cores, and writes them in order.
fn write_png(view: View, paints: Paints<Color>, take writer: Writer) -> Writer {
  var draft = PngDraft { writer }
  draft.writer.add(png.opening(view.frame()))
  draft = cores.fold(
    png.band_tops(view.frame()),
    :in_order,
    draft,
    top => {
      stopping.stop_if_canceled()
      png.band(view, paints, top)
    },
    (edit written, take band) => {
      written.writer.add(band.bytes)
      written.checksum.append(band.checksum)
    },
  )

  draft.writer.add(png.ending(draft.checksum))
  take draft.writer
}

fn holds_shadow(path: Path) -> Bool {
  claim never uses files except [files.read]
  claim every contents: List<u8> {
    if succeeds and io.holds(path.display(), contents) and is_plain_file(path) {
      result == shadow_file.starts_as_shadow(contents)
    }
  }

  stat = io.stat(path) else return false
  if stat.kind is not :file { return false }
  start = io.open(path).read_exact(0, shadow_file.magic_size) else return false
  shadow_file.has_magic(start)
}

// The system hasn't said that it's missing, or that it's a folder, a pipe or a device.
spec fn is_plain_file(path: Path) -> Bool {
  every io.stat(asked) returned found {
    asked != path or (found is some(stat) and stat.kind is :file)
  }
}
