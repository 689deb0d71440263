// Runs each command, and prints what it has to say.
import cli
import file_changes
import io
import sockets
import system
import terminal
import ./banner
import ./collection { Collection }
import ./command_line { Command, Failure, Files, Make, Peel }
import ./designing { Design }
import ./directions
import ./font
import ./gathering { Proposal, Refusal }
import ./geometry { Direction, Frame }
import ./mojette { Picture }
import ./mounting
import ./preview
import ./publishing
import ./saving
import ./shadow_file
import ./sizing
import ./sources { Given }
import ./stopping { Stopped }

// Only `save_png` can replace a file, and it looks first. Of the other calls, three could do harm:
// `open_to_write`, `write_at` and `remove`. `publish` claims that it keeps those to its drafts.
claim never uses files except [
  files.read,
  io.make_folders,
  io.create_new,
  io.rename_new,
  io.remove_folder_if_empty,
  io.sync,
  io.File.sync,
  io.open_to_write,
  io.File.write_at,
  io.remove,
  saving.save_png,
]

claim never uses files except [files.read, io.make_folders, publishing.publish, saving.save_png]

// A signal would otherwise end the program at once, so a draft is only made while those are caught.
claim before io.create_new(_, _) inside sockets.until_signal { true }
claim before file_changes.save_by_writer(_, _, _) inside sockets.until_signal { true }

pub fn main() -> u8 {
  {
    exit_code = run()

    // Prints are buffered and can't fail, so this is where lost output is noticed.
    io.with_stdout(_ => {})
    exit_code
  } catch e {
    match e {
      Failure(failure) => report(2, failure.message)
      font.MissingGlyph(missing) =>
        report(2, "the message can't have {missing.letter}, only A to Z, digits and . , ! ? ' - :")
      io.Error(error) => report(2, "{error}")
      Refusal(refusal) => report(3, refusal.message)
      Stopped(stopped) => {
        // Shells expect a program to end by the signal that it received.
        Signals.exit_with_signal(stopped.signal)
        stopped.signal.exit_code()
      }
    }
  }
}

fn report(exit_code: u8, message: Str) -> u8 {
  io.report(exit_code, "shadows: {system.unquoted_line(message)}")
}

fn run() -> u8 {
  // `cli.read` would print the help and quit, with no look at whether that was lost.
  command = cli.read<Command>("shadows", prints_help: false) catch e { return explain(e) }
  match command {
    :make(folder, options) => make(folder, options)
    :check(files) => check(given(files))
    :peel(files, options) => peel(given(files), options)
  }
}

// cli's help offers to repeat any option that's a list, but `secrets` is one only so that a second
// can be refused.
fn explain(stop: cli.Error) -> u8 {
  if stop.reason is not :help { return cli.report(stop) }
  for line in stop.help { Console.print("{line}".trim_suffix(" (can be repeated)")) }
  0
}

fn make(folder: cli.File, options: Make) -> u8 {
  claim if succeeds {
    publishing.publish returned _ and has_told_of_any_reduction()
  }

  claim before publishing.publish(to, picture, chosen) {
    to == folder.path()
      and designing.is_as_asked(picture, chosen, options)
      and is_sure_or_has_warned(picture.frame, chosen, options)
  }

  claim before publishing.publish(_, picture, chosen) {
    designing.mirrors_leave_out_the_secret(picture.frame, chosen, options)
  }

  design = designing.design(options)
  publishing.prepare_folder(folder)

  // The warning comes first, since shadows may be left even if what follows fails.
  warn_unless_sure(design, options)
  publishing.publish_until_signal(folder, design.picture, design.chosen)
  announce(design, options)
  0
}

fn warn_unless_sure(design: Design, options: Make) {
  (frame, needed) = (design.picture.frame, options.needed())
  if directions.surely_hide_the_middle(design.chosen, frame, needed) { return }

  advice = if sizing.enlarge(frame, options.shadows, needed) is some(safe) {
    " --width {safe.width} --height {safe.height} would hide it."
  } else {
    ""
  }

  io.print_error("shadows: with too few shadows, some of the middle may show.{advice}")
}

fn announce(design: Design, options: Make) {
  count = options.shadows.with_noun("shadow", "shadows")
  Console.print("Wrote {count} of a {design.picture.frame} picture.")
  Console.print("Any {options.needed()} will restore it, and fewer won't.")
  match design.origin {
    :map(seed) => Console.print("Keep the seed to yourself, since it draws the picture: {seed}")
    :own(inner, placed, is_exact) => {
      Console.print(
        "Your {inner} picture is {placed.left} from the left and {placed.top} from the top."
      )
      if not is_exact { Console.print("Its colors were reduced.") }
    }
  }
}

fn given(files: Files) -> List<Given> {
  claim result.size == files.size
    and every index, file in files { result[index].path == file.path() }

  files.map(file => Given { name: "{file}", path: file.path() })
}

fn check(files: [Given]) -> u8 {
  require not files.is_empty()
  claim before verdict(gathered) { gathering.make_up(files, gathered) }
  claim if succeeds {
    any verdict(gathered) returned _ {
      result == if geometry.are_enough(gathered.puzzle.frame, gathered.directions) { 0 } else { 1 }
    }
  }

  gathered = gathering.gather(files)
  Console.print(verdict(gathered))
  if gathered.is_enough() { 0 } else { 1 }
}

fn peel(files: [Given], options: Peel) -> u8 {
  claim before preview.draw(_, _, _, _) { Proposal.verify returned _ }

  // Every pixel that's shown is right, and all are shown just if the shadows are said to be enough.
  claim before preview.draw(view, _, _, _) { gathering.is_true_to(view, files) }
  claim before preview.draw(view, _, _, _) {
    every saving.save_png(saved, _) returned _ { saved.view == view }
  }

  claim before verdict(gathered) { gathering.make_up(files, gathered) }
  claim before verdict(gathered) {
    any preview.draw(view, meaning, _, _) returned _ {
      view.shows_all() == geometry.are_enough(gathered.puzzle.frame, gathered.directions)
        and shadow_file.has_palette(gathered.puzzle.header, meaning)
    }
  }

  // A message is read off the view that was drawn, and only if that's the whole of a made-up map.
  claim before banner.read(view) {
    any preview.draw(drawn, meaning, _, _) returned _ {
      drawn == view and meaning is :map and view.shows_all()
    }
  }

  claim before spell_out(message) {
    any banner.read(_) returned found { found == message }
  }

  proposal = Proposal(files)
  if options.out is some(out) { saving.verify_and_save(proposal, out) } else { proposal.verify() }
  prove proposal.is_of(files) and proposal.is_verified()
  prove proposal.has_intact_files()
  prove gathering.make_up(files, proposal.collection())
  prove every picture: Picture {
    if every file in files { gathering.holds_shadow_of(file, picture) } {
      proposal.has_shadows_of(picture)
    }
  }

  prove gathering.is_true_to(proposal.view, files)
  (gathered, view) = (proposal.collection(), proposal.view)
  meaning = gathered.puzzle.palette()
  drawing = preview.draw(view, meaning, options.columns, terminal.palette(:output))
  io.with_stdout(add => add(drawing))
  Console.print(verdict(gathered))
  Console.print(
    "{view.known_count().with_commas()} of {view.frame().area().with_commas()} pixels are known."
  )

  if gathered.is_enough() and meaning is :map and banner.read(view) is some(message) {
    spell_out(message)
  }

  0
}

// The drawing is sampled, so its lettering may lose strokes.
fn spell_out(message: Text) { Console.print("The message says: {message}") }

fn verdict(gathered: Collection) -> Text {
  puzzle = gathered.puzzle
  reach = geometry.reach(gathered.directions)
  answer = if gathered.is_enough() { "Enough" } else { "Not enough" }
  total = puzzle.shadow_count.with_noun("shadow", "shadows")
  "{answer}: you have {gathered.directions.size} of {total}.\n"
    + "Katz criterion: {reach.across} of {puzzle.frame.width} across, "
    + "or {reach.down} of {puzzle.frame.height} down."
}

// The rest says what a setter is told, for `make`'s claims.

// The setter has been warned, unless the steps are of the kind that hides the middle.
spec fn is_sure_or_has_warned(frame: Frame, chosen: [Direction], options: Make) -> Bool {
  enough = options.need else options.shadows
  io.print_error called
    or enough == 1
    or every direction in chosen { enough * max(direction.p, -direction.p) == frame.width }
}

spec fn has_told_of_any_reduction() -> Bool {
  after mounting.mount(_, _, _) returned mounted {
    mounted.is_exact or Console.print("Its colors were reduced.") called
  }
}
