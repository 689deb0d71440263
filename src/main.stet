// Runs each command, and prints what it has to say.
import cli
import file_changes
import io
import sockets
import system
import terminal
import ./banner
import ./collection { Collection }
import ./command_line { Command, Failure, Files, Make, Peel }
import ./corners { Corners }
import ./directions { Count }
import ./font
import ./gathering { Proposal, Refusal }
import ./geometry { Direction, Frame }
import ./mirroring { Mirror }
import ./mojette { Picture }
import ./mounting
import ./photo
import ./picture_file
import ./placing { Placement }
import ./preview
import ./publishing
import ./saving
import ./shadow_file
import ./sizing
import ./sources { Given }
import ./stopping { Stopped }
import ./treasure_map

// Only `save_png` can replace a file, and it looks first. Of the other calls, three could do harm:
// `open_to_write`, `write_at` and `remove`. `publish` claims that it keeps those to its drafts.
claim never uses files except [
  files.read,
  io.make_folders,
  io.create_new,
  io.rename_new,
  io.remove_folder_if_empty,
  io.sync,
  io.File.sync,
  io.open_to_write,
  io.File.write_at,
  io.remove,
  saving.save_png,
]

claim never uses files except [files.read, io.make_folders, publishing.publish, saving.save_png]

// A signal would otherwise end the program at once, so a draft is only made while those are caught.
claim before io.create_new(_, _) inside sockets.until_signal { true }
claim before file_changes.save_by_writer(_, _, _) inside sockets.until_signal { true }

pub fn main() -> u8 {
  {
    exit_code = run()

    // Prints are buffered and can't fail, so this is where lost output is noticed.
    io.with_stdout(_ => {})
    exit_code
  } catch e {
    match e {
      Failure(failure) => report(2, failure.message)
      font.MissingGlyph(missing) =>
        report(2, "the message can't have {missing.letter}, only A to Z, digits and . , ! ? ' - :")
      io.Error(error) => report(2, "{error}")
      Refusal(refusal) => report(3, refusal.message)
      Stopped(stopped) => {
        // Shells expect a program to end by the signal that it received.
        Signals.exit_with_signal(stopped.signal)
        stopped.signal.exit_code()
      }
    }
  }
}

fn report(exit_code: u8, message: Str) -> u8 {
  io.report(exit_code, "shadows: {system.unquoted_line(message)}")
}

fn run() -> u8 {
  // `cli.read` would print the help and quit, with no look at whether that was lost.
  command = cli.read<Command>("shadows", prints_help: false) catch e { return explain(e) }
  match command {
    :make(folder, options) => make(folder, options)
    :check(files) => check(given(files))
    :peel(files, options) => peel(given(files), options)
  }
}

// cli's help offers to repeat any option that's a list, but `secrets` is one only so that a second
// can be refused.
fn explain(stop: cli.Error) -> u8 {
  if stop.reason is not :help { return cli.report(stop) }
  for line in stop.help { Console.print("{line}".trim_suffix(" (can be repeated)")) }
  0
}

fn make(folder: cli.File, options: Make) -> u8 {
  claim if succeeds { publishing.publish returned _ }
  claim before publishing.publish(to, picture, chosen) {
    to == folder.path()
      and (options.picture is not none or is_as_asked(picture.frame, options))
      and directions.make_a_puzzle(
        chosen,
        picture.frame,
        options.shadows,
        options.need else options.shadows,
      )
  }

  // The setter has been warned, unless the steps are of the kind that hides the middle.
  claim before publishing.publish(_, picture, chosen) {
    enough = options.need else options.shadows
    io.print_error called or enough == 1 or every direction in chosen {
      enough * max(direction.p, -direction.p) == picture.frame.width
    }
  }

  // The setter's own picture never needs that warning, and it's what its file was read as.
  claim before publishing.publish(_, picture, chosen) {
    if options.picture is some(file) {
      directions.surely_hide_the_middle(chosen, picture.frame, options.needed())
        and any picture_file.read(path) returned original {
          path == file.path() and any mounting.mount(_, placed, mirror) returned mounted {
            mounted.picture == picture
              and mounted.shows(original, placed, mirror)
              and (mirror is not none) == options.mirror
              and placed.holds(original.frame)
              and keeps_the_secret(placed, original.frame, options)
          }
        }
    }
  }

  // A mirror leaves out the reflections of just the setter's secret, in this very puzzle's corners.
  claim before publishing.publish(_, picture, chosen) {
    every mounting.mount(original, _, mirror) returned _ {
      if mirror is some(glass) {
        Corners.new(picture.frame, chosen, options.needed()) == glass.corners
          and every y in 0..original.frame.height {
            every x in 0..original.frame.width {
              is_secret(original.frame, options, x, y)
                == (glass.secret is some(area) and area.has(x, y))
            }
          }
      }
    }
  }

  claim if succeeds {
    after mounting.mount(_, _, _) returned mounted {
      mounted.is_exact or Console.print("Its colors were reduced.") called
    }
  }

  if options.picture is some(file) {
    hide_own_picture(folder, file, options)
  } else {
    hide_a_map(folder, options)
  }

  0
}

fn hide_a_map(folder: cli.File, options: Make) {
  frame = frame_for(options, options.needed())
  chosen = directions_for(frame, options)
  seed = options.seed else Random.bytes(8).load_le64(0)
  set_puzzle(folder, draw(frame, seed, options.message else ""), chosen, options)
  Console.print("Keep the seed to yourself, since it draws the picture: {seed}")
}

fn hide_own_picture(folder: cli.File, file: cli.File, options: Make) {
  original = picture_file.read(file.path()) catch photo.Flaw(flaw) {
    fail Failure { message: "{file} {flaw.message}" }
  }

  inner = original.frame
  placed = placement_for(inner, options)
  chosen = directions_for(placed.frame, options)
  mounted = mounting.mount(original, placed, mirror_for(inner, placed, chosen, options))
  set_puzzle(folder, mounted.picture, chosen, options)
  Console.print(
    "Your {inner} picture is {placed.left} from the left and {placed.top} from the top."
  )
  if not mounted.is_exact { Console.print("Its colors were reduced.") }
}

// The pixel is in any rectangle that the setter named, or with none, in the picture's middle half.
spec fn is_secret(inner: Frame, options: Make, x: Int, y: Int) -> Bool {
  if options.secrets.is_empty() {
    placing.is_in_the_middle(inner, x, y)
  } else {
    any given in options.secrets { given.has(x, y) }
  }
}

// Each pixel of the secret is in the frame's middle half.
spec fn keeps_the_secret(placed: Placement, inner: Frame, options: Make) -> Bool {
  every y in 0..inner.height {
    every x in 0..inner.width {
      if is_secret(inner, options, x, y) {
        placing.is_in_the_middle(placed.frame, placed.left + x, placed.top + y)
      }
    }
  }
}

fn placement_for(inner: Frame, options: Make) -> Placement {
  claim if succeeds {
    result.holds(inner) and keeps_the_secret(result, inner, options)
  }

  if options.secrets.first() is some(given) and not given.is_inside(inner) {
    fail Failure { message: "--secret {given} isn't wholly inside your {inner} picture" }
  }

  sizing.surround(inner, options.secret_of(inner), options.shadows, options.needed())
    else fail Failure {
      message: "no size up to 65535 x 65535 has room for this puzzle and hides the secret of your "
        + "{inner} picture. Use a smaller picture, or ask for fewer shadows",
    }
}

fn mirror_for(inner: Frame, placed: Placement, chosen: [Direction], options: Make) -> Mirror? {
  if not options.mirror { return none }
  corners = Corners(placed.frame, chosen, options.needed())
  Mirror { inner, placed, secret: options.secret_of(inner), corners }
}

fn directions_for(frame: Frame, options: Make) -> List<Direction> {
  claim if succeeds {
    directions.make_a_puzzle(result, frame, options.shadows, options.needed())
  }

  needed = options.needed()
  chosen = directions.choose(frame, options.shadows, needed) catch _ {
    fail Failure {
      message: "a {frame} picture hasn't room for {options.shadows} directions of which exactly "
        + "{needed} are needed. Make it larger, or ask for fewer",
    }
  }

  proof directions.fair_directions_make_a_puzzle(chosen, frame, needed)
  chosen
}

fn set_puzzle(folder: cli.File, picture: Picture, chosen: [Direction], options: Make) {
  (frame, needed) = (picture.frame, options.needed())
  occupied = "{folder} isn't empty, and each puzzle needs its own folder"
  io.make_folders(folder.path())
  names = io.list_names(folder.path())
  if names.any(name => not name.starts_with(".")) { fail Failure { message: occupied } }
  if names.first() is some(name) {
    fail Failure { message: "{occupied}. It holds {name}, which is hidden" }
  }

  // The warning comes first, since shadows may be left even if what follows fails.
  if not directions.surely_hide_the_middle(chosen, frame, needed) {
    warn_of_the_middle(sizing.enlarge(frame, options.shadows, needed))
  }

  stopping.until_signal(
    () => publishing.publish(folder.path(), picture, chosen)
  ) catch io.Error { reason: :exists, .. } {
    fail Failure { message: occupied }
  }

  Console.print("Wrote {options.shadows.with_noun("shadow", "shadows")} of a {frame} picture.")
  Console.print("Any {needed} will restore it, and fewer won't.")
}

spec fn is_as_asked(frame: Frame, options: Make) -> Bool {
  if options.width is none and options.height is none {
    640 <= frame.width <= 2_000 and 400 <= frame.height <= 2_000
  } else {
    frame == Frame { width: options.width else 640, height: options.height else 400 }
  }
}

fn frame_for(options: Make, needed: Count) -> Frame {
  require needed <= options.shadows
  claim if succeeds { is_as_asked(result, options) }

  if options.width is not none or options.height is not none {
    return Frame {
      width: options.width else sizing.usual.width,
      height: options.height else sizing.usual.height,
    }
  }

  sizing.pick(options.shadows, needed, options.message else "") else fail Failure {
    message: "no picture up to {sizing.largest_picked} has room for this puzzle and hides its middle. "
      + "Give --width and --height, or ask for fewer",
  }
}

fn warn_of_the_middle(safe: Frame?) {
  advice = if safe is some(frame) {
    " --width {frame.width} --height {frame.height} would hide it."
  } else {
    ""
  }

  io.print_error("shadows: with too few shadows, some of the middle may show.{advice}")
}

fn draw(frame: Frame, seed: u64, message: Str) -> Picture {
  claim if succeeds { result.frame == frame }

  var picture = treasure_map.draw(frame, seed)
  banner.add(edit picture, message) catch banner.TooLong {} {
    fail Failure { message: "the message doesn't fit on a {frame} picture" }
  }

  picture
}

fn given(files: Files) -> List<Given> {
  claim result.size == files.size
    and every index, file in files { result[index].path == file.path() }

  files.map(file => Given { name: "{file}", path: file.path() })
}

fn check(files: [Given]) -> u8 {
  require not files.is_empty()
  claim before verdict(gathered) { gathering.make_up(files, gathered) }
  claim if succeeds {
    any verdict(gathered) returned _ {
      result == if geometry.are_enough(gathered.puzzle.frame, gathered.directions) { 0 } else { 1 }
    }
  }

  gathered = gathering.gather(files)
  Console.print(verdict(gathered))
  if gathered.is_enough() { 0 } else { 1 }
}

fn peel(files: [Given], options: Peel) -> u8 {
  claim before preview.draw(_, _, _, _) { Proposal.verify returned _ }

  // Every pixel that's shown is right, and all are shown just if the shadows are said to be enough.
  claim before preview.draw(view, _, _, _) { gathering.is_true_to(view, files) }
  claim before preview.draw(view, _, _, _) {
    every saving.save_png(saved, _) returned _ { saved.view == view }
  }

  claim before verdict(gathered) { gathering.make_up(files, gathered) }
  claim before verdict(gathered) {
    any preview.draw(view, meaning, _, _) returned _ {
      view.shows_all() == geometry.are_enough(gathered.puzzle.frame, gathered.directions)
        and shadow_file.has_palette(gathered.puzzle.header, meaning)
    }
  }

  // A message is read off the view that was drawn, and only if that's the whole of a made-up map.
  claim before banner.read(view) {
    any preview.draw(drawn, meaning, _, _) returned _ {
      drawn == view and meaning is :map and view.shows_all()
    }
  }

  claim before spell_out(message) {
    any banner.read(_) returned found { found == message }
  }

  proposal = Proposal(files)
  if options.out is some(out) { saving.verify_and_save(proposal, out) } else { proposal.verify() }
  prove proposal.is_of(files) and proposal.is_verified()
  prove proposal.has_intact_files()
  prove gathering.make_up(files, proposal.collection())
  prove every picture: Picture {
    if every file in files { gathering.holds_shadow_of(file, picture) } {
      proposal.has_shadows_of(picture)
    }
  }

  prove gathering.is_true_to(proposal.view, files)
  (gathered, view) = (proposal.collection(), proposal.view)
  meaning = gathered.puzzle.palette()
  drawing = preview.draw(view, meaning, options.columns, terminal.palette(:output))
  io.with_stdout(add => add(drawing))
  Console.print(verdict(gathered))
  Console.print(
    "{view.known_count().with_commas()} of {view.frame().area().with_commas()} pixels are known."
  )

  if gathered.is_enough() and meaning is :map and banner.read(view) is some(message) {
    spell_out(message)
  }

  0
}

// The drawing is sampled, so its lettering may lose strokes.
fn spell_out(message: Text) { Console.print("The message says: {message}") }

fn verdict(gathered: Collection) -> Text {
  puzzle = gathered.puzzle
  reach = geometry.reach(gathered.directions)
  answer = if gathered.is_enough() { "Enough" } else { "Not enough" }
  total = puzzle.shadow_count.with_noun("shadow", "shadows")
  "{answer}: you have {gathered.directions.size} of {total}.\n"
    + "Katz criterion: {reach.across} of {puzzle.frame.width} across, "
    + "or {reach.down} of {puzzle.frame.height} down."
}
