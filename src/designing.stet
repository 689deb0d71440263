// Works out the puzzle that a setter has asked for. Nothing is written or printed here.
import cli
import ./banner
import ./command_line { Failure, Make }
import ./corners { Corners }
import ./directions { Count }
import ./geometry { Direction, Frame }
import ./mirroring { Mirror }
import ./mojette { Picture }
import ./mounting
import ./photo
import ./picture_file
import ./placing { Placement }
import ./sizing
import ./treasure_map

pub data Design { picture: Picture, chosen: List<Direction>, origin: Origin }

// Where the picture came from. `inner` is the size of the setter's own, without its border.
pub type Origin = map(seed: u64) | own(inner: Frame, placed: Placement, is_exact: Bool)

pub fn design(options: Make) -> Design {
  claim if succeeds { is_as_asked(result.picture, result.chosen, options) }
  claim if succeeds {
    mirrors_leave_out_the_secret(result.picture.frame, result.chosen, options)
  }

  claim if succeeds {
    every mounting.mount(_, _, _) returned mounted {
      result.origin is :own(_, _, is_exact) and is_exact == mounted.is_exact
    }
  }

  if options.picture is some(file) { hide_own_picture(file, options) } else { hide_a_map(options) }
}

fn hide_a_map(options: Make) -> Design {
  frame = frame_for(options, options.needed())
  chosen = directions_for(frame, options)
  seed = options.seed else Random.bytes(8).load_le64(0)
  Design { picture: draw(frame, seed, options.message else ""), chosen, origin: :map(seed) }
}

fn frame_for(options: Make, needed: Count) -> Frame {
  require needed <= options.shadows
  claim if succeeds { is_the_size_asked_for(result, options) }

  if options.width is not none or options.height is not none {
    return Frame {
      width: options.width else sizing.usual.width,
      height: options.height else sizing.usual.height,
    }
  }

  sizing.pick(options.shadows, needed, options.message else "") else fail Failure {
    message: "no picture up to {sizing.largest_picked} has room for this puzzle and hides its middle. "
      + "Give --width and --height, or ask for fewer",
  }
}

fn draw(frame: Frame, seed: u64, message: Str) -> Picture {
  claim if succeeds { result.frame == frame }

  var picture = treasure_map.draw(frame, seed)
  banner.add(edit picture, message) catch banner.TooLong {} {
    fail Failure { message: "the message doesn't fit on a {frame} picture" }
  }

  picture
}

fn hide_own_picture(file: cli.File, options: Make) -> Design {
  original = picture_file.read(file.path()) catch photo.Flaw(flaw) {
    fail Failure { message: "{file} {flaw.message}" }
  }

  inner = original.frame
  placed = placement_for(inner, options)
  chosen = directions_for(placed.frame, options)
  mounted = mounting.mount(original, placed, mirror_for(inner, placed, chosen, options))
  Design { picture: take mounted.picture, chosen, origin: :own(inner, placed, mounted.is_exact) }
}

fn placement_for(inner: Frame, options: Make) -> Placement {
  claim if succeeds {
    result.holds(inner) and keeps_the_secret(result, inner, options)
  }

  if options.secrets.first() is some(given) and not given.is_inside(inner) {
    fail Failure { message: "--secret {given} isn't wholly inside your {inner} picture" }
  }

  sizing.surround(inner, options.secret_of(inner), options.shadows, options.needed())
    else fail Failure {
      message: "no size up to 65535 x 65535 has room for this puzzle and hides the secret of your "
        + "{inner} picture. Use a smaller picture, or ask for fewer shadows",
    }
}

fn mirror_for(inner: Frame, placed: Placement, chosen: [Direction], options: Make) -> Mirror? {
  if not options.mirror { return none }
  corners = Corners(placed.frame, chosen, options.needed())
  Mirror { inner, placed, secret: options.secret_of(inner), corners }
}

fn directions_for(frame: Frame, options: Make) -> List<Direction> {
  claim if succeeds {
    directions.make_a_puzzle(result, frame, options.shadows, options.needed())
  }

  needed = options.needed()
  chosen = directions.choose(frame, options.shadows, needed) catch _ {
    fail Failure {
      message: "a {frame} picture hasn't room for {options.shadows} directions of which exactly "
        + "{needed} are needed. Make it larger, or ask for fewer",
    }
  }

  proof directions.fair_directions_make_a_puzzle(chosen, frame, needed)
  chosen
}

// The rest says what a setter has asked for, for claims.

// The setter's own picture is never one that they'd have to be warned about.
pub spec fn is_as_asked(picture: Picture, chosen: [Direction], options: Make) -> Bool {
  directions.make_a_puzzle(
    chosen,
    picture.frame,
    options.shadows,
    options.need else options.shadows,
  )
    and if options.picture is some(file) {
      directions.surely_hide_the_middle(chosen, picture.frame, options.needed())
        and is_mounted_from(file, picture, options)
    } else {
      is_the_size_asked_for(picture.frame, options)
    }
}

spec fn is_the_size_asked_for(frame: Frame, options: Make) -> Bool {
  if options.width is none and options.height is none {
    640 <= frame.width <= 2_000 and 400 <= frame.height <= 2_000
  } else {
    frame == Frame { width: options.width else 640, height: options.height else 400 }
  }
}

// The picture is what the file was read as, with its secret in the middle and the border that was
// asked for.
spec fn is_mounted_from(file: cli.File, picture: Picture, options: Make) -> Bool {
  any picture_file.read(path) returned original {
    path == file.path() and any mounting.mount(_, placed, mirror) returned mounted {
      mounted.picture == picture
        and mounted.shows(original, placed, mirror)
        and (mirror is not none) == options.mirror
        and placed.holds(original.frame)
        and keeps_the_secret(placed, original.frame, options)
    }
  }
}

// A mirror leaves out the reflections of just the setter's secret, in this very puzzle's corners.
pub spec fn mirrors_leave_out_the_secret(frame: Frame, chosen: [Direction], options: Make) -> Bool {
  every mounting.mount(original, _, mirror) returned _ {
    if mirror is some(glass) {
      Corners.new(frame, chosen, options.needed()) == glass.corners
        and every y in 0..original.frame.height {
          every x in 0..original.frame.width {
            is_secret(original.frame, options, x, y)
              == (glass.secret is some(area) and area.has(x, y))
          }
        }
    }
  }
}

// The pixel is in any rectangle that the setter named, or with none, in the picture's middle half.
spec fn is_secret(inner: Frame, options: Make, x: Int, y: Int) -> Bool {
  if options.secrets.is_empty() {
    placing.is_in_the_middle(inner, x, y)
  } else {
    any given in options.secrets { given.has(x, y) }
  }
}

// Each pixel of the secret is in the frame's middle half.
spec fn keeps_the_secret(placed: Placement, inner: Frame, options: Make) -> Bool {
  every y in 0..inner.height {
    every x in 0..inner.width {
      if is_secret(inner, options, x, y) {
        placing.is_in_the_middle(placed.frame, placed.left + x, placed.top + y)
      }
    }
  }
}
