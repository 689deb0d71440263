// The commands and their options. The comments on those are the text of `--help`.
import cli
import ./directions { Count }
import ./geometry { Frame, Side }
import ./placing { Rectangle }

// Hides a picture in its shadows, and peels it back into view.
pub type Command =
  // make up a picture or take yours, and write its shadows to an empty folder
  | make(folder: cli.File, Make)
  | check(files: Files)  // say whether these shadows are enough, and exit with 1 if they aren't
  | peel(files: Files, Peel)  // show as much of the picture as these shadows reveal

pub type Files = List<cli.File> where it.size > 0

pub data Make {
  picture: cli.File?,  // hide this PNG or PPM file (default: a made-up map)
  // the one part of it to hide, as LEFT,TOP,WIDTH,HEIGHT (default: its middle half)
  secrets: List<Rectangle>,
  // fill its border with its reflections, not white, except where they'd show the secret early
  mirror: Bool,
  message: Text?,       // words to write on the map
  width: Side?,         // in pixels (default: a size that hides the middle, or 640 with --height)
  height: Side?,        // in pixels (default: a size that hides the middle, or 400 with --width)
  shadows: Count = 12,  // how many shadows to write
  need: Count?,         // how many of them it takes to restore the picture (default: all)
  seed: u64?,           // draw the same picture as before (default: a new one)
}
  where (need else shadows) <= shadows, "--need is more than --shadows",
    secrets.size <= 1, "there can be only one, so give one rectangle around everything",
    secrets.is_empty() or picture is not none, "--secret needs --picture",
    not mirror or picture is not none, "--mirror needs --picture",
    picture is none or (width is none and height is none and seed is none and message is none),
    "--picture can't be used with --width, --height, --seed or --message"

pub fn Make.needed(self) -> Count { @need else @shadows }

pub fn Make.secret_of(self, inner: Frame) -> Rectangle? {
  @secrets.first() else placing.middle_half(inner)
}

pub data Peel {
  columns: Side = 80,  // the most characters to print across
  out: cli.File?,      // also save every pixel to this PNG file
}

pub Command is cli.Cli
pub Make is cli.Cli { secrets as "--secret" }

// What was asked for can't be done.
pub data Failure { message: Text }
