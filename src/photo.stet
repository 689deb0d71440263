// A setter's own picture, as its file has it.
import ./geometry { Frame, Side }
import ./palette { Color }

// The pixels go row by row from the top left.
pub data Photo { frame: Frame, pixels: List<Color> } where pixels.size == frame.area()

// Why a file isn't taken as a picture.
pub table Flaw  | message: Str {
  other_kind    | "isn't a PNG or a PPM (P3 or P6)"
  jpeg          | "is a JPEG. Save it as a PNG first"
  cut_short     | "is cut short"
  bad_sides     | "doesn't have sides from 1 to 65,535 pixels"
  bad_header    | "is damaged: its header makes no sense"
  bad_pixels    | "is damaged: its pixels can't be read"
  extra_pixels  | "is damaged: it has more than its header says"
  unclear_start | "is damaged: there's no telling where its pixels start. Its header may have Windows line ends"
  other_range   | "is a PPM whose largest value isn't given as 255"
  bad_checksum  | "is damaged: a chunk doesn't match its checksum"
  bad_chunks    | "is damaged: a chunk is missing, malformed or out of place"
  unknown_chunk | "is a PNG with a chunk that's needed but isn't standard"
  too_deep      | "is a PNG with 16 bits a sample. Save it with 8"
  interlaced    | "is an interlaced PNG. Save it without interlacing"
  turned        | "is a PNG whose EXIF data says to turn or flip it. Save it upright, without an orientation"
}

pub fn frame_of(width: Int, height: Int) -> Frame fails Flaw {
  Frame { width: Side.of(width) else fail :bad_sides, height: Side.of(height) else fail :bad_sides }
}
