// Takes a PNG file apart into the chunks that decide its pixels, and checks all the others.
import crc
import cursor
import ./exif
import ./photo { Flaw }

pub const signature: List<u8> = [0x89, 'P', 'N', 'G', '\r', '\n', 0x1a, '\n']

// The bodies of the chunks IHDR, PLTE and tRNS, and of all the IDATs, joined.
pub data Chunks {
  header: [u8],
  colors: [u8]? = none,
  transparency: [u8]? = none,
  compressed: List<u8> = [],
  is_turned: Bool = false,  // Whether any eXIf chunk says to turn or flip the picture.
}

// Whatever follows IEND is ignored.
pub fn split(file: [u8]) -> Chunks fails Flaw {
  claim never panics

  var input = cursor.new(file.strip_prefix(signature) else fail :other_kind)
  first = next_chunk(edit input)
  if first.kind != "IHDR".bytes { fail :bad_header }

  var chunks = Chunks { header: first.body }, stage = Stage.before_pixels
  loop {
    Chunk { kind, body } = next_chunk(edit input)
    if stage is :in_pixels and kind != "IDAT".bytes { stage = :after_pixels }
    is_early = stage is :before_pixels and chunks.transparency is none
    match kind {
      "PLTE" if is_early and chunks.colors is none => chunks.colors = body
      "tRNS" if is_early => chunks.transparency = body
      "IDAT" if stage is not :after_pixels => {
        chunks.compressed.extend(body)
        stage = :in_pixels
      }
      "IEND" if stage is :after_pixels and body.is_empty() => return chunks
      "IHDR" | "PLTE" | "tRNS" | "IDAT" | "IEND" => fail :bad_chunks
      "eXIf" if exif.turns_picture(body) => chunks.is_turned = true

      // A capital says that the picture can't be drawn without understanding this chunk.
      ['A'..='Z', ..] => fail :unknown_chunk
      else => {}
    }
  }
}

type Stage = before_pixels | in_pixels | after_pixels

data Chunk { kind: [u8], body: [u8] }

fn next_chunk(edit input: cursor.Cursor) -> Chunk fails Flaw {
  {
    size = input.be32()
    chunk = Chunk { kind: input.bytes(4), body: input.bytes(size) }
    if input.be32() != crc.crc32(crc.crc32(0, chunk.kind), chunk.body) { fail Flaw.bad_checksum }
    if not chunk.kind.all(byte => byte.is_letter()) { fail Flaw.bad_chunks }
    chunk
  } catch cursor.Error(_) {
    fail :cut_short
  }
}
