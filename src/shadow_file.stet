// The format of a shadow's file. Numbers are little-endian.
//
// The puzzle's part, which is the same in all of its files:
//   8 bytes        "MOJETTE1"
//   3 x 2 bytes    the width, the height and the number of shadows
//   32 bytes each  the SHA-256 of each shadow's part
//   32 bytes       the SHA-256 of all of the above, which is the puzzle's id
//
// The shadow's part:
//   2 x 4 bytes    p, which is signed, and q
//   4 bytes each   the sums, in the order of `geometry.first_line`
//
// Every file vouches for all the others. So someone who edits a sum can't just mend a checksum,
// because that changes the id, and the file then belongs to another puzzle.
import sha256 { sha256 }
import ./directions { Count }
import ./geometry { Direction, Frame, line_count }
import ./mojette { Picture, Shadow }

pub const magic = "MOJETTE1"
const digests_start = 14
const digest_size = 32

pub data Puzzle { id: List<u8>, frame: Frame, shadow_count: Count }

pub data ShadowFile { puzzle: Puzzle, shadow: Shadow }
  where shadow.sums.size == line_count(puzzle.frame, shadow.direction)

pub table Flaw | message: Str {
  not_a_shadow | "isn't a shadow file"
  bad_header   | "is damaged: its header is cut short or doesn't match its checksum"
  bad_sums     | "is damaged: its sums don't match their checksum"
  impossible   | "is damaged: its size, direction and sums don't fit together"
}

// Each of the puzzle's files is this, followed by a `shadow_part`.
pub fn puzzle_part(frame: Frame, digests: [[u8; digest_size]]) -> List<u8> {
  require 1 <= digests.size <= 65_535

  var part = copy magic.bytes
  for number in [frame.width, frame.height, digests.size] { part.put_le16(u16(number)) }
  for digest in digests { part.extend(digest) }
  part.extend(sha256(part))
  part
}

pub fn shadow_part(shadow: Shadow) -> List<u8> {
  var part = List<u8>()
  part.reserve(8 + 4 * shadow.sums.size)
  part.put_le32(u32.wrap(shadow.direction.p))
  part.put_le32(u32(shadow.direction.q))
  for sum in shadow.sums { part.put_le32(sum) }
  part
}

// Passes `save` each direction's file, with its number from 1. Shadows are quick to cast and may be
// many, so each is cast twice in place of being kept.
pub fn encode_each<E>(picture: Picture, directions: [Direction], save: fn(Int, [u8]) fails E) {
  digests = directions.map(direction => sha256(shadow_part(mojette.cast(picture, direction))))
  header = puzzle_part(picture.frame, digests)
  for at, direction in directions {
    save(at + 1, concat([header, shadow_part(mojette.cast(picture, direction))]))
  }
}

pub fn decode(file: [u8]) -> ShadowFile fails Flaw {
  claim never panics
  claim if succeeds { is_vouched_for(file, result.puzzle.id) }

  if not file.starts_with(magic) { fail :not_a_shadow }
  if file.size < digests_start { fail :bad_header }
  count = Int(file.load_le16(12))
  id_start = digests_start + count * digest_size
  id = file.slice(id_start, id_start + digest_size) else fail :bad_header
  if id != sha256(file[..id_start]) { fail :bad_header }

  part = file[id_start + digest_size..]
  if not lists_digest(file, count, sha256(part)) { fail :bad_sums }

  // Anyone can compute a checksum, so the numbers still can't be trusted.
  width = geometry.Side.of(file.load_le16(8)) else fail :impossible
  height = geometry.Side.of(file.load_le16(10)) else fail :impossible
  frame = Frame { width, height }
  shadow = decode_shadow(frame, part) else fail :impossible
  ShadowFile { puzzle: Puzzle { id, frame, shadow_count: count }, shadow }
}

fn lists_digest(file: [u8], count: Size, digest: [u8]) -> Bool {
  require digests_start + count * digest_size <= file.size

  for i in 0..count {
    start = digests_start + i * digest_size
    if file[start..start + digest_size] == digest { return true }
  }

  false
}

fn decode_shadow(frame: Frame, part: [u8]) -> Shadow? {
  direction = try Direction.of(i32.wrap(try part.le32(0)), try part.le32(4))
  lines = line_count(frame, direction)
  if part.size != 8 + 4 * lines { return none }
  Shadow { direction, sums: List.filled_by(lines, line => part.load_le32(8 + 4 * line)) }
}

// The id is the hash of the file's header, and that lists the hash of everything after the id.
spec fn is_vouched_for(file: [u8], id: [u8]) -> Bool {
  if file.size < 14 { return false }
  count = Int(file[12]) + 256 * Int(file[13])
  end = 14 + 32 * count
  file.size >= end + 32
    and file[end..end + 32] == id
    and id == sha256(file[..end])
    and any i in 0..count { file[14 + 32 * i..46 + 32 * i] == sha256(file[end + 32..]) }
}
