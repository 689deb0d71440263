// The format of a shadow's file. Numbers are little-endian.
//
// The puzzle's part, which is the same in all of its files:
//   8 bytes        "MOJETTE1"
//   3 x 2 bytes    the width, the height and the number of shadows
//   32 bytes each  the SHA-256 of each shadow's part
//   32 bytes       the SHA-256 of all of the above, which is the puzzle's id
//
// The shadow's part:
//   2 x 4 bytes    p, which is signed, and q
//   4 bytes each   the sums, in the order of `geometry.first_line`
//
// Every file vouches for all the others. So someone who edits a sum can't just mend a checksum,
// because that changes the id, and the file then belongs to another puzzle.
import sha256 { Sha256, sha256 }
import ./directions { Count }
import ./geometry { Direction, Frame, line_count }
import ./hashing { Digest }
import ./mojette { Picture, Shadow }

pub const magic = "MOJETTE1"
const digests_start = 14
const digest_size = 32

pub data Puzzle { id: List<u8>, frame: Frame, shadow_count: Count }

pub data ShadowFile { puzzle: Puzzle, shadow: Shadow }
  where shadow.sums.size == line_count(puzzle.frame, shadow.direction)

pub table Flaw | message: Str {
  not_a_shadow | "isn't a shadow file"
  bad_header   | "is damaged: its header is cut short or doesn't match its checksum"
  bad_sums     | "is damaged: its sums don't match their checksum"
  impossible   | "is damaged: its size, direction and sums don't fit together"
}

// Each of the puzzle's files is this, followed by its shadow's part.
pub fn puzzle_part(frame: Frame, digests: [Digest]) -> List<u8> {
  require 1 <= digests.size <= 65_535

  var part = copy magic.bytes
  for number in [frame.width, frame.height, digests.size] { part.put_le16(u16(number)) }
  for digest in digests { part.extend(digest) }
  part.extend(sha256(part))
  part
}

fn puzzle_part_size(shadow_count: Count) -> Size {
  digests_start + (shadow_count + 1) * digest_size
}

// A piece of each of a few files fits in a core's cache.
const piece_size = 128 * 1024

// Casts a few shadows side by side, and makes and hashes their parts, a piece of each at a time.
pub type PartEncoder {
  picture: read Picture,
  directions: [Direction],
  part_start: Size,
  position: Size,  // How far into the files it has got.
  hashes: List<Sha256>,
  buffers: List<List<u8>>,
}

// `shadow_count` is for the whole puzzle.
pub fn PartEncoder.new(
  picture: Picture,
  directions: [Direction],
  shadow_count: Count,
) -> PartEncoder {
  part_start = puzzle_part_size(shadow_count)
  PartEncoder {
    picture,
    directions,
    part_start,
    position: part_start,
    hashes: List.filled(directions.size, Sha256.new()),
    buffers: List.filled(directions.size, []),
  }
}

pub fn PartEncoder.is_done(self) -> Bool {
  @directions.all(direction => @position - @part_start >= part_size(@picture.frame, direction))
}

pub fn PartEncoder.digests(self) -> List<Digest> { @hashes.map(hash => hash.digest()) }

// Passes `write` the next piece of each part that has one, with its index and its place in its
// file.
pub fn PartEncoder.next<E>(edit self, write: fn(Int, Size, [u8]) fails E) {
  // Pieces end at round places in the file, where the system writes them fastest.
  next_position = (@position + 1).round_up(piece_size)
  start = @position - @part_start
  for i, direction in @directions {
    end = min(next_position - @part_start, part_size(@picture.frame, direction))
    if start < end {
      encode_words(@picture, direction, start / 4, end.ceil_div(4), edit @buffers[i])
      @buffers[i].truncate(start % 4 + end - start)
    } else {
      @buffers[i].clear()
    }
  }

  pieces = @buffers.map(buffer => buffer[min(start % 4, buffer.size)..])
  hashing.add_each(edit @hashes, pieces)
  for i, piece in pieces {
    if not piece.is_empty() { write(i, @position, piece) }
  }

  @position = next_position
}

fn part_size(frame: Frame, direction: Direction) -> Size { 8 + 4 * line_count(frame, direction) }

// Sets `bytes` to a part's 4-byte numbers from `first` up to `end`. Numbers 0 and 1 are p and q.
fn encode_words(
  picture: Picture,
  direction: Direction,
  first: Size,
  end: Size,
  edit bytes: List<u8>,
) {
  bytes.grow_to(4 * (end - first), 0)
  bytes.truncate(4 * (end - first))
  slope = [u32.wrap(direction.p), u32(direction.q)]
  for word in first..min(end, 2) { bytes.store_le32(4 * (word - first), slope[word]) }
  if end > 2 {
    first_sum = max(first, 2)
    mojette.cast_lines(picture, direction, first_sum - 2, edit bytes[4 * (first_sum - first)..])
  }
}

pub fn decode(file: [u8]) -> ShadowFile fails Flaw {
  claim never panics
  claim if succeeds { is_vouched_for(file, result.puzzle.id) }

  if not file.starts_with(magic) { fail :not_a_shadow }
  if file.size < digests_start { fail :bad_header }
  count = Int(file.load_le16(12))
  id_start = digests_start + count * digest_size
  id = file.slice(id_start, id_start + digest_size) else fail :bad_header
  if id != sha256(file[..id_start]) { fail :bad_header }

  part = file[id_start + digest_size..]
  if not lists_digest(file, count, sha256(part)) { fail :bad_sums }

  // Anyone can compute a checksum, so the numbers still can't be trusted.
  width = geometry.Side.of(file.load_le16(8)) else fail :impossible
  height = geometry.Side.of(file.load_le16(10)) else fail :impossible
  frame = Frame { width, height }
  shadow = decode_shadow(frame, part) else fail :impossible
  ShadowFile { puzzle: Puzzle { id, frame, shadow_count: count }, shadow }
}

fn lists_digest(file: [u8], count: Size, digest: [u8]) -> Bool {
  require digests_start + count * digest_size <= file.size

  for i in 0..count {
    start = digests_start + i * digest_size
    if file[start..start + digest_size] == digest { return true }
  }

  false
}

fn decode_shadow(frame: Frame, part: [u8]) -> Shadow? {
  direction = try Direction.of(i32.wrap(try part.le32(0)), try part.le32(4))
  lines = line_count(frame, direction)
  if part.size != 8 + 4 * lines { return none }
  Shadow { direction, sums: List.filled_by(lines, line => part.load_le32(8 + 4 * line)) }
}

// The id is the hash of the file's header, and that lists the hash of everything after the id.
spec fn is_vouched_for(file: [u8], id: [u8]) -> Bool {
  if file.size < 14 { return false }
  count = Int(file[12]) + 256 * Int(file[13])
  end = 14 + 32 * count
  file.size >= end + 32
    and file[end..end + 32] == id
    and id == sha256(file[..end])
    and any i in 0..count { file[14 + 32 * i..46 + 32 * i] == sha256(file[end + 32..]) }
}
