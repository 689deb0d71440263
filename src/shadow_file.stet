// The format of a shadow's file. Numbers are little-endian.
//
// The puzzle's part, which is the same in all of its files:
//   8 bytes        "MOJETTE1"
//   3 x 2 bytes    the width, the height and the number of shadows
//   32 bytes each  the SHA-256 of each shadow's part
//   32 bytes       the SHA-256 of all of the above, which is the puzzle's id
//
// The shadow's part:
//   2 x 4 bytes    p, which is signed, and q
//   4 bytes each   the sums, in the order of `geometry.first_line`
//
// Every file vouches for all the others. So someone who edits a sum can't just mend a checksum,
// because that changes the id, and the file then belongs to another puzzle.
import sha256 { Sha256, sha256 }
import ./directions { Count }
import ./geometry { Direction, Frame, line_count }
import ./hashing { Digest }
import ./mojette { Picture }

pub const magic = "MOJETTE1"
pub const digests_start = 14
const digest_size = 32
const direction_size = 8

pub data Puzzle { id: List<u8>, frame: Frame, shadow_count: Count }

// Which shadow a file holds.
pub data Label { puzzle: Puzzle, direction: Direction }

pub table Flaw | message: Str {
  not_a_shadow | "isn't a shadow file"
  bad_header   | "is damaged: its header is cut short or doesn't match its checksum"
  bad_sums     | "is damaged: its sums don't match their checksum"
  impossible   | "is damaged: its size, direction and sums don't fit together"
}

// Each of the puzzle's files is this, followed by its shadow's part.
pub fn puzzle_part(frame: Frame, digests: [Digest]) -> List<u8> {
  require 1 <= digests.size <= 65_535

  var part = copy magic.bytes
  for number in [frame.width, frame.height, digests.size] { part.put_le16(u16(number)) }
  for digest in digests { part.extend(digest) }
  part.extend(sha256(part))
  part
}

fn puzzle_part_size(shadow_count: u16) -> Size {
  digests_start + (Int(shadow_count) + 1) * digest_size
}

// A piece of each of a few files fits in a core's cache.
const piece_size = 128 * 1024

// Casts a few shadows side by side, and makes and hashes their parts, a piece of each at a time.
pub type PartEncoder {
  picture: read Picture,
  directions: [Direction],
  part_start: Size,
  position: Size,  // How far into the files it has got.
  hashes: List<Sha256>,
  buffers: List<List<u8>>,
}

// `shadow_count` is for the whole puzzle.
pub fn PartEncoder.new(
  picture: Picture,
  directions: [Direction],
  shadow_count: Count,
) -> PartEncoder {
  part_start = puzzle_part_size(u16(shadow_count))
  PartEncoder {
    picture,
    directions,
    part_start,
    position: part_start,
    hashes: List.filled(directions.size, Sha256.new()),
    buffers: List.filled(directions.size, []),
  }
}

pub fn PartEncoder.is_done(self) -> Bool {
  @directions.all(direction => @position - @part_start >= part_size(@picture.frame, direction))
}

pub fn PartEncoder.digests(self) -> List<Digest> { @hashes.map(hash => hash.digest()) }

// Passes `write` the next piece of each part that has one, with its index and its place in its
// file.
pub fn PartEncoder.next<E>(edit self, write: fn(Int, Size, [u8]) fails E) {
  // Pieces end at round places in the file, where the system writes them fastest.
  next_position = (@position + 1).round_up(piece_size)
  start = @position - @part_start
  for i, direction in @directions {
    end = min(next_position - @part_start, part_size(@picture.frame, direction))
    if start < end {
      encode_words(@picture, direction, start / 4, end.ceil_div(4), edit @buffers[i])
      @buffers[i].truncate(start % 4 + end - start)
    } else {
      @buffers[i].clear()
    }
  }

  pieces = @buffers.map(buffer => buffer[min(start % 4, buffer.size)..])
  hashing.add_each(edit @hashes, pieces, () => {})
  for i, piece in pieces {
    if not piece.is_empty() { write(i, @position, piece) }
  }

  @position = next_position
}

fn part_size(frame: Frame, direction: Direction) -> Size {
  direction_size + 4 * line_count(frame, direction)
}

// Sets `bytes` to a part's 4-byte numbers from `first` up to `end`. Numbers 0 and 1 are p and q.
fn encode_words(
  picture: Picture,
  direction: Direction,
  first: Size,
  end: Size,
  edit bytes: List<u8>,
) {
  bytes.grow_to(4 * (end - first), 0)
  bytes.truncate(4 * (end - first))
  slope = [u32.wrap(direction.p), u32(direction.q)]
  for word in first..min(end, 2) { bytes.store_le32(4 * (word - first), slope[word]) }
  if end > 2 {
    first_sum = max(first, 2)
    mojette.cast_lines(picture, direction, first_sum - 2, edit bytes[4 * (first_sum - first)..])
  }
}

// What's before a file's sums. Its puzzle's part matches its checksum, but the rest is yet to be
// hashed, so `label` is only what the file says. That's none if it doesn't fit the file's size.
pub type Head { puzzle_part: List<u8>, pub readonly label: Label? }

// How many bytes `decode_head` needs, given a file's first `digests_start` bytes, or all that it
// has.
pub fn head_size(start: [u8]) -> Size {
  claim never panics

  puzzle_part_size(start.le16(12) else 0) + direction_size
}

pub fn decode_head(start: [u8], file_size: Size) -> Head fails Flaw {
  claim never panics
  claim if succeeds {
    is_sealed(result.puzzle_part) and start.starts_with(result.puzzle_part)
  }

  claim if succeeds and result.label is some(label) {
    label.puzzle.id == result.puzzle_part.last_items(32)
  }

  if not start.starts_with(magic) { fail :not_a_shadow }
  if start.size < digests_start { fail :bad_header }
  id_start = digests_start + Int(start.load_le16(12)) * digest_size
  id = start.slice(id_start, id_start + digest_size) else fail :bad_header
  if id != sha256(start[..id_start]) { fail :bad_header }

  end = id_start + digest_size
  Head { puzzle_part: start[..end], label: decode_label(start, id, start[end..], file_size - end) }
}

// Anyone can compute a checksum, so the numbers can't be trusted.
fn decode_label(start: [u8], id: [u8], part: [u8], size: Int) -> Label? {
  claim never panics
  claim if result is some(label) { label.puzzle.id == id }

  width = try geometry.Side.of(try start.le16(8))
  height = try geometry.Side.of(try start.le16(10))
  shadow_count = try Count.of(try start.le16(12))
  direction = try Direction.of(i32.wrap(try part.le32(0)), try part.le32(4))
  frame = Frame { width, height }
  if size != part_size(frame, direction) { return none }
  Label { puzzle: Puzzle { id, frame, shadow_count }, direction }
}

pub fn Head.part_start(self) -> Size { @puzzle_part.size }
pub fn Head.sums_start(self) -> Int { @puzzle_part.size + direction_size }

// The hash of a shadow's part, as far as its sums.
pub fn start_hash(direction: Direction) -> Sha256 {
  var hash = Sha256.new()
  hash.add(concat([u32.wrap(direction.p).le_bytes(), u32(direction.q).le_bytes()]))
  hash
}

// Judges a file of this head's puzzle by the hash of its shadow's part.
pub fn Head.accept(self, part_digest: Digest) -> Label fails Flaw {
  claim never panics
  claim if succeeds { vouches_for(@puzzle_part, part_digest) and @label == result }

  if not lists_digest(@puzzle_part, part_digest) { fail :bad_sums }
  @label else fail :impossible
}

fn lists_digest(puzzle_part: [u8], digest: Digest) -> Bool {
  claim never panics
  claim if result { vouches_for(puzzle_part, digest) }

  for i in 0..(puzzle_part.size - digests_start) / digest_size - 1 {
    start = digests_start + i * digest_size
    if puzzle_part[start..start + digest_size] == digest { return true }
  }

  false
}

// The part is as long as its count of shadows says, and ends with the hash of all that's before
// that.
spec fn is_sealed(puzzle_part: [u8]) -> Bool {
  if puzzle_part.size < 14 { return false }
  end = 14 + 32 * (Int(puzzle_part[12]) + 256 * Int(puzzle_part[13]))
  puzzle_part.size == end + 32 and puzzle_part[end..] == sha256(puzzle_part[..end])
}

// The digest is one of those that come before the id.
spec fn vouches_for(puzzle_part: [u8], digest: Digest) -> Bool {
  any i in 0..(puzzle_part.size - 46) / 32 { puzzle_part[14 + 32 * i..46 + 32 * i] == digest }
}
