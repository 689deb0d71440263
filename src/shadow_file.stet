// The format of a shadow's file. Numbers are little-endian.
//
// The puzzle's part, which is the same in all of its files:
//   8 bytes        "MOJETTE1" for a made-up map, or "MOJETTE2" for a setter's own picture
//   3 x 2 bytes    the width, the height and the number of shadows
//   32 bytes each  the SHA-256 of each shadow's part
//   256 x 3 bytes  only in "MOJETTE2": the red, green and blue of each value that a pixel can have
//   32 bytes       the SHA-256 of all of the above, which is the puzzle's id
//
// The shadow's part:
//   2 x 4 bytes    p, which is signed, and q
//   4 bytes each   the sums, in the order of `geometry.first_line`
//
// Every file vouches for all the others. So someone who edits a sum can't just mend a checksum,
// because that changes the id, and the file then belongs to another puzzle.
part proofs/shadow_file

import sha256 { sha256, sha256_of }
import ./directions { Count }
import ./geometry { Direction, Frame, line_count }
import ./hashing { Digest, Hash, piece_size }
import ./mojette { Picture }
import ./palette { Color, Palette }

const map_magic = "MOJETTE1"
const own_magic = "MOJETTE2"
pub const magic_size = 8
pub const digests_start = 14
const digest_size = 32
const colors_size = 256 * 3
const direction_size = 8

// `header` is the puzzle's part of its files.
pub data Puzzle { header: List<u8>, frame: Frame, shadow_count: Count }

pub fn Puzzle.palette(self) -> Palette {
  claim if is_sealed(@header) { has_palette(@header, result) }

  if not @header.starts_with(own_magic) { return :map }
  bytes = @header[@header.size - digest_size - colors_size..]
  :own(List.filled_by(256, value => Color.at(bytes, 3 * value)))
}

// Which shadow a file holds.
pub data Label { puzzle: Puzzle, direction: Direction }

pub table Flaw | message: Str {
  not_a_shadow | "isn't a shadow file"
  bad_header   | "is damaged: its header is cut short or doesn't match its checksum"
  bad_sums     | "is damaged: its sums don't match their checksum"
  impossible   | "is damaged: its size, direction and sums don't fit together"
}

// Each of the puzzle's files is this, followed by its shadow's part.
pub fn puzzle_part(frame: Frame, meaning: Palette, digests: [Digest]) -> List<u8> {
  require 1 <= digests.size <= 65_535
  claim is_header(result, frame, digests.size) and every digest in digests { lists(result, digest) }
  claim has_palette(result, meaning) and result.size == header_size(meaning, digests.size)

  var part = copy (if meaning is :map { map_magic } else { own_magic }).bytes
  part.put_le16(u16(frame.width))
  part.put_le16(u16(frame.height))
  part.put_le16(u16(digests.size))
  spec start = part
  for done, digest in digests {
    invariant part.size == 14 + 32 * done and part[..14] == start

    part.extend(digest)
  }

  if meaning is :own(colors) { part.extend(color_bytes(colors)) }
  part.extend(sha256(part))
  part
}

fn color_bytes(colors: [Color]) -> List<u8> {
  claim result.size == 3 * colors.size
    and every value, color in colors { has_color(result, 3 * value, color) }

  var bytes = List<u8>()
  for color in colors { bytes.extend([color.red, color.green, color.blue]) }
  bytes
}

fn puzzle_part_size(shadow_count: u16, has_colors: Bool) -> Size {
  digests_start + (Int(shadow_count) + 1) * digest_size + if has_colors { colors_size } else { 0 }
}

// Whether a file that starts with these bytes says that it's a shadow.
pub fn has_magic(start: [u8]) -> Bool {
  claim result == starts_as_shadow(start)

  start.starts_with(map_magic) or start.starts_with(own_magic)
}

// Casts a few shadows side by side, and makes and hashes their parts, a piece of each at a time.
pub type PartEncoder {
  pub readonly picture: read Picture,
  pub readonly directions: [Direction],
  pub readonly part_start: Size,
  pub readonly start: Size = 0,  // The latest pieces are the parts' bytes from here up to `end`.
  pub readonly end: Size = 0,
  hashes: List<Hash>,
  buffers: List<List<u8>>,
}
  claim @start <= @end and @hashes.size == @directions.size and @buffers.size == @directions.size
  claim every i, direction in @directions {
    @hashes[i].input == stretch_of(@picture, direction, 0, @end)
      and piece_in(@buffers[i], @start) == stretch_of(@picture, direction, @start, @end)
  }

// `shadow_count` is for the whole puzzle.
pub fn PartEncoder.new(
  picture: Picture,
  directions: [Direction],
  shadow_count: Count,
) -> PartEncoder {
  claim result.picture == picture and result.directions == directions
  claim result.part_start == header_size(picture.palette, shadow_count) and result.end == 0

  PartEncoder {
    picture,
    directions,
    part_start: puzzle_part_size(u16(shadow_count), picture.palette is :own(_)),
    hashes: List.filled(directions.size, Hash.new()),
    buffers: List.filled(directions.size, []),
  }
}

pub spec fn PartEncoder.is_same_job(self, other: PartEncoder) -> Bool {
  @picture == other.picture and @directions == other.directions and @part_start == other.part_start
}

pub fn PartEncoder.is_done(self) -> Bool {
  claim result == every direction in @directions { @end >= part_of(@picture, direction).size }

  @directions.all(direction => @end >= part_size(@picture.frame, direction))
}

pub fn PartEncoder.digests(self) -> List<Digest> {
  proved require @is_done()
  claim result.size == @directions.size
  claim every i, digest in result { digest == sha256_of(part_of(@picture, @directions[i])) }

  prove every i, hash in @hashes { hash.input == part_of(@picture, @directions[i]) }
  @hashes.map(hash => hash.digest())
}

// It's empty once the part has ended.
pub fn PartEncoder.piece(self, index: Size) -> [u8] {
  require index < @directions.size
  claim result == stretch_of(@picture, @directions[index], @start, @end)

  piece_in(@buffers[index], @start)
}

// Makes and hashes the next piece of each part.
pub fn PartEncoder.advance(edit self) {
  claim @is_same_job(old self) and @start == old @end

  // Pieces end at round places in the file, where the system writes them fastest.
  (start, end) = (@end, (@part_start + @end + 1).round_up(piece_size) - @part_start)
  for i, direction in @directions {
    invariant every done in 0..i {
      piece_in(@buffers[done], start) == stretch_of(@picture, @directions[done], start, end)
    }

    encode_stretch(@picture, direction, start, end, edit @buffers[i])
  }

  pieces = @buffers.map(buffer => piece_in(buffer, start))
  hashing.add_each(edit @hashes, pieces, () => {})
  (@start, @end) = (start, end)
}

// A buffer starts with a whole 4-byte number, and a piece may start in the middle of one.
fn piece_in(buffer: [u8], start: Size) -> [u8] { buffer[min(start % 4, buffer.size)..] }

fn encode_stretch(
  picture: Picture,
  direction: Direction,
  start: Size,
  end: Size,
  edit buffer: List<u8>,
) {
  claim piece_in(buffer, start) == stretch_of(picture, direction, start, end)

  last = min(end, part_size(picture.frame, direction))
  if start >= last {
    buffer.clear()
    return
  }

  encode_words(picture, direction, start / 4, last.ceil_div(4), edit buffer)
  proof words_make_the_part(picture, direction, start / 4, buffer)
  buffer.truncate(start % 4 + last - start)
}

fn part_size(frame: Frame, direction: Direction) -> Size {
  direction_size + 4 * line_count(frame, direction)
}

// Sets `bytes` to a part's 4-byte numbers from `first` up to `end`. Numbers 0 and 1 are p and q.
fn encode_words(
  picture: Picture,
  direction: Direction,
  first: Size,
  end: Size,
  edit bytes: List<u8>,
) {
  require first < end
  claim bytes.size == 4 * (end - first)
  claim every at in 0..end - first {
    bytes.load_le32(4 * at) == word_of(picture, direction, first + at)
  }

  bytes.grow_to(4 * (end - first), 0)
  bytes.truncate(4 * (end - first))
  if first == 0 { bytes.store_le32(0, u32.wrap(direction.p)) }
  if first <= 1 < end { bytes.store_le32(4 * (1 - first), u32(direction.q)) }
  if end > 2 {
    skipped = max(2 - first, 0)
    mojette.cast_lines(picture, direction, first + skipped - 2, edit bytes[4 * skipped..])
  }
}

// What's before a file's sums. Its puzzle's part matches its checksum, but the rest is yet to be
// hashed, so `label` is only what the file says. That's none if it doesn't fit the file's size.
pub type Head { pub readonly header: List<u8>, pub readonly label: Label? }
  claim is_sealed(@header)
  claim if @label is some(label) { label.puzzle.header == @header }

// How many bytes `decode_head` needs, given a file's first `digests_start` bytes, or all that it
// has.
pub fn head_size(start: [u8]) -> Size {
  claim never panics
  claim result
    == 54 + size_of_colors(start) + 32 * if start.size < 14 { 0 } else { number_at(start, 12) }

  puzzle_part_size(start.le16(12) else 0, start.starts_with(own_magic)) + direction_size
}

pub fn decode_head(start: [u8], file_size: Size) -> Head fails Flaw {
  claim never panics
  claim if succeeds { start.starts_with(result.header) }
  claim if succeeds and result.label is some(label) { is_head(start, file_size, label) }
  claim every label: Label {
    if is_head(start, file_size, label) { succeeds and result.label == some(label) }
  }

  header = decode_header(start)
  label = decode_label(header, start[header.size..]) else return Head { header, label: none }
  Head { header, label: if file_size == label.file_size() { label } else { none } }
}

// The size of a good file that starts with this head, or none if no good file does.
pub fn stated_size(start: [u8]) -> Size? {
  claim never panics
  claim every label: Label {
    every file_size: Int {
      if is_head(start, file_size, label) { result == some(file_size) }
    }
  }

  header = decode_header(start) catch _ { return none }
  (try decode_label(header, start[header.size..])).file_size()
}

fn Label.file_size(self) -> Size { @puzzle.header.size + part_size(@puzzle.frame, @direction) }

// The puzzle's part of a file that starts with these bytes.
fn decode_header(start: [u8]) -> [u8] fails Flaw {
  claim never panics
  claim if succeeds { start.starts_with(result) and is_sealed(result) }
  claim every header: List<u8> {
    if start.starts_with(header) and is_sealed(header) { succeeds and result == header }
  }

  if not has_magic(start) { fail :not_a_shadow }
  if start.size < digests_start { fail :bad_header }
  id_start = puzzle_part_size(start.load_le16(12), start.starts_with(own_magic)) - digest_size
  id = start.slice(id_start, id_start + digest_size) else fail :bad_header
  if id != sha256(start[..id_start]) { fail :bad_header }
  start[..id_start + digest_size]
}

// Anyone can compute a checksum, so the numbers can't be trusted.
fn decode_label(header: [u8], part: [u8]) -> Label? {
  require header.size >= digests_start
  claim never panics
  claim if result is some(label) { is_label(header, part, label) }
  claim every label: Label {
    if is_label(header, part, label) { result == some(label) }
  }

  width = try geometry.Side.of(header.load_le16(8))
  height = try geometry.Side.of(header.load_le16(10))
  shadow_count = try Count.of(header.load_le16(12))
  direction = try decode_direction(part)
  Label { puzzle: Puzzle { header, frame: Frame { width, height }, shadow_count }, direction }
}

fn decode_direction(part: [u8]) -> Direction? {
  claim never panics
  claim if result is some(direction) { starts_part(part, direction) }
  claim every direction: Direction {
    if starts_part(part, direction) { result == some(direction) }
  }

  Direction.of(i32.wrap(try part.le32(0)), try part.le32(4))
}

pub fn Head.part_start(self) -> Size { @header.size }
pub fn Head.sums_start(self) -> Int { @header.size + direction_size }

// The hash of a shadow's part, as far as its sums.
pub fn start_hash(direction: Direction) -> Hash {
  claim never panics
  claim result.input.size == 8 and starts_part(result.input, direction)

  var start = List.filled(direction_size, u8(0)), hash = Hash.new()
  start.store_le32(0, u32.wrap(direction.p))
  start.store_le32(4, u32(direction.q))
  hash.add(start)
  hash
}

// Judges a file of this head's puzzle by the hash of its shadow's part.
pub fn Head.accept(self, part: Hash) -> Label fails Flaw {
  claim never panics
  claim if succeeds { @label == result }
  claim if part.input.size < 1 << 60 {
    succeeds == (vouches_for(@header, part.input) and @label is not none)
  }

  if not lists_digest(@header, part.digest()) { fail :bad_sums }
  @label else fail :impossible
}

fn lists_digest(header: [u8], digest: Digest) -> Bool {
  proved require is_sealed(header)
  claim never panics
  claim result == lists(header, digest)

  for i in 0..Int(header.load_le16(12)) {
    start = digests_start + i * digest_size
    if header[start..start + digest_size] == digest { return true }
  }

  false
}

// The rest says what a good file is, for claims. It has its own numbers, from the top of this file.

// The file holds the shadow that the label names, with a sum for each line, and it isn't damaged.
pub spec fn is_intact(file: [u8], label: Label) -> Bool {
  header = label.puzzle.header
  is_head(file, file.size, label) and vouches_for(header, file[header.size..])
}

// The file has the picture's size, and its sums in the direction that the label names.
pub spec fn has_sums_of(file: [u8], label: Label, picture: Picture) -> Bool {
  start = label.puzzle.header.size + 8
  label.puzzle.frame == picture.frame
    and file.size == start + 4 * line_count(picture.frame, label.direction)
    and every line in 0..line_count(picture.frame, label.direction) {
      file.load_le32(start + 4 * line) == picture.sum(label.direction, line)
    }
}

// A file of this size that starts with these bytes has this label.
pub spec fn is_head(start: [u8], file_size: Int, label: Label) -> Bool {
  header = label.puzzle.header
  is_sealed(header)
    and start.size >= header.size
    and start[..header.size] == header
    and is_label(header, start[header.size..], label)
    and file_size == header.size + 8 + 4 * line_count(label.puzzle.frame, label.direction)
}

// The header is as long as its magic and its count of shadows say, and ends with the hash of all
// that's before that.
spec fn is_sealed(header: [u8]) -> Bool {
  if header.size < 14 { return false }
  end = 14 + 32 * number_at(header, 12) + size_of_colors(header)
  starts_as_shadow(header) and header.size == end + 32 and header[end..] == sha256_of(header[..end])
}

pub spec fn starts_as_shadow(file: [u8]) -> Bool { is_version(file, '1') or is_version(file, '2') }

spec fn is_version(file: [u8], digit: u8) -> Bool {
  file.size >= 8 and file[..7] == "MOJETTE".bytes and file[7] == digit
}

spec fn size_of_colors(header: [u8]) -> Int {
  if is_version(header, '2') { 768 } else { 0 }
}

pub spec fn header_size(meaning: Palette, shadow_count: Int) -> Int {
  46 + 32 * shadow_count + if meaning is :map { 0 } else { 768 }
}

pub spec fn has_palette(header: [u8], meaning: Palette) -> Bool {
  match meaning {
    :map => is_version(header, '1')
    :own(colors) => is_version(header, '2') and every value, color in colors {
      has_color(header, 14 + 32 * number_at(header, 12) + 3 * value, color)
    }
  }
}

spec fn has_color(bytes: [u8], at: Int, color: Color) -> Bool {
  0 <= at
    and at + 3 <= bytes.size
    and bytes[at] == color.red
    and bytes[at + 1] == color.green
    and bytes[at + 2] == color.blue
}

spec fn is_label(header: [u8], part: [u8], label: Label) -> Bool {
  puzzle = label.puzzle
  puzzle.header == header
    and puzzle.frame.width == number_at(header, 8)
    and puzzle.frame.height == number_at(header, 10)
    and puzzle.shadow_count == number_at(header, 12)
    and starts_part(part, label.direction)
}

pub spec fn starts_part(part: [u8], direction: Direction) -> Bool {
  part.size >= 8
    and part.load_le32(0) == direction.p.floor_mod(1 << 32)
    and part.load_le32(4) == direction.q
}

spec fn number_at(header: [u8], at: Int) -> Int {
  (header.get(at) else 0) + 256 * (header.get(at + 1) else 0)
}

// The part's hash is one of those that the header has for its shadows.
pub spec fn vouches_for(header: [u8], part: [u8]) -> Bool { lists(header, sha256_of(part)) }

spec fn lists(header: [u8], digest: [u8]) -> Bool {
  any i in 0..min(number_at(header, 12), (header.size - 46) / 32) {
    header[14 + 32 * i..46 + 32 * i] == digest
  }
}

pub spec fn is_header(header: [u8], frame: Frame, shadow_count: Int) -> Bool {
  is_sealed(header)
    and number_at(header, 8) == frame.width
    and number_at(header, 10) == frame.height
    and number_at(header, 12) == shadow_count
}

// The shadow's part of a picture's file.
pub spec fn part_of(picture: Picture, direction: Direction) -> List<u8> {
  opaque

  claim result.size == 8 + 4 * line_count(picture.frame, direction)
  claim every at, byte in result { byte == byte_of(word_of(picture, direction, at / 4), at % 4) }

  range_list(0, 8 + 4 * line_count(picture.frame, direction))
    .map(at => byte_of(word_of(picture, direction, at / 4), at % 4))
}

// Those of a part's bytes that are from `start` up to `end`.
pub spec fn stretch_of(picture: Picture, direction: Direction, start: Size, end: Size) -> List<u8> {
  part = part_of(picture, direction)
  part[min(min(start, end), part.size)..min(end, part.size)]
}

spec fn word_of(picture: Picture, direction: Direction, index: Int) -> Int {
  if index == 0 { return direction.p.floor_mod(1 << 32) }
  if index == 1 { direction.q } else { picture.sum(direction, index - 2) }
}

spec fn byte_of(word: Int, place: Int) -> u8 {
  opaque

  shifted = if place == 0 {
    word
  } else if place == 1 {
    word / 0x100
  } else if place == 2 {
    word / 0x1_0000
  } else {
    word / 0x100_0000
  }

  u8(shifted.floor_mod(256))
}

// What `make` writes is a file that isn't damaged, and it has the picture's sums.
pub proof fn made_files_are_good(puzzle: Puzzle, picture: Picture, direction: Direction) {
  require puzzle.frame == picture.frame, is_header(puzzle.header, puzzle.frame, puzzle.shadow_count)
  require vouches_for(puzzle.header, part_of(picture, direction))

  spec file = puzzle.header + part_of(picture, direction)
  claim is_intact(file, Label { puzzle, direction })
    and has_sums_of(file, Label { puzzle, direction }, picture)

  (part, start) = (part_of(picture, direction), puzzle.header.size)
  part_has_its_words(picture, direction, 0)
  part_has_its_words(picture, direction, 1)
  prove every line in 0..line_count(picture.frame, direction) {
    file.load_le32(start + 8 + 4 * line) == picture.sum(direction, line)
  } by {
    part_has_its_words(picture, direction, line + 2)
  }
}
