// Hashes several files at once, which is where most of the program's time goes.
//
// Each round of SHA-256 waits for the one before. If a core takes short turns at a few hashes, it
// works on one while another waits, and gets through up to a third more.
import sha256 { Sha256 }

pub type Digest = [u8; 32]

const block_size = 64
const turn_size = 2 * block_size
const largest_group = 4

// Adds each piece to its own hash. Hashing leaves the way to memory idle, so after every turn this
// calls `meanwhile`, which can ask for a little of what will be needed next.
pub fn add_each(edit hashes: [Sha256], pieces: [[u8]], meanwhile: fn()) {
  require hashes.size == pieces.size

  // A hash copies whatever isn't a whole block, so each is first brought to the end of one.
  var rests = List<[u8]>()
  for i, piece in pieces {
    lead = min((-hashes[i].size()).floor_mod(block_size), piece.size)
    hashes[i].add(piece[..lead])
    rests.push(piece[lead..])
  }

  for at in 0..(rests.map(rest => rest.size).max() else 0) by turn_size {
    for i, rest in rests {
      if at < rest.size { hashes[i].add(rest[at..min(at + turn_size, rest.size)]) }
      meanwhile()
    }
  }
}

// The files from `start` up to `end`, which one core hashes together.
pub data Group { start: Size, end: Size } where start <= end

// Shares out the files, so that every core gets about as many.
pub fn groups(file_count: Size, core_count: Size) -> List<Group> {
  require 1 <= core_count <= 256, file_count <= 1 << 48
  claim never panics
  claim every group in result { group.end <= file_count }
  claim every index in 0..file_count {
    any group in result { group.start <= index < group.end }
  }

  count = min(file_count, file_count.ceil_div(largest_group).round_up(core_count))
  var found = List<Group>(), start: Size = 0
  for i in 0..count {
    invariant start <= file_count and (i < count or start == file_count)
    invariant every index in 0..start {
      any group in found { group.start <= index < group.end }
    }

    end = start + (file_count - start) / (count - i)
    found.push(Group { start, end })
    start = end
  }

  found
}
