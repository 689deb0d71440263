// Hashes several files at once, which is where most of the program's time goes.
//
// Each round of SHA-256 waits for the one before. If a core takes short turns at a few hashes, it
// works on one while another waits, and gets through up to a third more.
import sha256 { Sha256, sha256_of }

pub type Digest = [u8; 32]

const block_size = 64
const turn_size = 2 * block_size
const largest_group = 4

// Files are made, read and hashed a piece at a time. A piece of each of a few fits in a core's
// cache.
pub const piece_size = 128 * 1024

// A SHA-256 hash, which for proofs remembers what it has been given.
pub type Hash { state: Sha256, pub readonly input: ProofOnly<List<u8>> }
  claim @input.size >= 1 << 60 or @state.has_input(@input)

pub fn Hash.new() -> Hash {
  claim result.input == []

  Hash { state: Sha256.new(), input: proof_only([]) }
}

pub inline fn Hash.add(edit self, bytes: [u8]) {
  claim @input == old @input + bytes

  @state.add(bytes)
  @input = proof_only(@input + bytes)
}

pub fn Hash.digest(self) -> Digest {
  claim if @input.size < 1 << 60 { result == sha256_of(@input) }

  @state.digest()
}

// Adds each piece to its own hash. Hashing leaves the way to memory idle, so after every turn this
// calls `meanwhile`, which can ask for a little of what will be needed next.
pub fn add_each(edit hashes: [Hash], pieces: [[u8]], meanwhile: fn()) {
  require hashes.size == pieces.size
  claim every i, hash in hashes { hash.input == (old hashes)[i].input + pieces[i] }

  // A hash copies whatever isn't a whole block, so each is first brought to the end of one.
  var rests = List<[u8]>(), longest = 0
  for i, piece in pieces {
    invariant rests.size == i and every rest in rests { rest.size <= longest }
    invariant every j, hash in hashes {
      hash.input + (if j < i { rests[j] } else { pieces[j] }) == (old hashes)[j].input + pieces[j]
    }

    lead = min((block_size - hashes[i].state.size().floor_mod(block_size)) % block_size, piece.size)
    hashes[i].add(piece[..lead])
    rests.push(piece[lead..])
    longest = max(longest, piece.size - lead)
  }

  spec led = hashes
  var at: Size = 0
  while at < longest {
    for i, rest in rests {
      invariant every j, hash in hashes {
        hash.input
          == led[j].input + rests[j][..min(if j < i { at + turn_size } else { at }, rests[j].size)]
      }

      if at < rest.size { hashes[i].add(rest[at..min(at + turn_size, rest.size)]) }
      meanwhile()
    }

    at += turn_size
  }
}

// The files from `start` up to `end`, which one core hashes together.
pub data Group { start: Size, end: Size } where start <= end

// Shares out the files, so that every core gets about as many.
pub fn groups(file_count: Size, core_count: Size) -> List<Group> {
  require 1 <= core_count <= 256, file_count <= 1 << 48
  claim never panics
  claim every group in result { group.end <= file_count }
  claim every index in 0..file_count {
    any group in result { group.start <= index < group.end }
  }

  count = min(file_count, file_count.ceil_div(largest_group).round_up(core_count))
  var found = List<Group>(), start: Size = 0
  for i in 0..count {
    invariant start <= file_count and (i < count or start == file_count)
    invariant every index in 0..start {
      any group in found { group.start <= index < group.end }
    }

    end = start + (file_count - start) / (count - i)
    found.push(Group { start, end })
    start = end
  }

  found
}
