import ./models/plain_png { chunk }

// Each chunk's body is its place in the file.
fn file_of(kinds: Str) -> List<u8> {
  var file = copy signature
  for at, kind in kinds.words().list() {
    file.extend(chunk(kind, if kind == "IEND" { "" } else { "{at}" }))
  }

  file
}

const sample = "IHDR gAMA PLTE tRNS IDAT IDAT tEXt IEND"

test "the pixels' chunks are joined, and comments and what follows the end are skipped" {
  file = file_of(sample) + [1, 2, 3]
  expect split(file)
    == Chunks { header: "0", colors: "2".bytes, transparency: "3".bytes, compressed: ['4', '5'] }
}

test "a file that's cut short anywhere, or has any bit flipped, is refused" {
  file = file_of(sample)
  for at in 0..file.size {
    if at >= signature.size { expect split(file[..at]) fails :cut_short }
    for bit in 0..8 {
      var flipped = copy file
      flipped[at] ^= u8(1) << bit
      expect split(flipped) fails _
    }
  }
}

fn flaw_of(kinds: Str) -> Flaw? {
  _ = split(file_of(kinds)) catch flaw { return flaw }
  none
}

test flaw_of {
  "IHDR IDAT IEND"           => none
  "gAMA IHDR IDAT IEND"      => :bad_header
  "IHDR IEND"                => :bad_chunks
  "IHDR IHDR IDAT IEND"      => :bad_chunks
  "IHDR PLTE PLTE IDAT IEND" => :bad_chunks
  "IHDR tRNS PLTE IDAT IEND" => :bad_chunks
  "IHDR tRNS tRNS IDAT IEND" => :bad_chunks
  "IHDR IDAT PLTE IEND"      => :bad_chunks
  "IHDR IDAT tRNS IEND"      => :bad_chunks
  "IHDR IDAT tEXt IDAT IEND" => :bad_chunks
  "IHDR 1234 IDAT IEND"      => :bad_chunks
  "IHDR CgBI IDAT IEND"      => :unknown_chunk
}
