// Admits files to a hand, by their heads alone.
part of gathering

// A file whose head has been read.
type Glance { source: Source, head: Head }

// A file that has been admitted, and the direction that its head gives.
type Entry { file: Given, source: Source, direction: Direction }

// Files whose heads agree. Nothing that they say can be trusted until `verify` has read the rest.
type Hand { head: Head, collection: Collection, entries: List<Entry> }
  claim @head.label is some(label) and label.puzzle == @collection.puzzle
  claim @entries.size > 0
    and every entry in @entries { @collection.directions.has(entry.direction) }
  claim every direction in @collection.directions {
    any entry in @entries { entry.direction == direction }
  }

// If a file's head is wrong, the files before it are verified, so that it's the first bad one
// that's named.
fn Hand.new(files: [Given]) -> Hand {
  require not files.is_empty()
  claim never panics
  claim if succeeds { result.is_of(files) }
  claim every puzzle: Puzzle {
    if are_good(files, puzzle) { never fails Refusal }
  }

  first = glance_at(files[0])
  label = first.head.label else first.examine(files[0])
  entry = Entry { file: files[0], source: take first.source, direction: label.direction }
  var hand = Hand { head: first.head, collection: Collection.new(label), entries: [entry] }
  for index in 1..files.size {
    invariant hand.is_of(files[..index])

    hand.add(files[index]) catch e {
      prove hand.is_of(files[..index])
      prove every puzzle: Puzzle {
        if are_good(files, puzzle) { puzzle == hand.collection.puzzle }
      }

      hand.verify(none) catch earlier {
        prove hand.is_of(files[..index])
        prove every puzzle: Puzzle {
          if are_good(files, puzzle) { hand.is_good() }
        }

        fail earlier
      }

      fail e
    }
  }

  hand
}

fn Hand.add(edit self, file: Given) {
  claim never panics
  claim @collection.puzzle == old @collection.puzzle
  claim if succeeds {
    held = old @entries.size
    @entries.size == held + 1
      and identical(@entries[..held], old @entries)
      and @entries[held].file == file
      and @entries[held].is_glanced(@collection.puzzle)
  }

  claim if fails { identical(self, old self) }
  claim if is_good(file, old @collection.puzzle) { never fails Refusal }

  glance = glance_at(file)
  label = glance.head.label else glance.examine(file)
  @collection.add(label) catch collection.OtherPuzzle(_) {
    _ = glance.examine(file)
    fail Refusal { message: "{file.name} and {@entries[0].file.name} belong to different puzzles" }
  }

  @entries.push(Entry { file, source: take glance.source, direction: label.direction })
}

fn glance_at(file: Given) -> Glance {
  claim never panics
  claim every contents: List<u8> {
    if succeeds and file.holds(contents) and result.head.label is some(label) {
      result.source.leads_to(file, contents) and is_head(contents, contents.size, label)
    }
  }

  claim every contents: List<u8> {
    every label: Label {
      if file.holds(contents) and is_head(contents, contents.size, label) {
        fails io.Error or (succeeds and result.head.label == some(label))
      }
    }
  }

  source = if io.stat(file.path) is some(stat) and stat.kind is :file {
    Source.on_disk(file.path)
  } else {
    Source.kept(sources.read_stream(file.path))
  }

  head = read_head(source.open()) catch Flaw(flaw) { fail refusal(file, flaw) }
  Glance { source, head }
}

fn read_head(opened: OpenSource) -> Head {
  claim never panics
  claim every contents: List<u8> {
    if succeeds and opened.holds(contents) and result.label is some(label) {
      is_head(contents, contents.size, label)
    }
  }

  // A good file's head is always read back.
  claim every contents: List<u8> {
    every label: Label {
      if opened.holds(contents) and is_head(contents, contents.size, label) {
        fails io.Error or (succeeds and result.label == some(label))
      }
    }
  }

  size = opened.size()
  start = opened.first_bytes(shadow_file.head_size(opened.first_bytes(shadow_file.digests_start)))

  shadow_file.decode_head(start, size)
}

// Hashes the whole file, and returns its label. This is for a file that's about to be refused,
// since being damaged comes before any other reason.
fn Glance.examine(self, file: Given) -> Label {
  claim never panics
  claim if succeeds { @head.label == result }

  opened = @source.open()
  var hash = Hash.new(), at = @head.part_start(), buffer = List.filled(piece_size, u8(0))
  loop {
    size = opened.read_at(at, edit buffer)
    if size == 0 { break }
    hash.add(buffer[..size])
    at = Size.of(at + size) else fail io.error(file.path, :too_large)
  }

  @head.accept(hash) catch flaw { fail refusal(file, flaw) }
}

// The rest says what admitting has found out, for claims.

// There's an entry for each file, which has the direction and the puzzle that its head says.
spec fn Hand.is_of(self, files: [Given]) -> Bool {
  @entries.size == files.size and every index, entry in @entries {
    entry.file == files[index] and entry.is_glanced(@collection.puzzle)
  }
}

spec fn Entry.is_glanced(self, puzzle: Puzzle) -> Bool {
  every contents: List<u8> {
    if @file.holds(contents) {
      @source.leads_to(@file, contents)
        and is_head(contents, contents.size, Label { puzzle, direction: @direction })
    }
  }
}
