// Reads the whole of each file in a hand, to check its hash, and any view against its sums.
part of gathering

// What reading the whole of a file showed.
data Reading { file: Given, hash: Hash, could_be_cast: Bool }

// Refuses the first file whose sums are damaged, and then a view that couldn't cast them all.
fn Hand.verify(self, peeled: read View?) {
  proved require if peeled is some(view) { @can_check(view) }
  claim never uses files except [files.read]
  claim never panics
  claim if succeeds {
    every entry in @entries { entry.is_verified(@collection.puzzle, peeled) }
  }

  claim if fails Refusal and peeled is none { not @is_good() }

  groups = hashing.groups(@entries.size, cores.count())
  readings = cores.map(groups, group => @read_all(group, peeled))
  prove every number, group in groups { readings[number].size == group.end - group.start }
  prove every number, group in groups {
    every index, reading in readings[number] {
      reading.is_of(@entries[group.start + index], @collection.puzzle, peeled)
    }
  }

  prove every number, group in groups {
    every index, reading in readings[number] {
      if @entries[group.start + index].is_good(@collection.puzzle) {
        reading.is_listed_in(@head)
          and reading.hash.input.size < 1 << 60
          and (reading.could_be_cast or peeled is not none)
      }
    }
  }

  for number, some_files in readings {
    invariant every done in 0..number {
      every reading in readings[done] { reading.is_listed_in(@head) }
    }

    for index, reading in some_files {
      invariant every earlier in some_files[..index] { earlier.is_listed_in(@head) }

      _ = @head.accept(reading.hash) catch flaw { fail refusal(reading.file, flaw) }
    }
  }

  if not readings.all(some_files => some_files.all(reading => reading.could_be_cast)) {
    fail Refusal { message: "these files are damaged: no picture casts all of their shadows" }
  }

  prove every number, group in groups {
    every index in group.start..group.end {
      reading = readings[number][index - group.start]
      reading.is_listed_in(@head)
        and reading.could_be_cast
        and reading.is_of(@entries[index], @collection.puzzle, peeled)
    }
  }
}

// Reads a few files side by side, in pieces that are whole bundles.
fn Hand.read_all(self, group: hashing.Group, peeled: read View?) -> List<Reading> {
  proved require group.end <= @entries.size, if peeled is some(view) { @can_check(view) }
  claim never panics
  claim if succeeds {
    result.size == group.end - group.start and every index, reading in result {
      reading.is_of(@entries[group.start + index], @collection.puzzle, peeled)
    }
  }

  entries = @entries[group.start..group.end]
  grid = peeled?.grid else Grid(@collection.puzzle.frame, @collection.directions)
  var scans = List<Scan>(), hashes = List<Hash>()
  for index, entry in entries {
    invariant scans.size == index and hashes.size == index
    invariant every done, scan in scans {
      @is_scan_of(scan, entries[done], peeled) and scan.is_new()
    }

    invariant every done, hash in hashes {
      hash.input.size == 8 and shadow_file.starts_part(hash.input, entries[done].direction)
    }

    scans.push(Scan(entry.source.open(), @head.sums_start(), grid, entry.direction, peeled))
    hashes.push(shadow_file.start_hash(entry.direction))
  }

  scanning.read_to_end(edit scans, edit hashes, peeled)
  List.filled_by(entries.size, i => Reading {
    file: entries[i].file,
    hash: hashes[i],
    could_be_cast: scans[i].could_be_cast,
  })
}

// The rest says what verifying needs and what it shows, for claims.

spec fn Hand.can_check(self, peeled: View) -> Bool {
  checking.has_clean_blanks(peeled)
    and peeled.grid.frame == @collection.puzzle.frame
    and every direction in @collection.directions { peeled.grid.suits(direction) }
}

// The file isn't damaged, and the view, if there is one, could have cast its sums.
spec fn Entry.is_verified(self, puzzle: Puzzle, peeled: read View?) -> Bool {
  label = Label { puzzle, direction: @direction }
  every contents: List<u8> {
    if @source.holds(contents) and is_head(contents, contents.size, label) {
      is_intact(contents, label) and if peeled is some(view) { allows_file(view, contents, label) }
    }
  }
}

spec fn allows_file(view: View, contents: [u8], label: Label) -> Bool {
  start = label.puzzle.header.size + 8
  lines = line_count(label.puzzle.frame, label.direction)
  start <= contents.size and checking.allows_all(view, label.direction, 0, lines, contents[start..])
}

spec fn Hand.is_good(self) -> Bool {
  every entry in @entries { entry.is_good(@collection.puzzle) }
}

spec fn Entry.is_good(self, puzzle: Puzzle) -> Bool {
  any contents: List<u8> {
    @source.holds(contents) and is_intact(contents, Label { puzzle, direction: @direction })
  }
}

spec fn Reading.is_listed_in(self, head: Head) -> Bool {
  @hash.input.size >= 1 << 60 or shadow_file.vouches_for(head.header, @hash.input)
}

spec fn Reading.is_of(self, entry: Entry, puzzle: Puzzle, peeled: read View?) -> Bool {
  label = Label { puzzle, direction: entry.direction }
  every contents: List<u8> {
    if entry.source.holds(contents) and is_head(contents, contents.size, label) {
      @hash.input == contents[puzzle.header.size..]
        and (@could_be_cast or peeled is not none)
        and if @could_be_cast and peeled is some(view) { allows_file(view, contents, label) }
    }
  }
}

spec fn Hand.is_scan_of(self, scan: Scan, entry: Entry, peeled: read View?) -> Bool {
  scan.opened.is_of(entry.source)
    and scan.sums_start == @head.header.size + 8
    and scan.grid.frame == @collection.puzzle.frame
    and scan.direction == entry.direction
    and identical(scan.view, peeled)
}
