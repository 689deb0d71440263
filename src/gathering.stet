// Reads the files that a player has gathered, a piece at a time, on all cores.
import cores
import io
import ./bundles { Grid }
import ./certainty
import ./checking
import ./collection { Collection }
import ./geometry { Direction, line_count }
import ./hashing { Hash }
import ./mojette { Picture }
import ./peeling { Spot }
import ./plan { Plan }
import ./scanning { Scan, piece_size }
import ./shadow_file { Flaw, Head, Label, Puzzle, has_sums_of, is_head, is_intact }
import ./sources { Given, OpenSource, Source }
import ./view { View }

// A file is damaged or belongs to another puzzle.
pub data Refusal { message: Text }

// A file whose head has been read.
type Glance { source: Source, head: Head }

fn glance_at(file: Given) -> Glance {
  claim never panics
  claim every contents: List<u8> {
    if succeeds and file.holds(contents) and result.head.label is some(label) {
      result.source.leads_to(file, contents) and is_head(contents, contents.size, label)
    }
  }

  claim every contents: List<u8> {
    every label: Label {
      if file.holds(contents) and is_head(contents, contents.size, label) {
        fails io.Error or (succeeds and result.head.label == some(label))
      }
    }
  }

  source = if io.stat(file.path) is some(stat) and stat.kind is :file {
    Source.on_disk(file.path)
  } else {
    Source.kept(sources.read_stream(file.path))
  }

  head = read_head(source.open()) catch Flaw(flaw) { fail refusal(file, flaw) }
  Glance { source, head }
}

fn read_head(opened: OpenSource) -> Head {
  claim never panics
  claim every contents: List<u8> {
    if succeeds and opened.holds(contents) and result.label is some(label) {
      is_head(contents, contents.size, label)
    }
  }

  // A good file's head is always read back.
  claim every contents: List<u8> {
    every label: Label {
      if opened.holds(contents) and is_head(contents, contents.size, label) {
        fails io.Error or (succeeds and result.label == some(label))
      }
    }
  }

  size = opened.size()
  start = opened.first_bytes(shadow_file.head_size(opened.first_bytes(shadow_file.digests_start)))

  shadow_file.decode_head(start, size)
}

fn refusal(file: Given, flaw: Flaw) -> Refusal { Refusal { message: "{file.name} {flaw.message}" } }

// Hashes the whole file, and returns its label. This is for a file that's about to be refused,
// since being damaged comes before any other reason.
fn Glance.examine(self, file: Given) -> Label {
  claim never panics
  claim if succeeds { @head.label == result }

  opened = @source.open()
  var hash = Hash.new(), at = @head.part_start(), buffer = List.filled(piece_size, u8(0))
  loop {
    size = opened.read_at(at, edit buffer)
    if size == 0 { break }
    hash.add(buffer[..size])
    at = Size.of(at + size) else fail io.error(file.path, :too_large)
  }

  @head.accept(hash) catch flaw { fail refusal(file, flaw) }
}

// One of the files.
type Entry { file: Given, source: Source, direction: Direction }

// Files whose heads agree. Nothing that they say can be trusted until `verify` has read the rest.
type Hand { head: Head, collection: Collection, entries: List<Entry> }
  claim @head.label is some(label) and label.puzzle == @collection.puzzle
  claim @entries.size > 0
    and every entry in @entries { @collection.directions.has(entry.direction) }
  claim every direction in @collection.directions {
    any entry in @entries { entry.direction == direction }
  }

spec fn Entry.is_glanced(self, puzzle: Puzzle) -> Bool {
  every contents: List<u8> {
    if @file.holds(contents) {
      @source.leads_to(@file, contents)
        and is_head(contents, contents.size, Label { puzzle, direction: @direction })
    }
  }
}

// There's an entry for each file, which has the direction and the puzzle that its head says.
spec fn Hand.is_of(self, files: [Given]) -> Bool {
  @entries.size == files.size and every index, entry in @entries {
    entry.file == files[index] and entry.is_glanced(@collection.puzzle)
  }
}

// If a file's head is wrong, the files before it are verified, so that it's the first bad one
// that's named.
fn Hand.new(files: [Given]) -> Hand {
  require not files.is_empty()
  claim never panics
  claim if succeeds { result.is_of(files) }
  claim every puzzle: Puzzle {
    if are_good(files, puzzle) { never fails Refusal }
  }

  first = glance_at(files[0])
  label = first.head.label else first.examine(files[0])
  entry = Entry { file: files[0], source: take first.source, direction: label.direction }
  var hand = Hand { head: first.head, collection: Collection.new(label), entries: [entry] }
  for index in 1..files.size {
    invariant hand.is_of(files[..index])

    hand.add(files[index]) catch e {
      prove hand.is_of(files[..index])
      prove every puzzle: Puzzle {
        if are_good(files, puzzle) { puzzle == hand.collection.puzzle }
      }

      hand.verify(none) catch earlier {
        prove hand.is_of(files[..index])
        prove every puzzle: Puzzle {
          if are_good(files, puzzle) { hand.is_good() }
        }

        fail earlier
      }

      fail e
    }
  }

  hand
}

fn Hand.add(edit self, file: Given) {
  claim never panics
  claim @collection.puzzle == old @collection.puzzle
  claim if succeeds {
    held = old @entries.size
    @entries.size == held + 1
      and identical(@entries[..held], old @entries)
      and @entries[held].file == file
      and @entries[held].is_glanced(@collection.puzzle)
  }

  claim if fails { identical(self, old self) }
  claim if is_good(file, old @collection.puzzle) { never fails Refusal }

  glance = glance_at(file)
  label = glance.head.label else glance.examine(file)
  @collection.add(label) catch collection.OtherPuzzle(_) {
    _ = glance.examine(file)
    fail Refusal { message: "{file.name} and {@entries[0].file.name} belong to different puzzles" }
  }

  @entries.push(Entry { file, source: take glance.source, direction: label.direction })
}

// Each file is an undamaged shadow of the collection's puzzle, and the collection has just their
// directions.
pub spec fn make_up(files: [Given], gathered: Collection) -> Bool {
  (every file in files {
    any direction in gathered.directions { holds_intact(file, gathered.puzzle, direction) }
  })
    and every direction in gathered.directions {
      any file in files { holds_intact(file, gathered.puzzle, direction) }
    }
}

spec fn holds_intact(file: Given, puzzle: Puzzle, direction: Direction) -> Bool {
  every contents: List<u8> {
    if file.holds(contents) { is_intact(contents, Label { puzzle, direction }) }
  }
}

// Each file is an undamaged shadow of this puzzle.
pub spec fn are_good(files: [Given], puzzle: Puzzle) -> Bool {
  every file in files { is_good(file, puzzle) }
}

spec fn is_good(file: Given, puzzle: Puzzle) -> Bool {
  any contents: List<u8> {
    file.holds(contents)
      and any direction: Direction { is_intact(contents, Label { puzzle, direction }) }
  }
}

// Returns the files' collection, unless one of them has to be refused.
pub fn gather(files: [Given]) -> Collection {
  require not files.is_empty()
  claim never uses files except [files.read]
  claim never panics
  claim if succeeds { make_up(files, result) }
  claim every puzzle: Puzzle {
    if are_good(files, puzzle) { never fails Refusal }
  }

  hand = Hand(files)
  hand.verify(none) catch e {
    prove every puzzle: Puzzle {
      if are_good(files, puzzle) { hand.is_good() }
    }

    fail e
  }

  prove every entry in hand.entries {
    holds_intact(entry.file, hand.collection.puzzle, entry.direction)
  }

  hand.collection
}

// A view that has been peeled from sums that weren't hashed, so it's not to be shown until `verify`
// succeeds. That checks it against the very bytes that it hashes, which include all of those sums.
pub type Proposal { hand: Hand, pub readonly view: View, plan: ProofOnly<Plan> }
  claim @hand.can_check(@view) and @view.grid == @plan.grid and @view.known == @plan.known
  claim every direction in @plan.directions { @hand.collection.directions.has(direction) }
  claim @view.shows_all()
    == geometry.are_enough(@hand.collection.puzzle.frame, @hand.collection.directions)

pub fn Proposal.new(files: [Given]) -> Proposal {
  claim never uses files except [files.read]
  claim if succeeds { result.is_of(files) }

  hand = Hand(files)
  plan = Plan(hand.collection.puzzle.frame, hand.collection.directions)
  var peeled = hand.read_spots(plan)
  peeling.peel(plan, edit peeled)
  if hand.collection.is_enough() != peeled.is_complete() {
    panic("peeling finishes exactly when Katz's criterion is met")
  }

  if not checking.blanks_are_clean(peeled) { panic("peeling leaves 0 where it finds no pixel") }
  Proposal { hand, view: peeled, plan: proof_only(plan) }
}

pub fn Proposal.collection(self) -> read Collection { @hand.collection }

pub fn Proposal.verify(self) {
  claim never panics
  claim if succeeds { @is_verified() }

  @hand.verify(@view)
  prove every picture: Picture {
    if @hand.has_shadows_of(picture) { @view.agrees_with(picture) }
  } by {
    prove every entry in @hand.entries {
      certainty.allows_shadow(@view, picture, entry.direction)
    } by {
      label = Label { puzzle: @hand.collection.puzzle, direction: entry.direction }
      prove every contents: List<u8> {
        if allows_file(@view, contents, label) and has_sums_of(contents, label, picture) {
          certainty.allows_shadow(@view, picture, entry.direction)
        }
      }
    }

    certainty.known_pixels_are_right(@view, @plan, picture)
  }
}

// `new` reads the files' heads and `verify` reads the rest, so each can say only its half. A caller
// of both can prove `make_up` and `is_true_to`.
pub spec fn Proposal.is_of(self, files: [Given]) -> Bool { @hand.is_of(files) }

pub spec fn Proposal.is_verified(self) -> Bool {
  (every entry in @hand.entries { entry.is_verified(@hand.collection.puzzle, @view) })
    and every picture: Picture {
      if @hand.has_shadows_of(picture) { @view.agrees_with(picture) }
    }
}

// These two are steps on the way from those to `make_up` and `is_true_to`.
pub spec fn Proposal.has_intact_files(self) -> Bool {
  every entry in @hand.entries {
    holds_intact(entry.file, @hand.collection.puzzle, entry.direction)
  }
}

pub spec fn Proposal.has_shadows_of(self, picture: Picture) -> Bool {
  @hand.has_shadows_of(picture)
}

spec fn Hand.has_shadows_of(self, picture: Picture) -> Bool {
  every entry in @entries { entry.is_shadow_of(@collection.puzzle, picture) }
}

spec fn Entry.is_shadow_of(self, puzzle: Puzzle, picture: Picture) -> Bool {
  label = Label { puzzle, direction: @direction }
  any contents: List<u8> {
    @source.holds(contents)
      and is_head(contents, contents.size, label)
      and has_sums_of(contents, label, picture)
  }
}

// Whichever picture cast the shadows in these files, each pixel that the view shows is its pixel.
pub spec fn is_true_to(view: View, files: [Given]) -> Bool {
  every picture: Picture {
    if every file in files { holds_shadow_of(file, picture) } { view.agrees_with(picture) }
  }
}

pub spec fn holds_shadow_of(file: Given, picture: Picture) -> Bool {
  any contents: List<u8> {
    file.holds(contents) and every label: Label {
      if is_head(contents, contents.size, label) { has_sums_of(contents, label, picture) }
    }
  }
}

// Reading this many bytes that aren't wanted takes about as long as starting another read.
const largest_gap = 4096

// About how many pixels a core picks out before they're placed.
const job_size = 128 * 1024

// Some of the spots of one shadow.
data Job { shadow: Size, start: Size, end: Size }

fn Hand.read_spots(self, plan: Plan) -> View {
  claim if succeeds { result.grid == plan.grid and result.known == plan.known }

  spots = peeling.spots(plan)
  originals = plan.directions.map(direction => {
    @entries.find_where(entry => entry.direction == direction)
      else panic("a file has each direction")
  })

  per_job = job_size.ceil_div(plan.grid.lanes)
  var jobs = List<Job>()
  for shadow, list in spots {
    for start in 0..list.size by per_job {
      jobs.push(Job { shadow, start, end: min(start + per_job, list.size) })
    }
  }

  var placed = View.blank(plan.grid, plan.known)
  for batch in jobs.chunks(8 * cores.count()) {
    found = cores.map(batch, job => {
      wanted = spots[job.shadow][job.start..job.end]
      opened = @entries[originals[job.shadow]].source.open()
      lowest = @pick(opened, plan.grid, plan.directions[job.shadow], wanted)
      peeling.Picked { spots: wanted, lowest }
    })

    peeling.place(found, edit placed)
  }

  placed
}

// Reads the spots' bundles, taking those that are close together in one read.
fn Hand.pick(
  self,
  opened: OpenSource,
  grid: Grid,
  direction: Direction,
  spots: [Spot],
) -> List<u8> {
  var lowest = List<u8>(), buffer = List<u8>(), first = 0
  lowest.reserve(spots.size * grid.lanes)
  while first < spots.size {
    start = 4 * spots[first].line(grid, direction)
    var end = start + 4 * grid.lanes, count = 1
    while first + count < spots.size and end - start < piece_size {
      next = 4 * spots[first + count].line(grid, direction)
      if next - end > largest_gap { break }
      (end, count) = (next + 4 * grid.lanes, count + 1)
    }

    // The file's last bundle may be short. If more than that is missing, `verify` will say so.
    buffer.grow_to(end - start, 0)
    _ = opened.read_at(@head.sums_start() + start, edit buffer[..end - start])
    peeling.pick(grid, direction, spots[first..first + count], buffer[..end - start], edit lowest)
    first += count
  }

  lowest
}

spec fn Hand.can_check(self, peeled: View) -> Bool {
  checking.has_clean_blanks(peeled)
    and peeled.grid.frame == @collection.puzzle.frame
    and every direction in @collection.directions { peeled.grid.suits(direction) }
}

// The file isn't damaged, and the view, if there is one, could have cast its sums.
spec fn Entry.is_verified(self, puzzle: Puzzle, peeled: read View?) -> Bool {
  label = Label { puzzle, direction: @direction }
  every contents: List<u8> {
    if @source.holds(contents) and is_head(contents, contents.size, label) {
      is_intact(contents, label) and if peeled is some(view) { allows_file(view, contents, label) }
    }
  }
}

spec fn allows_file(view: View, contents: [u8], label: Label) -> Bool {
  start = label.puzzle.header.size + 8
  lines = line_count(label.puzzle.frame, label.direction)
  start <= contents.size and checking.allows_all(view, label.direction, 0, lines, contents[start..])
}

spec fn Hand.is_good(self) -> Bool {
  every entry in @entries { entry.is_good(@collection.puzzle) }
}

spec fn Entry.is_good(self, puzzle: Puzzle) -> Bool {
  any contents: List<u8> {
    @source.holds(contents) and is_intact(contents, Label { puzzle, direction: @direction })
  }
}

// Refuses the first file whose sums are damaged, and then a view that couldn't cast them all.
fn Hand.verify(self, peeled: read View?) {
  proved require if peeled is some(view) { @can_check(view) }
  claim never uses files except [files.read]
  claim never panics
  claim if succeeds {
    every entry in @entries { entry.is_verified(@collection.puzzle, peeled) }
  }

  claim if fails Refusal and peeled is none { not @is_good() }

  groups = hashing.groups(@entries.size, cores.count())
  readings = cores.map(groups, group => @read_all(group, peeled))
  prove every number, group in groups { readings[number].size == group.end - group.start }
  prove every number, group in groups {
    every index, reading in readings[number] {
      reading.is_of(@entries[group.start + index], @collection.puzzle, peeled)
    }
  }

  prove every number, group in groups {
    every index, reading in readings[number] {
      if @entries[group.start + index].is_good(@collection.puzzle) {
        reading.is_listed_in(@head)
          and reading.hash.input.size < 1 << 60
          and (reading.could_be_cast or peeled is not none)
      }
    }
  }

  for number, some_files in readings {
    invariant every done in 0..number {
      every reading in readings[done] { reading.is_listed_in(@head) }
    }

    for index, reading in some_files {
      invariant every earlier in some_files[..index] { earlier.is_listed_in(@head) }

      _ = @head.accept(reading.hash) catch flaw { fail refusal(reading.file, flaw) }
    }
  }

  if not readings.all(some_files => some_files.all(reading => reading.could_be_cast)) {
    fail Refusal { message: "these files are damaged: no picture casts all of their shadows" }
  }

  prove every number, group in groups {
    every index in group.start..group.end {
      reading = readings[number][index - group.start]
      reading.is_listed_in(@head)
        and reading.could_be_cast
        and reading.is_of(@entries[index], @collection.puzzle, peeled)
    }
  }
}

// What reading the whole of a file showed.
data Reading { file: Given, hash: Hash, could_be_cast: Bool }

spec fn Reading.is_listed_in(self, head: Head) -> Bool {
  @hash.input.size >= 1 << 60 or shadow_file.vouches_for(head.header, @hash.input)
}

spec fn Reading.is_of(self, entry: Entry, puzzle: Puzzle, peeled: read View?) -> Bool {
  label = Label { puzzle, direction: entry.direction }
  every contents: List<u8> {
    if entry.source.holds(contents) and is_head(contents, contents.size, label) {
      @hash.input == contents[puzzle.header.size..]
        and (@could_be_cast or peeled is not none)
        and if @could_be_cast and peeled is some(view) { allows_file(view, contents, label) }
    }
  }
}

// Reads a few files side by side, in pieces that are whole bundles.
fn Hand.read_all(self, group: hashing.Group, peeled: read View?) -> List<Reading> {
  proved require group.end <= @entries.size, if peeled is some(view) { @can_check(view) }
  claim never panics
  claim if succeeds {
    result.size == group.end - group.start and every index, reading in result {
      reading.is_of(@entries[group.start + index], @collection.puzzle, peeled)
    }
  }

  entries = @entries[group.start..group.end]
  grid = peeled?.grid else Grid(@collection.puzzle.frame, @collection.directions)
  var scans = List<Scan>(), hashes = List<Hash>()
  for index, entry in entries {
    invariant scans.size == index and hashes.size == index
    invariant every done, scan in scans {
      @is_scan_of(scan, entries[done], peeled) and scan.is_new()
    }

    invariant every done, hash in hashes {
      hash.input.size == 8 and shadow_file.starts_part(hash.input, entries[done].direction)
    }

    scans.push(Scan(entry.source.open(), @head.sums_start(), grid, entry.direction, peeled))
    hashes.push(shadow_file.start_hash(entry.direction))
  }

  scanning.read_to_end(edit scans, edit hashes, peeled)
  List.filled_by(entries.size, i => Reading {
    file: entries[i].file,
    hash: hashes[i],
    could_be_cast: scans[i].could_be_cast,
  })
}

spec fn Hand.is_scan_of(self, scan: Scan, entry: Entry, peeled: read View?) -> Bool {
  scan.opened.is_of(entry.source)
    and scan.sums_start == @head.header.size + 8
    and scan.grid.frame == @collection.puzzle.frame
    and scan.direction == entry.direction
    and identical(scan.view, peeled)
}
