// Reads the files that a player has gathered, a piece at a time, on all cores.
import cores
import io
import ./bundles { Grid }
import ./checking
import ./collection { Collection }
import ./geometry { Direction }
import ./hashing { Hash }
import ./peeling { Spot }
import ./plan { Plan }
import ./shadow_file { Flaw, Head }
import ./view { View }

// A file that a player has named.
pub data Given { name: Text, path: Path }

// A file is damaged or belongs to another puzzle.
pub data Refusal { message: Text }

// Where a file's bytes come from. A pipe can only be read once, so its bytes are kept.
type Source = on_disk(Path) | kept(List<u8>)

type OpenSource = on_disk(io.File) | kept([u8])

fn Source.open(self) -> OpenSource {
  match self {
    :on_disk(path) => :on_disk(io.open(path))
    :kept(bytes) => :kept(bytes)
  }
}

// Returns how many bytes it read, which is fewer than `into` holds only at the end of the file.
fn OpenSource.read_at(self, at: Size, edit into: [u8]) -> Size {
  match self {
    :on_disk(file) => file.read_at(at, edit into)
    :kept(bytes) => {
      piece = bytes[min(at, bytes.size)..].first_items(into.size)
      into[..piece.size].copy_from(piece)
      piece.size
    }
  }
}

fn OpenSource.first_bytes(self, count: Size) -> List<u8> {
  var bytes = List.filled(count, u8(0))
  bytes.truncate(@read_at(0, edit bytes))
  bytes
}

// A file whose head has been read.
type Glance { source: Source, head: Head }

fn glance_at(file: Given) -> Glance {
  (source, size) = if io.stat(file.path) is some(stat) and stat.kind is :file {
    (Source.on_disk(file.path), stat.size)
  } else {
    bytes = io.read(file.path)
    count = bytes.size
    (Source.kept(bytes), count)
  }

  start = read_head(source.open())
  head = shadow_file.decode_head(start, size) catch flaw { fail refusal(file, flaw) }
  Glance { source, head }
}

fn read_head(opened: OpenSource) -> List<u8> {
  opened.first_bytes(shadow_file.head_size(opened.first_bytes(shadow_file.digests_start)))
}

fn refusal(file: Given, flaw: Flaw) -> Refusal { Refusal { message: "{file.name} {flaw.message}" } }

// Hashes the whole file, and returns its label. This is for a file that's about to be refused,
// since being damaged comes before any other reason.
fn Glance.examine(self, file: Given) -> shadow_file.Label {
  opened = @source.open()
  var hash = Hash.new(), at = @head.part_start(), buffer = List.filled(piece_size, u8(0))
  loop {
    size = opened.read_at(at, edit buffer)
    if size == 0 { break }
    hash.add(buffer[..size])
    at += size
  }

  @head.accept(hash) catch flaw { fail refusal(file, flaw) }
}

// One of the files. `is_copy` says that an earlier one has the same direction.
type Entry { file: Given, source: Source, direction: Direction, is_copy: Bool }

// Files whose heads agree. Nothing that they say can be trusted until `verify` has read the rest.
type Hand { head: Head, collection: Collection, entries: List<Entry> }

// If a file's head is wrong, the files before it are verified, so that it's the first bad one
// that's named.
fn Hand.new(files: [Given]) -> Hand {
  require not files.is_empty()

  first = glance_at(files[0])
  label = first.head.label else first.examine(files[0])
  entry = Entry {
    file: files[0],
    source: take first.source,
    direction: label.direction,
    is_copy: false,
  }

  var hand = Hand { head: first.head, collection: Collection.new(label), entries: [entry] }
  for file in files[1..] {
    hand.add(file) catch e {
      hand.verify(none)
      fail e
    }
  }

  hand
}

fn Hand.add(edit self, file: Given) {
  glance = glance_at(file)
  label = glance.head.label else glance.examine(file)
  held = @collection.directions.size
  @collection.add(label) catch collection.OtherPuzzle(_) {
    _ = glance.examine(file)
    fail Refusal { message: "{file.name} and {@entries[0].file.name} belong to different puzzles" }
  }

  is_copy = @collection.directions.size == held
  @entries.push(Entry { file, source: take glance.source, direction: label.direction, is_copy })
}

// Returns the files' collection, unless one of them has to be refused.
pub fn gather(files: [Given]) -> Collection {
  hand = Hand(files)
  hand.verify(none)
  hand.collection
}

// A view that has been peeled from sums that weren't hashed, so it's not to be shown until `verify`
// succeeds. That checks it against the very bytes that it hashes, which include all of those sums.
pub type Proposal { hand: Hand, pub readonly view: View }

pub fn Proposal.new(files: [Given]) -> Proposal {
  hand = Hand(files)
  plan = Plan(hand.collection.puzzle.frame, hand.collection.directions)
  var peeled = hand.read_spots(plan)
  peeling.peel(plan, edit peeled)
  if hand.collection.is_enough() != (peeled.known_count() == peeled.frame().area()) {
    panic("peeling finishes exactly when Katz's criterion is met")
  }

  if not checking.blanks_are_clean(peeled) { panic("peeling leaves 0 where it finds no pixel") }
  Proposal { hand, view: peeled }
}

pub fn Proposal.collection(self) -> read Collection { @hand.collection }
pub fn Proposal.verify(self) { @hand.verify(@view) }

// A piece of each of a few files fits in a core's cache.
const piece_size = 128 * 1024

// Reading this many bytes that aren't wanted takes about as long as starting another read.
const largest_gap = 4096

// About how many pixels a core picks out before they're placed.
const job_size = 128 * 1024

// Some of the spots of one shadow.
data Job { shadow: Size, start: Size, end: Size }

fn Hand.read_spots(self, plan: Plan) -> View {
  spots = peeling.spots(plan)
  originals =
    List.filled_by(@entries.size, index => index).filter(index => not @entries[index].is_copy)
  per_job = job_size.ceil_div(plan.grid.lanes)
  var jobs = List<Job>()
  for shadow, list in spots {
    for start in 0..list.size by per_job {
      jobs.push(Job { shadow, start, end: min(start + per_job, list.size) })
    }
  }

  var placed = View.blank(plan.grid, plan.known)
  for batch in jobs.chunks(8 * cores.count()) {
    found = cores.map(batch, job => {
      wanted = spots[job.shadow][job.start..job.end]
      opened = @entries[originals[job.shadow]].source.open()
      lowest = @pick(opened, plan.grid, plan.directions[job.shadow], wanted)
      peeling.Picked { spots: wanted, lowest }
    })

    peeling.place(found, edit placed)
  }

  placed
}

// Reads the spots' bundles, taking those that are close together in one read.
fn Hand.pick(
  self,
  opened: OpenSource,
  grid: Grid,
  direction: Direction,
  spots: [Spot],
) -> List<u8> {
  var lowest = List<u8>(), buffer = List<u8>(), first = 0
  lowest.reserve(spots.size * grid.lanes)
  while first < spots.size {
    start = 4 * spots[first].line(grid, direction)
    var end = start + 4 * grid.lanes, count = 1
    while first + count < spots.size and end - start < piece_size {
      next = 4 * spots[first + count].line(grid, direction)
      if next - end > largest_gap { break }
      (end, count) = (next + 4 * grid.lanes, count + 1)
    }

    // The file's last bundle may be short. If more than that is missing, `verify` will say so.
    buffer.grow_to(end - start, 0)
    _ = opened.read_at(@head.sums_start() + start, edit buffer[..end - start])
    peeling.pick(grid, direction, spots[first..first + count], buffer[..end - start], edit lowest)
    first += count
  }

  lowest
}

// What reading the whole of a file showed.
data Reading { hash: Hash, could_be_cast: Bool }

// Refuses the first file whose sums are damaged, and then a view that couldn't cast them all.
fn Hand.verify(self, peeled: read View?) {
  groups = hashing.groups(@entries.size, cores.count())
  readings =
    cores.map(groups, group => @read_all(@entries[group.start..group.end], peeled)).flatten()
  for index, reading in readings {
    _ = @head.accept(reading.hash) catch flaw { fail refusal(@entries[index].file, flaw) }
  }

  if not readings.all(reading => reading.could_be_cast) {
    fail Refusal { message: "these files are damaged: no picture casts all of their shadows" }
  }
}

// Reads a few files side by side, in pieces that are whole bundles.
fn Hand.read_all(self, entries: [Entry], peeled: read View?) -> List<Reading> {
  grid = Grid(@collection.puzzle.frame, @collection.directions)
  per_piece = (piece_size / 4).ceil_div(grid.lanes)
  opened = entries.map(entry => entry.source.open())
  var could_be_cast = List.filled(entries.size, true)
  var buffers = List<List<u8>>.filled(entries.size, [])
  var hashes = entries.map(entry => shadow_file.start_hash(entry.direction))
  most = entries.map(entry => grid.bundle_count(entry.direction)).max() else 0
  var wanted = List<Size>()
  for start in 0..most by per_piece {
    ends = entries.map(entry => min(start + per_piece, grid.bundle_count(entry.direction)))
    var sizes = List.filled(entries.size, Size(0))
    for i, entry in entries {
      if ends[i] <= start { continue }
      from = 4 * grid.bundle_start(entry.direction, start)
      size = 4 * grid.bundle_start(entry.direction, ends[i]) - from
      buffers[i].grow_to(size + checking.sums_padding, 0)
      sizes[i] = opened[i].read_at(@head.sums_start() + from, edit buffers[i][..size])
    }

    pieces = List.filled_by(entries.size, i => buffers[i][..sizes[i]])
    shown = peeled else {
      hashing.add_each(edit hashes, pieces, () => {})
      continue
    }

    for i, entry in entries {
      checking.foresee(shown, entry.direction, start, ends[i], edit wanted)
    }

    var turn = 0
    hashing.add_each(edit hashes, pieces, () => {
      turn += 1
      if turn % 2 == 0 and wanted.pop() is some(cell) { shown.prefetch(cell) }
    })

    wanted.clear()
    for i, entry in entries {
      if entry.is_copy or not could_be_cast[i] { continue }
      could_be_cast[i] = checking.could_cast(shown, entry.direction, start, ends[i], buffers[i])
    }
  }

  List.filled_by(entries.size, i => Reading { hash: hashes[i], could_be_cast: could_be_cast[i] })
}
