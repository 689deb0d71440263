// Where a file's bytes come from, and what it means to claims that a file holds them.
import io
import system
import ./shadow_file { Label, is_head }

// A file that a player has named.
pub data Given { name: Text, path: Path }

// Every read of the file has agreed with `contents`. No proof can know that a file stays as it is,
// so this is the condition of each claim about one.
pub spec fn Given.holds(self, contents: [u8]) -> Bool { io.holds(@path.display(), contents) }

// Where a file's bytes come from. A pipe can only be read once, so its bytes are kept.
pub type Source = on_disk(Path) | kept(List<u8>)

pub spec fn Source.holds(self, contents: [u8]) -> Bool {
  match self {
    :on_disk(path) => io.holds(path.display(), contents)
    :kept(bytes) => bytes == contents
  }
}

// If the file holds these contents, so does this.
pub spec fn Source.leads_to(self, file: Given, contents: [u8]) -> Bool {
  match self {
    :on_disk(path) => path == file.path
    :kept(bytes) => bytes == contents
  }
}

pub type OpenSource = on_disk(io.File) | kept([u8])

pub spec fn OpenSource.holds(self, contents: [u8]) -> Bool {
  match self {
    :on_disk(file) => io.holds(file.name, contents)
    :kept(bytes) => bytes == contents
  }
}

pub spec fn OpenSource.is_of(self, source: Source) -> Bool {
  match source {
    :on_disk(path) => self is :on_disk(file) and file.name == path.display()
    :kept(bytes) => self is :kept(held) and held == bytes
  }
}

pub fn Source.open(self) -> OpenSource {
  claim if succeeds { result.is_of(self) }

  match self {
    :on_disk(path) => :on_disk(io.open(path))
    :kept(bytes) => :kept(bytes)
  }
}

pub fn OpenSource.size(self) -> Size {
  claim every contents: List<u8> {
    if succeeds and @holds(contents) { result == contents.size }
  }

  match self {
    :on_disk(file) => file.size()
    :kept(bytes) => bytes.size
  }
}

// Returns how many bytes it read, which is fewer than `into` holds only at the end of the file.
pub fn OpenSource.read_at(self, at: Size, edit into: [u8]) -> Size {
  claim if succeeds { result <= into.size }
  claim every contents: List<u8> {
    if succeeds and @holds(contents) {
      into[..result] == contents[min(at, contents.size)..min(at + into.size, contents.size)]
    }
  }

  match self {
    :on_disk(file) => file.read_at(at, edit into)
    :kept(bytes) => {
      piece = bytes[min(at, bytes.size)..].first_items(into.size)
      into[..piece.size].copy_from(piece)
      piece.size
    }
  }
}

pub fn OpenSource.first_bytes(self, count: Size) -> List<u8> {
  claim every contents: List<u8> {
    if succeeds and @holds(contents) { result == contents[..min(count, contents.size)] }
  }

  var bytes = List.filled(count, u8(0))
  bytes.truncate(@read_at(0, edit bytes))
  bytes
}

// Reads a pipe or a device. That may never end, so this stops as soon as it can't be a good file,
// and what it returns then has no good head either.
pub fn read_stream(path: Path) -> List<u8> {
  claim never panics
  claim every contents: List<u8> {
    every label: Label {
      if succeeds
          and io.holds(path.display(), contents)
          and (is_head(contents, contents.size, label) or is_head(result, result.size, label)) {
        result == contents
      }
    }
  }

  var input = io.reader(path), bytes = List<u8>()
  read_up_to(edit input, shadow_file.digests_start, edit bytes)
  read_up_to(edit input, shadow_file.head_size(bytes), edit bytes)
  if shadow_file.stated_size(bytes) is some(size) { read_up_to(edit input, size + 1, edit bytes) }
  bytes
}

// Adds to `bytes` until it has `size` of them, or the input ends.
fn read_up_to(edit input: io.Reader, size: Int, edit bytes: List<u8>) {
  proved require input.position() == bytes.size <= size, input.end == system.no_limit
  claim never panics
  claim input.name == old input.name and input.end == old input.end
  claim input.position() == bytes.size <= size and (old bytes).is_prefix_of(bytes)
  claim every contents: List<u8> {
    if succeeds and io.holds(input.name, contents) and (old bytes).is_prefix_of(contents) {
      bytes == contents[..min(size, contents.size)]
    }
  }

  while bytes.size < size and input.fill(1) > 0 {
    invariant input.name == old input.name and input.end == old input.end
    invariant input.position() == bytes.size <= size and (old bytes).is_prefix_of(bytes)
    invariant every contents: List<u8> {
      if io.holds(input.name, contents) and (old bytes).is_prefix_of(contents) {
        bytes.is_prefix_of(contents)
      }
    }

    count = min(input.buffered().size, size - bytes.size)
    bytes.extend(input.buffered()[..count])
    input.skip(count)
  }
}
