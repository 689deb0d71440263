import codec
import ./geometry { Frame }
import ./samples { view_of }

fn pieces(view: View) -> List<Text> {
  var written = List<Text>()
  write(view, piece => written.push(codec.hex(piece)))
  written
}

// The checksums were computed by another program.
test "a known pixel and an unknown one" {
  expect pieces(view_of(Frame { width: 2, height: 1 }, [0, none])) == [
    "89504e470d0a1a0a",
    "0000000d49484452000000020000000108020000007b40e8dd",
    "00000002494441547801ec1a7ed2",
    "0000000c49444154000700f8ff000b2f63303030b5d367dc",
    "0000000949444154010000ffff03e0012ee6718a90",
    "0000000049454e44ae426082",
  ]
}

test "the widest row is split into blocks" {
  view = view_of(Frame { width: 65_535, height: 1 }, List<u8?>.filled(65_535, none))
  expect pieces(view)[3..7].map(piece => piece.size / 2 - 17) == [65_535, 65_535, 65_535, 1]
}
