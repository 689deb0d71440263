// SPEC.md's method, word for word, on the textbook's sums. It shares nothing with the real code,
// and peeling.stet is compared with it on small pictures.
import ../geometry { Direction }
import ../mojette { Picture }

// The pixels that these directions reveal, row by row from the top left.
pub fn peel(picture: Picture, directions: [Direction]) -> List<u8?> {
  width = picture.frame.width
  var sums = Map<(Int, Int), Int>(), unknown = Map<(Int, Int), List<Int>>()
  for at, pixel in picture.pixels {
    for s, direction in directions {
      sums.get_or_insert((s, textbook_bin(direction, width, at)), 0) += pixel
      unknown.get_or_insert((s, textbook_bin(direction, width, at)), []).push(at)
    }
  }

  var pixels = List<u8?>.filled(picture.pixels.size, none)
  loop {
    lone = unknown.filter_map((bin, left) => if left.size == 1 { (bin, left[0]) } else { none })
    (bin, at) = lone.first() else return pixels
    value = sums.get(bin) else panic("every bin has a sum")
    pixels[at] = u8(value)
    for s, direction in directions {
      sums.get_or_insert((s, textbook_bin(direction, width, at)), 0) -= value
      unknown.get_or_insert((s, textbook_bin(direction, width, at)), []).retain(each => each != at)
    }
  }
}

fn textbook_bin(direction: Direction, width: Int, at: Int) -> Int {
  direction.q * (at % width) - direction.p * (at / width)
}
