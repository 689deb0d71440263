// The rows of a frame of dots, with a picture of letters in it, once the mirror has filled it.
fn filled(picture: [Str], mirror: Mirror) -> List<Text> {
  Placement { frame, left, top } = mirror.placed
  var pixels = List.filled(frame.area(), u8('.'))
  for y, row in picture {
    for x, letter in row.bytes { pixels[(top + y) * frame.width + left + x] = letter }
  }

  mirror.fill(edit pixels)
  pixels.chunks(frame.width).map(row => row.utf8_lossy())
}

test "a border that's wider than the picture keeps going back and forth" {
  frame = Frame { width: 11, height: 1 }
  mirror = Mirror {
    inner: Frame { width: 3, height: 1 },
    placed: Placement { frame, left: 4, top: 0 },
    secret: none,
    corners: Corners { frame, depths: List.filled(11, 1) },
  }

  expect filled(["ABC"], mirror) == ["CCBAABCCBAA"]
  expect not mirror.leaves_gaps()
}

// A 3 by 2 picture in an 8 by 6 frame. Its first pixel is its secret.
fn small_mirror(take depths: List<Int>) -> Mirror {
  frame = Frame { width: 8, height: 6 }
  Mirror {
    inner: Frame { width: 3, height: 2 },
    placed: Placement { frame, left: 2, top: 3 },
    secret: Rectangle { left: 0, top: 0, width: 1, height: 1 },
    corners: Corners { frame, depths },
  }
}

test "the corners are reflected both ways, and so is a secret that stays hidden there" {
  mirror = small_mirror([2, 2, 1, 0, 0, 1, 2, 2])
  expect filled(["ABC", "DEF"], mirror)
    == ["EDDEFFED", "EDDEFFED", "BAABCCBA", "BAABCCBA", "EDDEFFED", "EDDEFFED"]
  expect not mirror.leaves_gaps()
}

test "just the copies of the secret that could show early are left out" {
  mirror = small_mirror([3, 3, 1, 0, 0, 1, 2, 2])
  expect filled(["ABC", "DEF"], mirror)
    == ["EDDEFFED", "EDDEFFED", "B.ABCCBA", "BAABCCB.", "EDDEFFED", "EDDEFFED"]
  expect mirror.leaves_gaps()
}
