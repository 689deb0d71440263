// The PNG that `peel --out` saves, and what it won't replace.
import sim
import server/scenarios { check_all_or_nothing, run_command, write_file }
import ../palette
import ../png
import ./helpers { at_each_file_operation, contents, failure, true_view, with_puzzle }

test "peel saves the whole picture as a PNG, over an earlier one" with scenarios {
  with_puzzle(() => {
    expect run_command("peel hunt/01.shadow --out map.png").exit_code == 0
    expect run_command("peel hunt/01.shadow hunt/02.shadow hunt/03.shadow --out map.png").exit_code
      == 0

    var expected = List<u8>()
    png.write(true_view(), palette.Palette.map.paints(), piece => expected.extend(piece))
    expect contents("map.png") == expected
  })
}

test "peel won't save over a shadow, whether or not it's an input" with scenarios {
  with_puzzle(() => {
    for out in ["hunt/01.shadow", "hunt/02.shadow"] {
      before = contents(out)
      expect run_command("peel --out {out} hunt/02.shadow")
        == failure(2, "{out} is a shadow, so it won't be overwritten")
      expect contents(out) == before
    }
  })
}

test "a shadow that arrives at the PNG's name while it's being written is kept" with scenarios {
  with_puzzle(() => {
    shadow = contents("hunt/02.shadow")
    were_kept = at_each_file_operation(operation => {
      write_file("map.png", "old")
      (_, arrival) = sim.pause_at_file_operation(
        operation,
        1m,
        () => run_command("peel hunt/01.shadow --out map.png"),
        _ => write_file("map.png", shadow),
      )

      try arrival
      some(contents("map.png") == shadow)
    })

    // No look can see one that comes during the two operations that put the draft in its place.
    expect were_kept.count(is_kept => not is_kept) == 2
  })
}

test "a refusal leaves the PNG as it was, and comes before any trouble with it" with scenarios {
  with_puzzle(() => {
    var bytes = contents("hunt/02.shadow")
    bytes[bytes.size - 9] ^= 1
    write_file("flipped", bytes)
    write_file("map.png", "old")
    for out in ["map.png", "hunt/03.shadow", "nowhere/map.png"] {
      expect run_command("peel hunt/01.shadow flipped --out {out}")
        == failure(3, "flipped is damaged: its sums don't match their checksum")
    }

    expect contents("map.png") == "old".bytes
  })
}

test "whatever fails, the PNG is the old one or the new one" with scenarios {
  with_puzzle(() => {
    write_file("map.png", "old")
    check_all_or_nothing("peel hunt/01.shadow --out map.png")
  })
}
