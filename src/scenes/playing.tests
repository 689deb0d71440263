// What `check` and `peel` print, and the files that they refuse.
import server/scenarios { CommandResult, run_command, write_file }
import ../geometry { Direction, Frame }
import ../models/plain_casting
import ../models/plain_png
import ../models/tally_peeling
import ../preview
import ../samples
import ./helpers { contents, failure, small, true_view, with_puzzle, with_tool }

test "check says whether the shadows are enough, and counts a copy once" with scenarios {
  with_puzzle(() => {
    write_file("copy", contents("hunt/01.shadow"))
    expect run_command("check hunt/01.shadow copy hunt/04.shadow hunt/04.shadow") == CommandResult {
      exit_code: 1,
      stdout: "Not enough: you have 2 of 4 shadows.\nKatz criterion: 16 of 24 across, or 4 of 32 down.\n",
    }

    expect run_command("check hunt/04.shadow copy hunt/02.shadow") == CommandResult {
      stdout: "Enough: you have 3 of 4 shadows.\nKatz criterion: 24 of 24 across, or 7 of 32 down.\n",
    }
  })
}

test "peel draws the map from enough shadows, and marks what fewer leave unknown" with scenarios {
  with_puzzle(() => {
    expected = preview.draw(true_view(), :map, 80, :plain)
    whole = run_command("peel hunt/04.shadow hunt/01.shadow hunt/03.shadow").stdout
      .lines()
      .map(l => "{l}")
    part = run_command("peel hunt/01.shadow hunt/02.shadow").stdout.lines().map(l => "{l}")
    for row in 0..16 {
      symbols = expected.lines()[row].char_list()
      expect whole[row].char_list() == symbols
      for x, symbol in part[row].char_list() { expect symbol == '?' or symbol == symbols[x] }
    }

    expect whole[16..] == [
      "Enough: you have 3 of 4 shadows.",
      "Katz criterion: 24 of 24 across, or 5 of 32 down.",
      "768 of 768 pixels are known.",
    ]

    // The steps (8, 3) and (-8, 3) uncover a box of 8 by 3 pixels in each corner.
    expect part[0].count("?") == 8
    expect part[18] == "96 of 768 pixels are known."
  })
}

test "files of several pieces, with a copy among them, peel as the tally model does"
    with scenarios {
  with_tool(() => {
    picture = samples.noise(401, 330, 1)
    (p, other_p) = each((134, -134), (134, -135))
    chosen =
      [(p, 31), (other_p, 29), (p, 27)].map(((across, q)) => geometry.Direction { p: across, q })
    for index, file in samples.files_of(picture, chosen) { write_file("{index}", file) }
    (names, count) = each(("0 0 1", 2), ("0 0 1 2", 3))
    expect run_command("peel {names} --out map.png").exit_code == 0

    shadows = chosen[..count].map(direction => plain_casting.cast(picture, direction))
    view = samples.view_of(picture.frame, tally_peeling.restore(picture.frame, shadows))
    expect contents("map.png") == plain_png.file_of_view(view, :map)
  })
}

test "peel draws a picture in the colors that its files have, and won't save over one"
    with scenarios {
  with_tool(() => {
    picture = samples.colored_noise(5, 4, 1)
    file = samples.files_of(picture, [Direction { p: 5, q: 1 }])[0]
    write_file("own", file)
    whole = samples.whole_view(picture)
    expect run_command("peel own --out map.png").stdout
      .starts_with(preview.draw(whole, picture.palette, 80, :plain))

    expect contents("map.png") == plain_png.file_of_view(whole, picture.palette)
    expect run_command("peel own --out own")
      == failure(2, "own is a shadow, so it won't be overwritten")
    expect contents("own") == file
  })
}

test "a damaged, foreign or missing file is named, even beside enough good ones" with scenarios {
  with_puzzle(() => {
    good = "check hunt/01.shadow hunt/02.shadow hunt/03.shadow"
    var bytes = contents("hunt/04.shadow")
    write_file("short", bytes[..20])
    bytes[bytes.size - 9] ^= 1
    write_file("flipped", bytes)
    write_file("note", "dig here")
    expect run_command("make other {small} --seed 8").exit_code == 0

    expect run_command("{good} short")
      == failure(3, "short is damaged: its header is cut short or doesn't match its checksum")
    expect run_command("{good} flipped")
      == failure(3, "flipped is damaged: its sums don't match their checksum")
    expect run_command("{good} note") == failure(3, "note isn't a shadow file")
    expect run_command("{good} other/01.shadow")
      == failure(3, "other/01.shadow and hunt/01.shadow belong to different puzzles")
    expect run_command("{good} lost") == failure(2, "\"lost\": no such file or folder")
  })
}

test "of several bad files, the first is named, and damage comes before being foreign"
    with scenarios {
  with_puzzle(() => {
    expect run_command("make other {small} --seed 8").exit_code == 0
    for (name, original) in [("flipped", "hunt/04.shadow"), ("stray", "other/02.shadow")] {
      var bytes = contents(original)
      bytes[bytes.size - 9] ^= 1
      write_file(name, bytes)
    }

    write_file("grown", contents("hunt/03.shadow") + [0, 0, 0, 0])
    bad = ["flipped", "stray", "grown"]
    for command in ["check", "peel"] {
      for first in bad {
        for second in bad[..] + ["lost", "other/01.shadow"] {
          expect run_command("{command} hunt/04.shadow {first} hunt/01.shadow {second}")
            == failure(3, "{first} is damaged: its sums don't match their checksum")
        }
      }
    }
  })
}

test "peel shows nothing if a file is refused" with scenarios {
  with_puzzle(() => {
    write_file("torn", contents("hunt/02.shadow")[..200])
    expect run_command("peel hunt/01.shadow torn")
      == failure(3, "torn is damaged: its sums don't match their checksum")

    // One pixel can't add up to 256.
    part: List<u8> = [0, 0, 0, 0, 1, 0, 0, 0, 0, 1, 0, 0]
    write_file("forged", samples.forged(Frame { width: 1, height: 1 }, part))
    expect run_command("peel forged")
      == failure(3, "these files are damaged: no picture casts all of their shadows")
  })
}
