// These tests run the real main on a simulated machine.
import server/scenarios { CommandResult, run_command, start_command, write_file }
import ./models/plain_png
import ./samples
import ./scenes/helpers {
  contents, covers, entries_of, expect_refusal, failure, peeled, place_in, small, three_of_four,
  with_puzzle, with_tool,
}

test "a reader that goes away ends peel quietly" with scenarios {
  with_puzzle(() => {
    process = start_command("peel hunt/01.shadow")
    process.close_output()
    expect process.wait_for_exit(1m) == 141
  })
}

const garden_rows = [
  "kkkkkkkkkkkkk",
  "kgg..bb...r.k",
  "kgg..bb...rrk",
  "k....bb.....k",
  "k..sssssss..k",
  "k..s.ddd.s..k",
  "k..s.ddd.s..k",
  "k..sssssss..k",
  "kbb.......ggk",
  "kkkkkkkkkkkkk",
]

// A 13 by 10 picture, whose flowers have this much red.
fn garden(red: Int) -> Text {
  rows = garden_rows.map(
    row => row.bytes
      .map(letter => match letter {
        'k' => "0 0 0"
        'g' => "0 192 0"
        'b' => "90 140 255"
        'r' => "{red} 0 0"
        's' => "250 200 125"
        'd' => "68 68 68"
        else => "255 255 255"
      })
      .join(" ")
  )
  "P3\n# the garden\n13 10\n255\n{rows.join("\n")}\n"
}

test "make hides my own picture, and enough shadows draw it" with scenarios {
  with_tool(() => {
    write_file("garden.ppm", garden(191))
    expect run_command("make hunt --picture garden.ppm {three_of_four}") == CommandResult {
      stdout: "Wrote 4 shadows of a 15 x 16 picture.\nAny 3 will restore it, and fewer won't.\n"
        + "Your 13 x 10 picture is 1 from the left and 3 from the top.\n",
    }

    expect run_command("peel hunt/04.shadow hunt/01.shadow hunt/03.shadow").stdout.lines() == [
      "               ",
      "               ",
      " #++  ..   # # ",
      " #    ..     # ",
      " #  . +++ .  # ",
      " #  .......  # ",
      " ############# ",
      "               ",
      "Enough: you have 3 of 4 shadows.",
      "Katz criterion: 15 of 15 across, or 4 of 16 down.",
      "240 of 240 pixels are known.",
    ]
  })
}

test "pictures whose sums are the same, but whose colors aren't, are different puzzles"
    with scenarios {
  with_tool(() => {
    for (name, red) in [("hunt", 191), ("other", 190)] {
      write_file("garden.ppm", garden(red))
      expect run_command("make {name} --picture garden.ppm {three_of_four}").exit_code == 0
    }

    expect samples.decode(contents("hunt/03.shadow")).shadow
      == samples.decode(contents("other/03.shadow")).shadow
    expect run_command("check hunt/01.shadow hunt/02.shadow other/03.shadow")
      == failure(3, "other/03.shadow and hunt/01.shadow belong to different puzzles")
  })
}

test "a secret near a corner is moved to the middle, and too few shadows don't show it"
    with scenarios {
  with_tool(() => {
    write_file("garden.ppm", garden(191))
    expect run_command("make hunt --picture garden.ppm --secret 10,1,2,2 {three_of_four}")
      == CommandResult {
        stdout: "Wrote 4 shadows of a 21 x 16 picture.\nAny 3 will restore it, and fewer won't.\n"
          + "Your 13 x 10 picture is 3 from the left and 3 from the top.\n",
      }

    expect run_command("peel hunt/01.shadow hunt/02.shadow").stdout.lines() == [
      "       ???????       ",
      "?????????????????????",
      "?????????????????????",
      "?????????????????????",
      "?????????????????????",
      "?????????????????????",
      "?????????????????????",
      "       ???????       ",
      "Not enough: you have 2 of 4 shadows.",
      "Katz criterion: 14 of 21 across, or 4 of 16 down.",
      "56 of 336 pixels are known.",
    ]
  })
}

test "enough shadows give back my picture, and one fewer show none of my secret" (
  width: samples.SmallSide,
  height: samples.SmallSide,
  seed: u8,
  area: [u8; 4],
  choice: u8,
  spare: u8,
) with scenarios {
  original = samples.random_photo(width, height, seed)
  secret = samples.secret_in(original.frame, area)
  needed = 2 + Int(choice) % 4
  options = "--secret {secret} --shadows {needed + spare % 3} --need {needed}"
  with_tool(() => {
    write_file("mine", samples.p6_of(original))
    made = run_command("make hunt --picture mine {options}")
    expect made.stderr == "" and made.stdout.lines().size == 3
    (from_left, from_top) = place_in(made)
    files = entries_of("hunt").last_items(needed).list()
    (whole, part) = (peeled(files), peeled(files[1..]))
    for at, color in whole.pixels {
      (x, y) = (at % whole.frame.width - from_left, at / whole.frame.width - from_top)
      expect color
        == if 0 <= x < width and 0 <= y < height {
          original.pixels[y * width + x]
        } else {
          palette.white
        }

      is_unknown = not whole.pixels.has(part.pixels[at])
      expect is_unknown or (part.pixels[at] == color and not covers(secret, x, y))
    }
  })
}

test "the same pixels make the same files from any kind of file, and I'm told of a reduction"
    with scenarios {
  with_tool(() => {
    original = samples.random_photo(30, 20, 1)
    write_file("a.png", samples.p3_of(original))
    write_file("b", samples.p6_of(original))
    write_file("c.ppm", plain_png.file_of(original))
    for name in ["b", "a.png", "c.ppm"] {
      expect run_command("make {name}-hunt --picture {name} --shadows 2") == CommandResult {
        stdout: "Wrote 2 shadows of a 30 x 20 picture.\nAny 2 will restore it, and fewer won't.\n"
          + "Your 30 x 20 picture is 0 from the left and 0 from the top.\nIts colors were reduced.\n",
      }

      expect entries_of("{name}-hunt").map(path => contents(path))
        == entries_of("b-hunt").map(path => contents(path))
    }

    expect samples.largest_change(original.pixels, peeled(entries_of("b-hunt")).pixels) is 1..=32
  })
}

test "a picture that can't be taken is named, and nothing is made" with scenarios {
  with_tool(() => {
    write_file("short.ppm", "P3\n2 2\n255\n0 0 0 255 0 0\n0 255 0 0 0\n")
    write_file("photo.png", [0xff, 0xd8, 0xff, 0xe0].list().map(byte => u8(byte)))
    write_file("empty", "")
    write_file("line", "P6 65535 1 255\n{"abc".repeat(65_535)}")
    expect_refusal("--picture short.ppm", "shadows: short.ppm is cut short\n")
    expect_refusal("--picture photo.png", "photo.png is a JPEG. Save it as a PNG")
    expect_refusal("--picture empty", "empty isn't a PNG or a PPM")
    expect_refusal("--picture lost", "\"lost\": no such file")
    expect_refusal("--picture line", "no size up to 65535 x 65535 has room")
  })
}

test "a PNG that says to turn it a quarter is refused, with a secret or without" with scenarios {
  with_tool(() => {
    turn = plain_png.chunk("eXIf", concat([
      "MM",
      [0, 42, 0, 0, 0, 8, 0, 1],
      [1, 0x12, 0, 3, 0, 0, 0, 1, 0, 6, 0, 0],
      [0, 0, 0, 0],
    ]))

    write_file("turned.png", plain_png.file_of(samples.random_photo(40, 20, 1), turn))
    expect_refusal(
      "--picture turned.png {each("", "--secret 2,2,4,4")}",
      "turned.png is a PNG whose EXIF data says to turn or flip it. Save it upright, without an orientation",
    )
  })
}

test "a P6 file with Windows line ends is refused, though its last byte is a space" with scenarios {
  with_tool(() => {
    write_file("windows.ppm", concat([
      "P6\r\n2 1\r\n255\r\n",
      each([255, 0, 0, 200, 0, 32], "x00d0 ".bytes.list()),
    ]))
    expect_refusal("--picture windows.ppm --shadows 1", "windows.ppm is damaged")
  })
}

test "a P6 file may start with a pixel like a space, or else end with a newline" with scenarios {
  (file, first) = each(("P6\r2 1\r255\r\nx00d0", '\n'), ("P6\n2 1\n255\nx00d0 \n", 'x'))
  with_tool(() => {
    write_file("mine.ppm", file)
    expect run_command("make hunt --picture mine.ppm --shadows 1") == CommandResult {
      stdout: "Wrote 1 shadow of a 2 x 1 picture.\nAny 1 will restore it, and fewer won't.\n"
        + "Your 2 x 1 picture is 0 from the left and 0 from the top.\n",
    }

    expect Char(peeled(entries_of("hunt")).pixels[0].red) == first
  })
}

test "options that don't go with my picture are refused by name" with scenarios {
  with_tool(() => {
    write_file("garden.ppm", garden(191))
    for secret in ["10,1,4,2", "0,9,1,2", "1,1,0,2", "1,1,2", "-1,1,2,2", "here", `""`] {
      expect_refusal("--picture garden.ppm --secret {secret}", "--secret")
    }

    expect_refusal("--secret 1,1,2,2", "--secret needs --picture")
    for option in ["--width 640", "--height 400", "--seed 1", "--message oak", `--message ""`] {
      expect_refusal("--picture garden.ppm {option}", "--picture can't be used with")
    }

    expect run_command("make hunt --picture garden.ppm --secret 0,0,13,10").exit_code == 0
  })
}

test "a second --secret is refused, even if it's the same" with scenarios {
  with_tool(() => {
    write_file(
      "yard.ppm",
      "P3\n4 4\n255\n0 0 0 60 0 0 120 0 0 180 0 0\n0 60 0 60 60 0 120 60 0 180 60 0\n"
        + "0 120 0 60 120 0 120 120 0 180 120 0\n0 180 0 60 180 0 120 180 0 180 180 0\n",
    )

    second = each("--secret 2,2,1,1", "--secret=2,2,1,1", "--secret 0,0,1,1")
    expect_refusal(
      "--picture yard.ppm --secret 0,0,1,1 --shadows 2 {second}",
      "--secret: there can be only one, so give one rectangle around everything",
    )
  })
}

test "the help doesn't offer a second --secret" with scenarios {
  with_tool(() => {
    help = run_command("make --help")
    expect help.exit_code == 0 and help.stdout.contains("--secret TEXT   the one part")
    expect not help.stdout.contains("repeated")
  })
}

test "any other option that's repeated takes its last value" with scenarios {
  with_tool(() => {
    expect run_command("make hunt --seed 1 --width 9 --shadows 9 --need 1 {small} --seed 7")
      == run_command("make other {small} --seed 7")

    write_file("garden.ppm", garden(191))
    expect run_command("make own --picture lost --mirror --picture garden.ppm --mirror").exit_code
      == 0
  })
}

// An 8 by 6 picture in four grays.
fn tiles() -> Text {
  levels = [
    [20, 20, 100, 100, 160, 160, 230, 230],
    [20, 100, 160, 230, 230, 160, 100, 20],
    [230, 160, 100, 20, 20, 100, 160, 230],
    [100, 230, 20, 160, 160, 20, 230, 100],
    [160, 160, 20, 20, 230, 230, 100, 100],
    [230, 100, 230, 100, 20, 160, 20, 160],
  ]

  rows = levels.map(row => row.map(level => "{level} {level} {level}").join(" "))
  "P3\n8 6\n255\n{rows.join("\n")}\n"
}

test "a hunt for my own picture is set and played, and survives a player's slips" with scenarios {
  with_tool(() => {
    write_file("tiles.ppm", tiles())
    expect run_command("make hunt --picture tiles.ppm --shadows 9 --need 2 --shadows 3")
      == CommandResult {
        stdout: "Wrote 3 shadows of a 10 x 8 picture.\nAny 2 will restore it, and fewer won't.\n"
          + "Your 8 x 6 picture is 1 from the left and 1 from the top.\n",
      }

    enough = "Enough: you have 2 of 3 shadows.\nKatz criterion: 10 of 10 across, or 3 of 8 down.\n"
    expect run_command("check hunt/03.shadow hunt/01.shadow hunt/03.shadow")
      == CommandResult { stdout: enough }

    third = contents("hunt/03.shadow")
    expect run_command("peel hunt/01.shadow hunt/02.shadow --out hunt/03.shadow")
      == failure(2, "hunt/03.shadow is a shadow, so it won't be overwritten")
    expect contents("hunt/03.shadow") == third

    expect run_command("peel hunt/03.shadow hunt/02.shadow --out map.png") == CommandResult {
      stdout: "          \n #+.  .+# \n + #..# + \n  + +#.#. \n{enough}80 of 80 pixels are known.\n",
    }

    expect run_command("check hunt/01.shadow hunt/02.shadow map.png")
      == failure(3, "map.png isn't a shadow file")
  })
}

test "if a comment touches a P6 file's 255, a spare space after it is the header's" with scenarios {
  with_tool(() => {
    write_file("comment.ppm", "P6 1 1 255#\n UU\n")
    expect run_command("make hunt --picture comment.ppm --shadows 1") == CommandResult {
      stdout: "Wrote 1 shadow of a 1 x 1 picture.\nAny 1 will restore it, and fewer won't.\n"
        + "Your 1 x 1 picture is 0 from the left and 0 from the top.\n",
    }

    expect run_command("peel hunt/01.shadow") == CommandResult {
      stdout: "#\nEnough: you have 1 of 1 shadow.\nKatz criterion: 1 of 1 across, or 1 of 1 down.\n"
        + "1 of 1 pixels are known.\n",
    }

    expect peeled(entries_of("hunt")).pixels == [Color { red: 'U', green: 'U', blue: '\n' }]
  })
}
