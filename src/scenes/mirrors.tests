// A border that's filled with the picture's reflections, by `--mirror`.
import server/scenarios { CommandResult, run_command, write_file }
import ../geometry { Frame }
import ../palette
import ../photo
import ../samples
import ./helpers {
  contents, covers, entries_of, expect_refusal, failure, peeled, place_in, read_puzzle, with_tool,
}

const field_rows = [
  "#+..........+.o#",
  "+#..........#.+o",
  ".o++++......oo#+",
  "o.#+++......#+.o",
  "#+..oooooooo..+#",
  "+#..o##oo##o..#+",
  "o...oo####oo..+.",
  "#...ooo##ooo..oo",
  "+o..oo####oo...#",
  ".#..o##oo##o..#.",
  "#...oooooooo..o+",
  "++..oooooooo..##",
  "+#####....++++#o",
  "o+###......+++o#",
  "#.##........++.+",
  ".+#..........+#.",
]

// A 16 by 16 picture in four shades. Its 256 colors all differ, and none is white.
fn field() -> Text {
  var file = "P3\n16 16\n255\n"
  for y, row in field_rows {
    for x, symbol in row.bytes {
      level = match symbol {
        '#' => 10
        '+' => 85
        '.' => 150
        else => 220
      }

      file.add("{level + x} {level + y} {level}\n")
    }
  }

  file
}

// Which of a side's pixels is seen at this distance from its start, an edge at a time.
fn bounced(at: Int, side: Int) -> Int {
  if at < 0 { return bounced(-1 - at, side) }
  if at >= side { bounced(2 * side - 1 - at, side) } else { at }
}

test "a mirror fills the border with my picture, and adds no white to its colors" with scenarios {
  with_tool(() => {
    write_file("field.ppm", field())
    made = "Wrote 5 shadows of a 20 x 24 picture.\nAny 4 will restore it, and fewer won't.\n"
      + "Your 16 x 16 picture is 2 from the left and 4 from the top.\n"
    expect run_command("make hunt --picture field.ppm --mirror --shadows 5 --need 4")
      == CommandResult { stdout: made }
    expect run_command("peel hunt/05.shadow hunt/01.shadow hunt/02.shadow hunt/04.shadow").stdout
        .lines()
      == [
        ".  .#+++......#+.  .",
        "#++#..........#.+  +",
        "+##+..........+. ## ",
        " .. ++++......  #++#",
        "+##+..        ..+##+",
        ".  ...  ####  ..+..+",
        " ++ ..  ####  ...##.",
        ".##...        .. ++ ",
        "#++#####....++++#  #",
        ".##.##........++.++.",
        "+..+#..........+#..#",
        "+  +###......+++ ## ",
        "Enough: you have 4 of 5 shadows.",
        "Katz criterion: 20 of 20 across, or 9 of 24 down.",
        "480 of 480 pixels are known.",
      ]

    expect run_command("peel hunt/01.shadow hunt/02.shadow hunt/03.shadow").stdout.lines() == [
      ".  .#?????....#+.  .",
      "???????????????.+  +",
      "????????????????????",
      "????????????????????",
      "????????????????????",
      "????????????????????",
      "????????????????????",
      "????????????????????",
      "????????????????????",
      "????????????????????",
      "+..+#???????????????",
      "+  +###...?????+ ## ",
      "Not enough: you have 3 of 5 shadows.",
      "Katz criterion: 15 of 20 across, or 8 of 24 down.",
      "100 of 480 pixels are known.",
    ]

    expect run_command("make plain --picture field.ppm --shadows 5 --need 4")
      == CommandResult { stdout: "{made}Its colors were reduced.\n" }
    expect run_command("check hunt/01.shadow hunt/02.shadow plain/03.shadow")
      == failure(3, "plain/03.shadow and hunt/01.shadow belong to different puzzles")
  })
}

test "a small picture is reflected back and forth" with scenarios {
  with_tool(() => {
    write_file(
      "strip.ppm",
      "P3\n2 3\n255\n0 0 0 0 200 0\n90 140 255 0 0 0\n255 255 255 90 140 255\n",
    )
    expect run_command("make hunt --mirror --picture strip.ppm --shadows 7") == CommandResult {
      stdout: "Wrote 7 shadows of a 7 x 36 picture.\nAny 7 will restore it, and fewer won't.\n"
        + "Your 2 x 3 picture is 2 from the left and 16 from the top.\n",
    }

    expect run_command("peel {entries_of("hunt").join(" ")}") == CommandResult {
      stdout: ".  ..  \n#..##..\n+##++##\n".repeat(6)
        + "Enough: you have 7 of 7 shadows.\nKatz criterion: 7 of 7 across, or 19 of 36 down.\n"
        + "252 of 252 pixels are known.\n",
    }
  })
}

test "a mirror changes nothing if my picture needs no border" with scenarios {
  with_tool(() => {
    (width, height) = each((16, 16), (30, 20))
    write_file("mine", samples.p6_of(samples.random_photo(width, height, 1)))
    made = run_command("make plain --picture mine --shadows 2")
    expect made.stdout.starts_with("Wrote 2 shadows of a {width} x {height} picture.")
    expect run_command("make hunt --picture mine --shadows 2 --mirror") == made
    expect entries_of("hunt").map(path => contents(path))
      == entries_of("plain").map(path => contents(path))
  })
}

test "--mirror is in the help, needs a picture and takes no value" with scenarios {
  with_tool(() => {
    write_file("field.ppm", field())
    expect run_command("make --help").stdout.contains("--mirror")
    expect_refusal("--mirror --seed 5", "--mirror needs --picture")
    expect_refusal("--mirror", "--mirror needs --picture")
    expect_refusal("--picture field.ppm --mirror={each("yes", "true", "false")}", "--mirror")
  })
}

test "a mirrored border is all reflections, but for those of my secret that could show early" (
  width: samples.SmallSide,
  height: samples.SmallSide,
  seed: u8,
  area: [u8; 4],
  choice: u8,
  spare: u8,
) with scenarios {
  original = samples.random_photo(width, height, seed)
  secret = samples.secret_in(original.frame, area)
  needed = 1 + Int(choice) % 5
  count = needed + spare % 3
  options = "--secret {secret} --shadows {count} --need {needed}"
  with_tool(() => {
    write_file("mine", samples.p6_of(original))
    made = run_command("make hunt --picture mine --mirror {options}")
    expect made == run_command("make plain --picture mine {options}")
    (frame, chosen) = read_puzzle(count)
    expect chosen == entries_of("plain").map(path => samples.decode(contents(path)).label.direction)

    (from_left, from_top) = place_in(made)
    are_early = samples.shown_early(frame, chosen, needed)
    for at, color in peeled(entries_of("hunt").last_items(needed)).pixels {
      x = bounced(at % frame.width - from_left, width)
      y = bounced(at / frame.width - from_top, height)
      would_leak = are_early[at] and covers(secret, x, y)
      expect color == if would_leak { palette.white } else { original.pixels[y * width + x] }
    }
  })
}

test "with a mirror, what too few shadows show doesn't depend on my secret" with scenarios {
  // The first is the default, which so small a picture's border reaches.
  (option, left, top, size) = each(
    ("", 1, 1, 2),
    ("--secret 0,0,2,2", 0, 0, 2),
    ("--secret 3,3,1,1", 3, 3, 1),
    ("--secret 0,0,4,4", 0, 0, 4),
  )
  with_tool(() => {
    for (name, level) in [("dark", 0), ("light", 150)] {
      pixels = List.filled_by(16, at => {
        is_secret = left <= at % 4 < left + size and top <= at / 4 < top + size
        palette.gray(if is_secret { u8(level) } else { 85 })
      })

      write_file("mine", samples.p6_of(photo.Photo {
        frame: Frame { width: 4, height: 4 },
        pixels,
      }))

      expect run_command(
        "make {name} --picture mine --mirror {option} --shadows 5 --need 4"
      ).exit_code == 0
    }

    for subset in u64(1)..32 {
      numbers = [1, 2, 3, 4, 5].filter(number => (subset >> (number - 1)) & 1 == 1)
      dark = run_command("peel {numbers.map(number => "dark/0{number}.shadow").join(" ")}")
      light = run_command("peel {numbers.map(number => "light/0{number}.shadow").join(" ")}")
      expect (dark == light) == (numbers.size < 4)
    }
  })
}

test "white that stands in for my secret counts as a color, and a reflection has its original's"
    with scenarios {
  with_tool(() => {
    write_file("field.ppm", field())
    made = run_command("make hunt --picture field.ppm --mirror --secret 0,0,2,2 --shadows 4")
    expect made.stdout.ends_with("Its colors were reduced.\n")
    (whole, (left, top)) = (peeled(entries_of("hunt")), place_in(made))
    width = whole.frame.width
    expect whole.pixels.has(palette.white)
    for at, color in whole.pixels {
      (x, y) = (bounced(at % width - left, 16), bounced(at / width - top, 16))
      expect color == whole.pixels[(top + y) * width + left + x]
        or (color == palette.white and x < 2 and y < 2)
    }
  })
}
