// These tests run the real main on a simulated machine.
import server/scenarios { CommandResult, read_file_bytes, run_command, start_command, write_file }
import ./models/plain_png
import ./samples
import ./scenes/helpers {
  contents, covers, entries_of, expect_refusal, failure, peeled, place_in, read_puzzle, small,
  three_of_four, with_puzzle, with_tool,
}

test "a message can be read once there are enough shadows" with scenarios {
  with_tool(() => {
    expect run_command("make hunt --width 40 --height 40 --shadows 2 --message oak").exit_code == 0
    expect run_command("peel hunt/01.shadow hunt/02.shadow").stdout.contains(" █  █ █▀█ █▀▄ ")
    expect not run_command("peel hunt/01.shadow").stdout.contains("█▀█")
  })
}

test "a player with every shadow is told the locker that the drawing garbles" with scenarios {
  with_tool(() => {
    expect run_command(`make hunt --seed 1 --message "Locker 88 main hall"`) == CommandResult {
      stdout: "Wrote 12 shadows of a 648 x 400 picture.\nAny 12 will restore it, and fewer won't.\n"
        + "Keep the seed to yourself, since it draws the picture: 1\n",
    }

    expect run_command("peel {entries_of("hunt").join(" ")}").stdout.lines() == [
      "                                                                        ",
      "              ~~~~.~~~~...,,&&&&&&&,,,,,,~~~~~~                         ",
      "              ~~~.,,,,,,,,,&&&&&&&,,,,,,,,,,,,,....~~                   ",
      "      o  oo o ~~~,&&&,,,,,,&&&,,,,,,,..,,,,,,,,&&&&&,.~~~~              ",
      "       ~    ~~~.oo&&,,,,,,,&&&,,,,,,.~,&&&,,,^^^&&&&&&,,,.~~~  ~        ",
      "      ~~~~~~~~,,&&&o^^^,,&&&&&&&&&&&&&&&&,^^^^^^^^&&&&&,&&,...~~~~      ",
      "       ~~..,,,&&&&&&^o^^^&&&&&&&&&&&&&&&&^^^^^^^^^,&&&&&&&&,,,,,.~~~    ",
      "      ~~~~.,,&&&&&&&^^^^&o&&&&& X XX&&&&&&^^^^^^^^^,&&&&&&&&&&&,,.~~~~  ",
      "      ~~~~.,&&&&&&&^^^^&&&&&&&&&XXX &&&&&&&&&&&&,,,&&&&&&&&&&&&&&&,.~~  ",
      "     ~~~~~~.,&&&&&&&^^&&&&&&&&& &&& &&&&&&&&&&&&&&&&&&&&&&&&&&&&&&&&.~~ ",
      " ..,,...~~..,,&&&&&&&&&&&&&&&&&&&&&&&&&&&&&&&&&&&&,,,,,&&&^^,,,,,,,,,.~ ",
      " ,,,,.....,&,&&&&&& █   ▀▀▄ ▄▀▀  ▄▀ █▀▀ ▀▄   █▀██▀█  &&&&&^^^^^,,,,,,,~ ",
      " ~~.~~..,,,,,&&,,,, █▄▄ ▄▄▀ ▀▄▄  ▀▄ █▄▄  █   █▄██▄█  ,,,,,^^^^^&&,,,,.~ ",
      " ~~.,.,,,,,&&&&,,,, ▄     ▄  ▄▄▄▄  ▄   ▄▄  ▄  ▄  ▄   ,,,,,^^^&&&&,,,~~  ",
      " ~.,,,,,,,&&,&&,.., █▀▄▀ █▄█  █ █▀▄█   ██ █▄█ █  █   ,,,,,,&&&&&&,,.~   ",
      " ~.,,&&,,,,,,,,,,,, █    █ █ ▄█▄█  █   ██ █ █ █▄ █▄▄ &,,,&&&&&&&,,.~~   ",
      " .,,,&&&,,,,,,,,..~~~~~~~~.,,,,,,,,,,,,,&,&&&&&&&&&&&&&&&&&,,,,,,.~~    ",
      " ~...,&&,,,,,,.~~~~~~~~..,,,,,,,,,,,,,,,&&&&&&&&&&&&&&&&&&,..,,,. ~     ",
      " ~~~~~,,,,,,,,..~~~~~~.....,,&&&,,,,,,,,,&&&&&&&&&&&&&&,..~~~~~~o ▄▄▄   ",
      "      ~~,,,,,,.~~~~  ~~~~~~.,&&&&,,,,,,,&&&&&&&&&&&&,,,,...~~~ ▀▀█      ",
      "         ~~~~~~~        ~~~~.,,&&,,,.,,..,,&&&&&&&&&,.~~~.~~~~   █      ",
      " ▄▄▄▄▄▄▄▄▄▄▄▄▄▄▄▄▄▄▄▄▄▄▄▄▄▄▄▄▄▄▄▄▄▄▄▄▄▄▄▄▄▄▄▄▄▄▄▄▄▄▄▄▄▄▄▄▄▄▄▄▄▄▄▄▄▄▄▄▄▄ ",
      "                                                                        ",
      "Enough: you have 12 of 12 shadows.",
      "Katz criterion: 648 of 648 across, or 252 of 400 down.",
      "259,200 of 259,200 pixels are known.",
      "The message says: LOCKER 88 MAIN HALL",
    ]
  })
}

test "a message is spelled out where the drawing is too small to show it" with scenarios {
  with_tool(() => {
    options = "--shadows 3 --need 2 --width 200 --height 130 --seed 4"
    message = " It's  10:05 - go, dig at B8 or S5. Zone 2?! "
    expect run_command("make hunt {options} --message \"{message}\"") == CommandResult {
      stdout: "Wrote 3 shadows of a 200 x 130 picture.\nAny 2 will restore it, and fewer won't.\n"
        + "Keep the seed to yourself, since it draws the picture: 4\n",
    }

    expect run_command("peel hunt/03.shadow hunt/01.shadow --columns 10").stdout.lines() == [
      "  ,,,     ",
      ".,^,,&,^&~",
      "▄~~&&&&,, ",
      "     ~,   ",
      "Enough: you have 2 of 3 shadows.",
      "Katz criterion: 200 of 200 across, or 60 of 130 down.",
      "26,000 of 26,000 pixels are known.",
      "The message says: IT'S 10:05 - GO, DIG AT B8 OR S5. ZONE 2?!",
    ]
  })
}

const message_letters = "ABCDEFGHIJKLMNOPQRSTUVWXYZ0123456789.,!?'-:abcxyz      \t"

test "enough shadows spell out the message that was set, at any size, and fewer never do" (
  picks: List<u8>,
  across: u8,
  down: u8,
  columns: u8,
  seed: u8,
) with scenarios {
  message = picks.map(pick => "{Char(message_letters[Int(pick) % message_letters.size])}").join("")
  spelled = message.upper_ascii().words().list().join(" ")
  size = "--width {100 + Int(across)} --height {60 + Int(down)}"
  with_tool(() => {
    made = run_command("make hunt {size} {three_of_four} --seed {seed} \"--message={message}\"")
    if made.stderr.contains("the message doesn't fit") { return }
    expect made.exit_code == 0

    for count in 1..=4 {
      files = entries_of("hunt").last_items(count).join(" ")
      printed = run_command("peel {files} --columns {1 + Int(columns)}").stdout
      expect printed.cut_text(" pixels are known.\n").1
        == if count >= 3 and spelled != "" { "The message says: {spelled}\n" } else { "" }
    }
  })
}

test "too few shadows get no message, even if they show all of it" with scenarios {
  with_tool(() => {
    var picture = treasure_map.draw(Frame { width: 60, height: 40 }, 1)
    banner.add(edit picture, "oak")

    // This leaves only the pixels at the top left and the bottom right unknown.
    write_file("most", samples.files_of(picture, [Direction { p: 59, q: 39 }])[0])
    printed = run_command("peel most").stdout
    expect printed.contains("█▀█") and printed.ends_with("2,398 of 2,400 pixels are known.\n")
  })
}

test "a blank message isn't spelled out, and nor is one in my own picture" with scenarios {
  with_tool(() => {
    size = "--width 60 --height 40 --shadows 1"
    expect run_command("make blank {size} {each("", `--message ""`, `--message "  "`)}").exit_code
      == 0
    expect run_command("peel blank/01.shadow").stdout.ends_with("pixels are known.\n")

    // Only the palette tells this from a map.
    var picture = samples.colored_noise(60, 40, 1)
    picture.pixels = treasure_map.draw(picture.frame, 1).pixels
    banner.add(edit picture, "oak")
    write_file("own", samples.files_of(picture, [Direction { p: 60, q: 1 }])[0])
    expect run_command("peel own").stdout.ends_with("2,400 of 2,400 pixels are known.\n")
  })
}

test "a message that can't be written is refused" with scenarios {
  with_tool(() => {
    expect run_command("make hunt {small} --message café")
      == failure(2, "the message can't have é, only A to Z, digits and . , ! ? ' - :")
    expect run_command("make hunt {small} --message lighthouse")
      == failure(2, "the message doesn't fit on a 24 x 32 picture")
    expect read_file_bytes("hunt/01.shadow") is none
  })
}

test "a reader that goes away ends peel quietly" with scenarios {
  with_puzzle(() => {
    process = start_command("peel hunt/01.shadow")
    process.close_output()
    expect process.wait_for_exit(1m) == 141
  })
}

const garden_rows = [
  "kkkkkkkkkkkkk",
  "kgg..bb...r.k",
  "kgg..bb...rrk",
  "k....bb.....k",
  "k..sssssss..k",
  "k..s.ddd.s..k",
  "k..s.ddd.s..k",
  "k..sssssss..k",
  "kbb.......ggk",
  "kkkkkkkkkkkkk",
]

// A 13 by 10 picture, whose flowers have this much red.
fn garden(red: Int) -> Text {
  rows = garden_rows.map(
    row => row.bytes
      .map(letter => match letter {
        'k' => "0 0 0"
        'g' => "0 192 0"
        'b' => "90 140 255"
        'r' => "{red} 0 0"
        's' => "250 200 125"
        'd' => "68 68 68"
        else => "255 255 255"
      })
      .join(" ")
  )
  "P3\n# the garden\n13 10\n255\n{rows.join("\n")}\n"
}

test "make hides my own picture, and enough shadows draw it" with scenarios {
  with_tool(() => {
    write_file("garden.ppm", garden(191))
    expect run_command("make hunt --picture garden.ppm {three_of_four}") == CommandResult {
      stdout: "Wrote 4 shadows of a 15 x 16 picture.\nAny 3 will restore it, and fewer won't.\n"
        + "Your 13 x 10 picture is 1 from the left and 3 from the top.\n",
    }

    expect run_command("peel hunt/04.shadow hunt/01.shadow hunt/03.shadow").stdout.lines() == [
      "               ",
      "               ",
      " #++  ..   # # ",
      " #    ..     # ",
      " #  . +++ .  # ",
      " #  .......  # ",
      " ############# ",
      "               ",
      "Enough: you have 3 of 4 shadows.",
      "Katz criterion: 15 of 15 across, or 4 of 16 down.",
      "240 of 240 pixels are known.",
    ]
  })
}

test "pictures whose sums are the same, but whose colors aren't, are different puzzles"
    with scenarios {
  with_tool(() => {
    for (name, red) in [("hunt", 191), ("other", 190)] {
      write_file("garden.ppm", garden(red))
      expect run_command("make {name} --picture garden.ppm {three_of_four}").exit_code == 0
    }

    expect samples.decode(contents("hunt/03.shadow")).shadow
      == samples.decode(contents("other/03.shadow")).shadow
    expect run_command("check hunt/01.shadow hunt/02.shadow other/03.shadow")
      == failure(3, "other/03.shadow and hunt/01.shadow belong to different puzzles")
  })
}

test "a secret near a corner is moved to the middle, and too few shadows don't show it"
    with scenarios {
  with_tool(() => {
    write_file("garden.ppm", garden(191))
    expect run_command("make hunt --picture garden.ppm --secret 10,1,2,2 {three_of_four}")
      == CommandResult {
        stdout: "Wrote 4 shadows of a 21 x 16 picture.\nAny 3 will restore it, and fewer won't.\n"
          + "Your 13 x 10 picture is 3 from the left and 3 from the top.\n",
      }

    expect run_command("peel hunt/01.shadow hunt/02.shadow").stdout.lines() == [
      "       ???????       ",
      "?????????????????????",
      "?????????????????????",
      "?????????????????????",
      "?????????????????????",
      "?????????????????????",
      "?????????????????????",
      "       ???????       ",
      "Not enough: you have 2 of 4 shadows.",
      "Katz criterion: 14 of 21 across, or 4 of 16 down.",
      "56 of 336 pixels are known.",
    ]
  })
}

test "enough shadows give back my picture, and one fewer show none of my secret" (
  width: samples.SmallSide,
  height: samples.SmallSide,
  seed: u8,
  area: [u8; 4],
  choice: u8,
  spare: u8,
) with scenarios {
  original = samples.random_photo(width, height, seed)
  secret = samples.secret_in(original.frame, area)
  needed = 2 + Int(choice) % 4
  options = "--secret {secret} --shadows {needed + spare % 3} --need {needed}"
  with_tool(() => {
    write_file("mine", samples.p6_of(original))
    made = run_command("make hunt --picture mine {options}")
    expect made.stderr == "" and made.stdout.lines().size == 3
    (from_left, from_top) = place_in(made)
    files = entries_of("hunt").last_items(needed).list()
    (whole, part) = (peeled(files), peeled(files[1..]))
    for at, color in whole.pixels {
      (x, y) = (at % whole.frame.width - from_left, at / whole.frame.width - from_top)
      expect color
        == if 0 <= x < width and 0 <= y < height {
          original.pixels[y * width + x]
        } else {
          palette.white
        }

      is_unknown = not whole.pixels.has(part.pixels[at])
      expect is_unknown or (part.pixels[at] == color and not covers(secret, x, y))
    }
  })
}

test "the same pixels make the same files from any kind of file, and I'm told of a reduction"
    with scenarios {
  with_tool(() => {
    original = samples.random_photo(30, 20, 1)
    write_file("a.png", samples.p3_of(original))
    write_file("b", samples.p6_of(original))
    write_file("c.ppm", plain_png.file_of(original))
    for name in ["b", "a.png", "c.ppm"] {
      expect run_command("make {name}-hunt --picture {name} --shadows 2") == CommandResult {
        stdout: "Wrote 2 shadows of a 30 x 20 picture.\nAny 2 will restore it, and fewer won't.\n"
          + "Your 30 x 20 picture is 0 from the left and 0 from the top.\nIts colors were reduced.\n",
      }

      expect entries_of("{name}-hunt").map(path => contents(path))
        == entries_of("b-hunt").map(path => contents(path))
    }

    expect samples.largest_change(original.pixels, peeled(entries_of("b-hunt")).pixels) is 1..=32
  })
}

test "a picture that can't be taken is named, and nothing is made" with scenarios {
  with_tool(() => {
    write_file("short.ppm", "P3\n2 2\n255\n0 0 0 255 0 0\n0 255 0 0 0\n")
    write_file("photo.png", [0xff, 0xd8, 0xff, 0xe0].list().map(byte => u8(byte)))
    write_file("empty", "")
    write_file("line", "P6 65535 1 255\n{"abc".repeat(65_535)}")
    expect_refusal("--picture short.ppm", "shadows: short.ppm is cut short\n")
    expect_refusal("--picture photo.png", "photo.png is a JPEG. Save it as a PNG")
    expect_refusal("--picture empty", "empty isn't a PNG or a PPM")
    expect_refusal("--picture lost", "\"lost\": no such file")
    expect_refusal("--picture line", "no size up to 65535 x 65535 has room")
  })
}

test "a PNG that says to turn it a quarter is refused, with a secret or without" with scenarios {
  with_tool(() => {
    turn = plain_png.chunk("eXIf", concat([
      "MM",
      [0, 42, 0, 0, 0, 8, 0, 1],
      [1, 0x12, 0, 3, 0, 0, 0, 1, 0, 6, 0, 0],
      [0, 0, 0, 0],
    ]))

    write_file("turned.png", plain_png.file_of(samples.random_photo(40, 20, 1), turn))
    expect_refusal(
      "--picture turned.png {each("", "--secret 2,2,4,4")}",
      "turned.png is a PNG whose EXIF data says to turn or flip it. Save it upright, without an orientation",
    )
  })
}

test "a P6 file with Windows line ends is refused, though its last byte is a space" with scenarios {
  with_tool(() => {
    write_file("windows.ppm", concat([
      "P6\r\n2 1\r\n255\r\n",
      each([255, 0, 0, 200, 0, 32], "x00d0 ".bytes.list()),
    ]))
    expect_refusal("--picture windows.ppm --shadows 1", "windows.ppm is damaged")
  })
}

test "a P6 file may start with a pixel like a space, or else end with a newline" with scenarios {
  (file, first) = each(("P6\r2 1\r255\r\nx00d0", '\n'), ("P6\n2 1\n255\nx00d0 \n", 'x'))
  with_tool(() => {
    write_file("mine.ppm", file)
    expect run_command("make hunt --picture mine.ppm --shadows 1") == CommandResult {
      stdout: "Wrote 1 shadow of a 2 x 1 picture.\nAny 1 will restore it, and fewer won't.\n"
        + "Your 2 x 1 picture is 0 from the left and 0 from the top.\n",
    }

    expect Char(peeled(entries_of("hunt")).pixels[0].red) == first
  })
}

test "options that don't go with my picture are refused by name" with scenarios {
  with_tool(() => {
    write_file("garden.ppm", garden(191))
    for secret in ["10,1,4,2", "0,9,1,2", "1,1,0,2", "1,1,2", "-1,1,2,2", "here", `""`] {
      expect_refusal("--picture garden.ppm --secret {secret}", "--secret")
    }

    expect_refusal("--secret 1,1,2,2", "--secret needs --picture")
    for option in ["--width 640", "--height 400", "--seed 1", "--message oak", `--message ""`] {
      expect_refusal("--picture garden.ppm {option}", "--picture can't be used with")
    }

    expect run_command("make hunt --picture garden.ppm --secret 0,0,13,10").exit_code == 0
  })
}

test "a second --secret is refused, even if it's the same" with scenarios {
  with_tool(() => {
    write_file(
      "yard.ppm",
      "P3\n4 4\n255\n0 0 0 60 0 0 120 0 0 180 0 0\n0 60 0 60 60 0 120 60 0 180 60 0\n"
        + "0 120 0 60 120 0 120 120 0 180 120 0\n0 180 0 60 180 0 120 180 0 180 180 0\n",
    )

    second = each("--secret 2,2,1,1", "--secret=2,2,1,1", "--secret 0,0,1,1")
    expect_refusal(
      "--picture yard.ppm --secret 0,0,1,1 --shadows 2 {second}",
      "--secret: there can be only one, so give one rectangle around everything",
    )
  })
}

test "the help doesn't offer a second --secret" with scenarios {
  with_tool(() => {
    help = run_command("make --help")
    expect help.exit_code == 0 and help.stdout.contains("--secret TEXT   the one part")
    expect not help.stdout.contains("repeated")
  })
}

test "any other option that's repeated takes its last value" with scenarios {
  with_tool(() => {
    expect run_command("make hunt --seed 1 --width 9 --shadows 9 --need 1 {small} --seed 7")
      == run_command("make other {small} --seed 7")

    write_file("garden.ppm", garden(191))
    expect run_command("make own --picture lost --mirror --picture garden.ppm --mirror").exit_code
      == 0
  })
}

const field_rows = [
  "#+..........+.o#",
  "+#..........#.+o",
  ".o++++......oo#+",
  "o.#+++......#+.o",
  "#+..oooooooo..+#",
  "+#..o##oo##o..#+",
  "o...oo####oo..+.",
  "#...ooo##ooo..oo",
  "+o..oo####oo...#",
  ".#..o##oo##o..#.",
  "#...oooooooo..o+",
  "++..oooooooo..##",
  "+#####....++++#o",
  "o+###......+++o#",
  "#.##........++.+",
  ".+#..........+#.",
]

// A 16 by 16 picture in four shades. Its 256 colors all differ, and none is white.
fn field() -> Text {
  var file = "P3\n16 16\n255\n"
  for y, row in field_rows {
    for x, symbol in row.bytes {
      level = match symbol {
        '#' => 10
        '+' => 85
        '.' => 150
        else => 220
      }

      file.add("{level + x} {level + y} {level}\n")
    }
  }

  file
}

test "a mirror fills the border with my picture, and adds no white to its colors" with scenarios {
  with_tool(() => {
    write_file("field.ppm", field())
    made = "Wrote 5 shadows of a 20 x 24 picture.\nAny 4 will restore it, and fewer won't.\n"
      + "Your 16 x 16 picture is 2 from the left and 4 from the top.\n"
    expect run_command("make hunt --picture field.ppm --mirror --shadows 5 --need 4")
      == CommandResult { stdout: made }
    expect run_command("peel hunt/05.shadow hunt/01.shadow hunt/02.shadow hunt/04.shadow").stdout
        .lines()
      == [
        ".  .#+++......#+.  .",
        "#++#..........#.+  +",
        "+##+..........+. ## ",
        " .. ++++......  #++#",
        "+##+..        ..+##+",
        ".  ...  ####  ..+..+",
        " ++ ..  ####  ...##.",
        ".##...        .. ++ ",
        "#++#####....++++#  #",
        ".##.##........++.++.",
        "+..+#..........+#..#",
        "+  +###......+++ ## ",
        "Enough: you have 4 of 5 shadows.",
        "Katz criterion: 20 of 20 across, or 9 of 24 down.",
        "480 of 480 pixels are known.",
      ]

    expect run_command("peel hunt/01.shadow hunt/02.shadow hunt/03.shadow").stdout.lines() == [
      ".  .#?????....#+.  .",
      "???????????????.+  +",
      "????????????????????",
      "????????????????????",
      "????????????????????",
      "????????????????????",
      "????????????????????",
      "????????????????????",
      "????????????????????",
      "????????????????????",
      "+..+#???????????????",
      "+  +###...?????+ ## ",
      "Not enough: you have 3 of 5 shadows.",
      "Katz criterion: 15 of 20 across, or 8 of 24 down.",
      "100 of 480 pixels are known.",
    ]

    expect run_command("make plain --picture field.ppm --shadows 5 --need 4")
      == CommandResult { stdout: "{made}Its colors were reduced.\n" }
    expect run_command("check hunt/01.shadow hunt/02.shadow plain/03.shadow")
      == failure(3, "plain/03.shadow and hunt/01.shadow belong to different puzzles")
  })
}

test "a small picture is reflected back and forth" with scenarios {
  with_tool(() => {
    write_file(
      "strip.ppm",
      "P3\n2 3\n255\n0 0 0 0 200 0\n90 140 255 0 0 0\n255 255 255 90 140 255\n",
    )
    expect run_command("make hunt --mirror --picture strip.ppm --shadows 7") == CommandResult {
      stdout: "Wrote 7 shadows of a 7 x 36 picture.\nAny 7 will restore it, and fewer won't.\n"
        + "Your 2 x 3 picture is 2 from the left and 16 from the top.\n",
    }

    expect run_command("peel {entries_of("hunt").join(" ")}") == CommandResult {
      stdout: ".  ..  \n#..##..\n+##++##\n".repeat(6)
        + "Enough: you have 7 of 7 shadows.\nKatz criterion: 7 of 7 across, or 19 of 36 down.\n"
        + "252 of 252 pixels are known.\n",
    }
  })
}

test "a mirror changes nothing if my picture needs no border" with scenarios {
  with_tool(() => {
    (width, height) = each((16, 16), (30, 20))
    write_file("mine", samples.p6_of(samples.random_photo(width, height, 1)))
    made = run_command("make plain --picture mine --shadows 2")
    expect made.stdout.starts_with("Wrote 2 shadows of a {width} x {height} picture.")
    expect run_command("make hunt --picture mine --shadows 2 --mirror") == made
    expect entries_of("hunt").map(path => contents(path))
      == entries_of("plain").map(path => contents(path))
  })
}

test "--mirror is in the help, needs a picture and takes no value" with scenarios {
  with_tool(() => {
    write_file("field.ppm", field())
    expect run_command("make --help").stdout.contains("--mirror")
    expect_refusal("--mirror --seed 5", "--mirror needs --picture")
    expect_refusal("--mirror", "--mirror needs --picture")
    expect_refusal("--picture field.ppm --mirror={each("yes", "true", "false")}", "--mirror")
  })
}

// Which of a side's pixels is seen at this distance from its start, an edge at a time.
fn bounced(at: Int, side: Int) -> Int {
  if at < 0 { return bounced(-1 - at, side) }
  if at >= side { bounced(2 * side - 1 - at, side) } else { at }
}

test "a mirrored border is all reflections, but for those of my secret that could show early" (
  width: samples.SmallSide,
  height: samples.SmallSide,
  seed: u8,
  area: [u8; 4],
  choice: u8,
  spare: u8,
) with scenarios {
  original = samples.random_photo(width, height, seed)
  secret = samples.secret_in(original.frame, area)
  needed = 1 + Int(choice) % 5
  count = needed + spare % 3
  options = "--secret {secret} --shadows {count} --need {needed}"
  with_tool(() => {
    write_file("mine", samples.p6_of(original))
    made = run_command("make hunt --picture mine --mirror {options}")
    expect made == run_command("make plain --picture mine {options}")
    (frame, chosen) = read_puzzle(count)
    expect chosen == entries_of("plain").map(path => samples.decode(contents(path)).label.direction)

    (from_left, from_top) = place_in(made)
    are_early = samples.shown_early(frame, chosen, needed)
    for at, color in peeled(entries_of("hunt").last_items(needed)).pixels {
      x = bounced(at % frame.width - from_left, width)
      y = bounced(at / frame.width - from_top, height)
      would_leak = are_early[at] and covers(secret, x, y)
      expect color == if would_leak { palette.white } else { original.pixels[y * width + x] }
    }
  })
}

test "with a mirror, what too few shadows show doesn't depend on my secret" with scenarios {
  // The first is the default, which so small a picture's border reaches.
  (option, left, top, size) = each(
    ("", 1, 1, 2),
    ("--secret 0,0,2,2", 0, 0, 2),
    ("--secret 3,3,1,1", 3, 3, 1),
    ("--secret 0,0,4,4", 0, 0, 4),
  )
  with_tool(() => {
    for (name, level) in [("dark", 0), ("light", 150)] {
      pixels = List.filled_by(16, at => {
        is_secret = left <= at % 4 < left + size and top <= at / 4 < top + size
        palette.gray(if is_secret { u8(level) } else { 85 })
      })

      write_file("mine", samples.p6_of(photo.Photo {
        frame: Frame { width: 4, height: 4 },
        pixels,
      }))

      expect run_command(
        "make {name} --picture mine --mirror {option} --shadows 5 --need 4"
      ).exit_code == 0
    }

    for subset in u64(1)..32 {
      numbers = [1, 2, 3, 4, 5].filter(number => (subset >> (number - 1)) & 1 == 1)
      dark = run_command("peel {numbers.map(number => "dark/0{number}.shadow").join(" ")}")
      light = run_command("peel {numbers.map(number => "light/0{number}.shadow").join(" ")}")
      expect (dark == light) == (numbers.size < 4)
    }
  })
}

test "white that stands in for my secret counts as a color, and a reflection has its original's"
    with scenarios {
  with_tool(() => {
    write_file("field.ppm", field())
    made = run_command("make hunt --picture field.ppm --mirror --secret 0,0,2,2 --shadows 4")
    expect made.stdout.ends_with("Its colors were reduced.\n")
    (whole, (left, top)) = (peeled(entries_of("hunt")), place_in(made))
    width = whole.frame.width
    expect whole.pixels.has(palette.white)
    for at, color in whole.pixels {
      (x, y) = (bounced(at % width - left, 16), bounced(at / width - top, 16))
      expect color == whole.pixels[(top + y) * width + left + x]
        or (color == palette.white and x < 2 and y < 2)
    }
  })
}

// An 8 by 6 picture in four grays.
fn tiles() -> Text {
  levels = [
    [20, 20, 100, 100, 160, 160, 230, 230],
    [20, 100, 160, 230, 230, 160, 100, 20],
    [230, 160, 100, 20, 20, 100, 160, 230],
    [100, 230, 20, 160, 160, 20, 230, 100],
    [160, 160, 20, 20, 230, 230, 100, 100],
    [230, 100, 230, 100, 20, 160, 20, 160],
  ]

  rows = levels.map(row => row.map(level => "{level} {level} {level}").join(" "))
  "P3\n8 6\n255\n{rows.join("\n")}\n"
}

test "a hunt for my own picture is set and played, and survives a player's slips" with scenarios {
  with_tool(() => {
    write_file("tiles.ppm", tiles())
    expect run_command("make hunt --picture tiles.ppm --shadows 9 --need 2 --shadows 3")
      == CommandResult {
        stdout: "Wrote 3 shadows of a 10 x 8 picture.\nAny 2 will restore it, and fewer won't.\n"
          + "Your 8 x 6 picture is 1 from the left and 1 from the top.\n",
      }

    enough = "Enough: you have 2 of 3 shadows.\nKatz criterion: 10 of 10 across, or 3 of 8 down.\n"
    expect run_command("check hunt/03.shadow hunt/01.shadow hunt/03.shadow")
      == CommandResult { stdout: enough }

    third = contents("hunt/03.shadow")
    expect run_command("peel hunt/01.shadow hunt/02.shadow --out hunt/03.shadow")
      == failure(2, "hunt/03.shadow is a shadow, so it won't be overwritten")
    expect contents("hunt/03.shadow") == third

    expect run_command("peel hunt/03.shadow hunt/02.shadow --out map.png") == CommandResult {
      stdout: "          \n #+.  .+# \n + #..# + \n  + +#.#. \n{enough}80 of 80 pixels are known.\n",
    }

    expect run_command("check hunt/01.shadow hunt/02.shadow map.png")
      == failure(3, "map.png isn't a shadow file")
  })
}

test "a message with an ampersand is refused" with scenarios {
  with_tool(() => expect_refusal(`--message "Tom & Ann"`, "the message can't have &,"))
}

test "if a comment touches a P6 file's 255, a spare space after it is the header's" with scenarios {
  with_tool(() => {
    write_file("comment.ppm", "P6 1 1 255#\n UU\n")
    expect run_command("make hunt --picture comment.ppm --shadows 1") == CommandResult {
      stdout: "Wrote 1 shadow of a 1 x 1 picture.\nAny 1 will restore it, and fewer won't.\n"
        + "Your 1 x 1 picture is 0 from the left and 0 from the top.\n",
    }

    expect run_command("peel hunt/01.shadow") == CommandResult {
      stdout: "#\nEnough: you have 1 of 1 shadow.\nKatz criterion: 1 of 1 across, or 1 of 1 down.\n"
        + "1 of 1 pixels are known.\n",
    }

    expect peeled(entries_of("hunt")).pixels == [Color { red: 'U', green: 'U', blue: '\n' }]
  })
}
