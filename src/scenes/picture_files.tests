// The kinds of picture file that `make` takes, and those that it refuses.
import server/scenarios { CommandResult, run_command, write_file }
import ../models/plain_png
import ../palette { Color }
import ../samples
import ./helpers { contents, entries_of, expect_refusal, peeled, with_tool }

test "the same pixels make the same files from any kind of file, and I'm told of a reduction"
    with scenarios {
  with_tool(() => {
    original = samples.random_photo(30, 20, 1)
    write_file("a.png", samples.p3_of(original))
    write_file("b", samples.p6_of(original))
    write_file("c.ppm", plain_png.file_of(original))
    for name in ["b", "a.png", "c.ppm"] {
      expect run_command("make {name}-hunt --picture {name} --shadows 2") == CommandResult {
        stdout: "Wrote 2 shadows of a 30 x 20 picture.\nAny 2 will restore it, and fewer won't.\n"
          + "Your 30 x 20 picture is 0 from the left and 0 from the top.\nIts colors were reduced.\n",
      }

      expect entries_of("{name}-hunt").map(path => contents(path))
        == entries_of("b-hunt").map(path => contents(path))
    }

    expect samples.largest_change(original.pixels, peeled(entries_of("b-hunt")).pixels) is 1..=32
  })
}

test "a picture that can't be taken is named, and nothing is made" with scenarios {
  with_tool(() => {
    write_file("short.ppm", "P3\n2 2\n255\n0 0 0 255 0 0\n0 255 0 0 0\n")
    write_file("photo.png", [0xff, 0xd8, 0xff, 0xe0].list().map(byte => u8(byte)))
    write_file("empty", "")
    write_file("line", "P6 65535 1 255\n{"abc".repeat(65_535)}")
    expect_refusal("--picture short.ppm", "shadows: short.ppm is cut short\n")
    expect_refusal("--picture photo.png", "photo.png is a JPEG. Save it as a PNG")
    expect_refusal("--picture empty", "empty isn't a PNG or a PPM")
    expect_refusal("--picture lost", "\"lost\": no such file")
    expect_refusal("--picture line", "no size up to 65535 x 65535 has room")
  })
}

test "a PNG that says to turn it a quarter is refused, with a secret or without" with scenarios {
  with_tool(() => {
    turn = plain_png.chunk("eXIf", concat([
      "MM",
      [0, 42, 0, 0, 0, 8, 0, 1],
      [1, 0x12, 0, 3, 0, 0, 0, 1, 0, 6, 0, 0],
      [0, 0, 0, 0],
    ]))

    write_file("turned.png", plain_png.file_of(samples.random_photo(40, 20, 1), turn))
    expect_refusal(
      "--picture turned.png {each("", "--secret 2,2,4,4")}",
      "turned.png is a PNG whose EXIF data says to turn or flip it. Save it upright, without an orientation",
    )
  })
}

test "a P6 file with Windows line ends is refused, though its last byte is a space" with scenarios {
  with_tool(() => {
    write_file("windows.ppm", concat([
      "P6\r\n2 1\r\n255\r\n",
      each([255, 0, 0, 200, 0, 32], "x00d0 ".bytes.list()),
    ]))
    expect_refusal("--picture windows.ppm --shadows 1", "windows.ppm is damaged")
  })
}

test "a P6 file may start with a pixel like a space, or else end with a newline" with scenarios {
  (file, first) = each(("P6\r2 1\r255\r\nx00d0", '\n'), ("P6\n2 1\n255\nx00d0 \n", 'x'))
  with_tool(() => {
    write_file("mine.ppm", file)
    expect run_command("make hunt --picture mine.ppm --shadows 1") == CommandResult {
      stdout: "Wrote 1 shadow of a 2 x 1 picture.\nAny 1 will restore it, and fewer won't.\n"
        + "Your 2 x 1 picture is 0 from the left and 0 from the top.\n",
    }

    expect Char(peeled(entries_of("hunt")).pixels[0].red) == first
  })
}

test "if a comment touches a P6 file's 255, a spare space after it is the header's" with scenarios {
  with_tool(() => {
    write_file("comment.ppm", "P6 1 1 255#\n UU\n")
    expect run_command("make hunt --picture comment.ppm --shadows 1") == CommandResult {
      stdout: "Wrote 1 shadow of a 1 x 1 picture.\nAny 1 will restore it, and fewer won't.\n"
        + "Your 1 x 1 picture is 0 from the left and 0 from the top.\n",
    }

    expect run_command("peel hunt/01.shadow") == CommandResult {
      stdout: "#\nEnough: you have 1 of 1 shadow.\nKatz criterion: 1 of 1 across, or 1 of 1 down.\n"
        + "1 of 1 pixels are known.\n",
    }

    expect peeled(entries_of("hunt")).pixels == [Color { red: 'U', green: 'U', blue: '\n' }]
  })
}
