// Hiding a setter's own picture, and its secret.
import server/scenarios { CommandResult, run_command, write_file }
import ../palette
import ../samples
import ./helpers {
  contents, covers, entries_of, failure, peeled, place_in, three_of_four, with_tool,
}

const garden_rows = [
  "kkkkkkkkkkkkk",
  "kgg..bb...r.k",
  "kgg..bb...rrk",
  "k....bb.....k",
  "k..sssssss..k",
  "k..s.ddd.s..k",
  "k..s.ddd.s..k",
  "k..sssssss..k",
  "kbb.......ggk",
  "kkkkkkkkkkkkk",
]

// A 13 by 10 picture, whose flowers have this much red.
pub fn garden(red: Int) -> Text {
  rows = garden_rows.map(
    row => row.bytes
      .map(letter => match letter {
        'k' => "0 0 0"
        'g' => "0 192 0"
        'b' => "90 140 255"
        'r' => "{red} 0 0"
        's' => "250 200 125"
        'd' => "68 68 68"
        else => "255 255 255"
      })
      .join(" ")
  )
  "P3\n# the garden\n13 10\n255\n{rows.join("\n")}\n"
}

// An 8 by 6 picture in four grays.
fn tiles() -> Text {
  levels = [
    [20, 20, 100, 100, 160, 160, 230, 230],
    [20, 100, 160, 230, 230, 160, 100, 20],
    [230, 160, 100, 20, 20, 100, 160, 230],
    [100, 230, 20, 160, 160, 20, 230, 100],
    [160, 160, 20, 20, 230, 230, 100, 100],
    [230, 100, 230, 100, 20, 160, 20, 160],
  ]

  rows = levels.map(row => row.map(level => "{level} {level} {level}").join(" "))
  "P3\n8 6\n255\n{rows.join("\n")}\n"
}

test "make hides my own picture, and enough shadows draw it" with scenarios {
  with_tool(() => {
    write_file("garden.ppm", garden(191))
    expect run_command("make hunt --picture garden.ppm {three_of_four}") == CommandResult {
      stdout: "Wrote 4 shadows of a 15 x 16 picture.\nAny 3 will restore it, and fewer won't.\n"
        + "Your 13 x 10 picture is 1 from the left and 3 from the top.\n",
    }

    expect run_command("peel hunt/04.shadow hunt/01.shadow hunt/03.shadow").stdout.lines() == [
      "               ",
      "               ",
      " #++  ..   # # ",
      " #    ..     # ",
      " #  . +++ .  # ",
      " #  .......  # ",
      " ############# ",
      "               ",
      "Enough: you have 3 of 4 shadows.",
      "Katz criterion: 15 of 15 across, or 4 of 16 down.",
      "240 of 240 pixels are known.",
    ]
  })
}

test "a hunt for my own picture is set and played, and survives a player's slips" with scenarios {
  with_tool(() => {
    write_file("tiles.ppm", tiles())
    expect run_command("make hunt --picture tiles.ppm --shadows 9 --need 2 --shadows 3")
      == CommandResult {
        stdout: "Wrote 3 shadows of a 10 x 8 picture.\nAny 2 will restore it, and fewer won't.\n"
          + "Your 8 x 6 picture is 1 from the left and 1 from the top.\n",
      }

    enough = "Enough: you have 2 of 3 shadows.\nKatz criterion: 10 of 10 across, or 3 of 8 down.\n"
    expect run_command("check hunt/03.shadow hunt/01.shadow hunt/03.shadow")
      == CommandResult { stdout: enough }

    third = contents("hunt/03.shadow")
    expect run_command("peel hunt/01.shadow hunt/02.shadow --out hunt/03.shadow")
      == failure(2, "hunt/03.shadow is a shadow, so it won't be overwritten")
    expect contents("hunt/03.shadow") == third

    expect run_command("peel hunt/03.shadow hunt/02.shadow --out map.png") == CommandResult {
      stdout: "          \n #+.  .+# \n + #..# + \n  + +#.#. \n{enough}80 of 80 pixels are known.\n",
    }

    expect run_command("check hunt/01.shadow hunt/02.shadow map.png")
      == failure(3, "map.png isn't a shadow file")
  })
}

test "pictures whose sums are the same, but whose colors aren't, are different puzzles"
    with scenarios {
  with_tool(() => {
    for (name, red) in [("hunt", 191), ("other", 190)] {
      write_file("garden.ppm", garden(red))
      expect run_command("make {name} --picture garden.ppm {three_of_four}").exit_code == 0
    }

    expect samples.decode(contents("hunt/03.shadow")).shadow
      == samples.decode(contents("other/03.shadow")).shadow
    expect run_command("check hunt/01.shadow hunt/02.shadow other/03.shadow")
      == failure(3, "other/03.shadow and hunt/01.shadow belong to different puzzles")
  })
}

test "a secret near a corner is moved to the middle, and too few shadows don't show it"
    with scenarios {
  with_tool(() => {
    write_file("garden.ppm", garden(191))
    expect run_command("make hunt --picture garden.ppm --secret 10,1,2,2 {three_of_four}")
      == CommandResult {
        stdout: "Wrote 4 shadows of a 21 x 16 picture.\nAny 3 will restore it, and fewer won't.\n"
          + "Your 13 x 10 picture is 3 from the left and 3 from the top.\n",
      }

    expect run_command("peel hunt/01.shadow hunt/02.shadow").stdout.lines() == [
      "       ???????       ",
      "?????????????????????",
      "?????????????????????",
      "?????????????????????",
      "?????????????????????",
      "?????????????????????",
      "?????????????????????",
      "       ???????       ",
      "Not enough: you have 2 of 4 shadows.",
      "Katz criterion: 14 of 21 across, or 4 of 16 down.",
      "56 of 336 pixels are known.",
    ]
  })
}

test "enough shadows give back my picture, and one fewer show none of my secret" (
  width: samples.SmallSide,
  height: samples.SmallSide,
  seed: u8,
  area: [u8; 4],
  choice: u8,
  spare: u8,
) with scenarios {
  original = samples.random_photo(width, height, seed)
  secret = samples.secret_in(original.frame, area)
  needed = 2 + Int(choice) % 4
  options = "--secret {secret} --shadows {needed + spare % 3} --need {needed}"
  with_tool(() => {
    write_file("mine", samples.p6_of(original))
    made = run_command("make hunt --picture mine {options}")
    expect made.stderr == "" and made.stdout.lines().size == 3
    (from_left, from_top) = place_in(made)
    files = entries_of("hunt").last_items(needed).list()
    (whole, part) = (peeled(files), peeled(files[1..]))
    for at, color in whole.pixels {
      (x, y) = (at % whole.frame.width - from_left, at / whole.frame.width - from_top)
      expect color
        == if 0 <= x < width and 0 <= y < height {
          original.pixels[y * width + x]
        } else {
          palette.white
        }

      is_unknown = not whole.pixels.has(part.pixels[at])
      expect is_unknown or (part.pixels[at] == color and not covers(secret, x, y))
    }
  })
}
