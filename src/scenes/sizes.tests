// The size that `make` picks for a map, and its warning that the middle may show.
import server/scenarios { CommandResult, main_host, run_command }
import ../samples
import ./helpers { contents, entries_of, failure, read_puzzle, with_tool }

const warning = "shadows: with too few shadows, some of the middle may show."

test "with no size given, one shadow fewer than needed shows none of the middle" with scenarios {
  (count, needed) = each((30, 18), (24, 12), (12, 12), (40, 20))
  with_tool(() => {
    made = run_command("make hunt --shadows {count} --need {needed} --seed 1")
    expect made.exit_code == 0 and made.stderr == ""
    (frame, chosen) = read_puzzle(count)
    expect not samples.shows_the_middle(frame, chosen.last_items(needed - 1))
  })
}

test "unless make warns, no collection that's too small shows any of the middle" (
  across: u8,
  down: u8,
  spare: u8,
  pick: u8,
) with scenarios {
  (width, height, needed) = (8 + Int(across) % 64, 16 + Int(down) % 64, 1 + Int(pick) % 5)
  count = needed + spare % 6
  with_tool(() => {
    made =
      run_command("make hunt --width {width} --height {height} --shadows {count} --need {needed}")

    if made.stderr.contains("hasn't room") { return }
    expect made.exit_code == 0
    (frame, chosen) = read_puzzle(count)
    expect made.stderr.starts_with(warning) or samples.hide_the_middle(frame, chosen, needed)
  })
}

test "the warning names a size that make takes without one, if there is any" with scenarios {
  with_tool(() => {
    expect run_command("make hunt {each("--width 640", "--height 400")} --seed 1")
      == CommandResult {
        stdout: "Wrote 12 shadows of a 640 x 400 picture.\nAny 12 will restore it, and fewer won't.\n"
          + "Keep the seed to yourself, since it draws the picture: 1\n",
        stderr: "{warning} --width 648 --height 400 would hide it.\n",
      }

    expect run_command("make better --width 648 --height 400").stderr == ""
    expect run_command("make widest --width 65535 --height 4 --shadows 2").stderr == "{warning}\n"
  })
}

test "a puzzle that's warned about is still made as it was" with scenarios {
  with_tool(() => {
    made = run_command("make wide --shadows 30 --need 18 --seed 1 --width 640 --height 400")
    expect made.exit_code == 0 and made.stderr.starts_with(warning)
    files = List.filled_by(17, at => "wide/{14 + at}.shadow").join(" ")
    expect run_command("check {files}") == CommandResult {
      exit_code: 1,
      stdout: "Not enough: you have 17 of 30 shadows.\n"
        + "Katz criterion: 629 of 640 across, or 81 of 400 down.\n",
    }
  })
}

test "with no size given, make writes what it would for the smallest that hides the middle"
    with scenarios {
  (options, count, needed, width) =
    each(("", 12, 12, 648), ("--need 8", 12, 8, 640), ("--shadows 7", 7, 7, 644))
  with_tool(() => {
    made = run_command("make hunt {options} --seed 1")
    expect made == CommandResult {
      stdout: "Wrote {count} shadows of a {width} x 400 picture.\n"
        + "Any {needed} will restore it, and fewer won't.\n"
        + "Keep the seed to yourself, since it draws the picture: 1\n",
    }

    expect run_command("make sized {options} --seed 1 --width {width} --height 400") == made
    expect entries_of("hunt").map(path => contents(path))
      == entries_of("sized").map(path => contents(path))
  })
}

test "with the defaults, 11 shadows show just the corners" with scenarios {
  with_tool(() => {
    expect run_command(`make hunt --seed 1 --message "Under the old oak"`).exit_code == 0
    files = entries_of("hunt")[..11].join(" ")
    expect run_command("peel {files} --columns 40").stdout.lines() == [
      "█▀▀▀▀▀▀▀▀▀▀▀▀?????????▀▀▀▀▀▀▀▀▀▀▀▀▀▀▀█ ",
      "█     ???????????????????????        █ ",
      "█  ????????????????????????????? ~   █ ",
      "???????????????????????????????????????",
      "???????????????????????????????????????",
      "???????????????????????????????????????",
      "???????????????????????????????????????",
      "???????????????????????????????????????",
      "█,,????????????????????????????????????",
      "█~.&,,?????????????????????????????  █ ",
      "█   .,,.~~???????????????????..~~    █ ",
      "▀              ~?????????~..~ ~      ▀ ",
      "Not enough: you have 11 of 12 shadows.",
      "Katz criterion: 594 of 648 across, or 239 of 400 down.",
      "75,168 of 259,200 pixels are known.",
    ]
  })
}

test "the picked size has room for the message" with scenarios {
  with_tool(() => {
    // Each M takes 6 dots, with the gap or a margin, and a banner is half as wide as its picture.
    made = run_command("make hunt --shadows 2 --message {"m".repeat(60)}")
    expect made.stdout.starts_with("Wrote 2 shadows of a 722 x 400 picture.") and made.stderr == ""
    expect run_command("make other --message café")
      == failure(2, "the message can't have é, only A to Z, digits and . , ! ? ' - :")
  })
}

test "if no size will do, make writes nothing, and says to give one" with scenarios {
  with_tool(() => {
    options = each("--shadows 100", "--message {"m".repeat(200)}")
    expect run_command("make hunt {options}") == failure(
      2,
      "no picture up to 2000 x 2000 has room for this puzzle and hides its middle. "
        + "Give --width and --height, or ask for fewer",
    )

    expect not main_host().edit_disk(disk => disk.folders.has("hunt"))
  })
}

test "make doesn't warn if one shadow is enough, or if it refuses" with scenarios {
  with_tool(() => {
    expect run_command("make hunt --width 7 --height 1 --need 1").stderr == ""
    expect run_command("make hunt --width 640")
      == failure(2, "hunt isn't empty, and each puzzle needs its own folder")
  })
}
