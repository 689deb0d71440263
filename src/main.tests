// The command line, tried with the real main on a simulated machine. What each command does is
// tested that way too, by subject, in scenes/.
import server/scenarios { run_command, start_command, write_file }
import ./scenes/helpers { expect_refusal, small, with_puzzle, with_tool }
import ./scenes/own_picture { garden }

test "options that don't go with my picture are refused by name" with scenarios {
  with_tool(() => {
    write_file("garden.ppm", garden(191))
    for secret in ["10,1,4,2", "0,9,1,2", "1,1,0,2", "1,1,2", "-1,1,2,2", "here", `""`] {
      expect_refusal("--picture garden.ppm --secret {secret}", "--secret")
    }

    expect_refusal("--secret 1,1,2,2", "--secret needs --picture")
    for option in ["--width 640", "--height 400", "--seed 1", "--message oak", `--message ""`] {
      expect_refusal("--picture garden.ppm {option}", "--picture can't be used with")
    }

    expect run_command("make hunt --picture garden.ppm --secret 0,0,13,10").exit_code == 0
  })
}

test "a second --secret is refused, even if it's the same" with scenarios {
  with_tool(() => {
    write_file(
      "yard.ppm",
      "P3\n4 4\n255\n0 0 0 60 0 0 120 0 0 180 0 0\n0 60 0 60 60 0 120 60 0 180 60 0\n"
        + "0 120 0 60 120 0 120 120 0 180 120 0\n0 180 0 60 180 0 120 180 0 180 180 0\n",
    )

    second = each("--secret 2,2,1,1", "--secret=2,2,1,1", "--secret 0,0,1,1")
    expect_refusal(
      "--picture yard.ppm --secret 0,0,1,1 --shadows 2 {second}",
      "--secret: there can be only one, so give one rectangle around everything",
    )
  })
}

test "the help doesn't offer a second --secret" with scenarios {
  with_tool(() => {
    help = run_command("make --help")
    expect help.exit_code == 0 and help.stdout.contains("--secret TEXT   the one part")
    expect not help.stdout.contains("repeated")
  })
}

test "any other option that's repeated takes its last value" with scenarios {
  with_tool(() => {
    expect run_command("make hunt --seed 1 --width 9 --shadows 9 --need 1 {small} --seed 7")
      == run_command("make other {small} --seed 7")

    write_file("garden.ppm", garden(191))
    expect run_command("make own --picture lost --mirror --picture garden.ppm --mirror").exit_code
      == 0
  })
}

test "a reader that goes away ends peel quietly" with scenarios {
  with_puzzle(() => {
    process = start_command("peel hunt/01.shadow")
    process.close_output()
    expect process.wait_for_exit(1m) == 141
  })
}
