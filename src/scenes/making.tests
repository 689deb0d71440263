// What `make` writes, and the folders and puzzles that it refuses.
import server/scenarios {
  CommandResult, check_concurrent, main_host, read_file_bytes, run_command, write_file,
}
import ../directions
import ../geometry { Frame }
import ../models/plain_casting
import ../samples
import ../treasure_map
import ./helpers { contents, failure, small, with_puzzle, with_tool }

test "make writes each shadow of the seed's picture to its own file" with scenarios {
  with_tool(() => {
    expect run_command("make hunt {small} --seed 7") == CommandResult {
      stdout: "Wrote 4 shadows of a 24 x 32 picture.\nAny 3 will restore it, and fewer won't.\n"
        + "Keep the seed to yourself, since it draws the picture: 7\n",
    }

    picture = treasure_map.draw(Frame { width: 24, height: 32 }, 7)
    for at, direction in directions.choose(picture.frame, 4, 3) {
      expect samples.decode(contents("hunt/0{at + 1}.shadow")).shadow
        == plain_casting.cast(picture, direction)
    }

    expect read_file_bytes("hunt/05.shadow") is none
  })
}

test "each puzzle is new, and its seed makes it again" with scenarios {
  with_tool(() => {
    seed = run_command("make a {small}").stdout.words().last() else panic("no seed")
    expect run_command("make b {small}").exit_code == 0
    expect run_command("make c {small} --seed {seed}").exit_code == 0
    expect contents("a/01.shadow") != contents("b/01.shadow")
    expect contents("a/01.shadow") == contents("c/01.shadow")
  })
}

test "make leaves an earlier puzzle alone" with scenarios {
  with_tool(() => {
    expect run_command("make hunt {small}").exit_code == 0
    before = contents("hunt/01.shadow")
    expect run_command("make hunt {small}")
      == failure(2, "hunt isn't empty, and each puzzle needs its own folder")
    expect contents("hunt/01.shadow") == before
  })
}

test "if all that's in a refused folder is hidden, the first of it is named" with scenarios {
  with_tool(() => {
    refusal = "hunt isn't empty, and each puzzle needs its own folder"
    write_file("hunt/.drafts-17/01.shadow", "half written")
    expect run_command("make hunt") == failure(2, "{refusal}. It holds .drafts-17, which is hidden")

    for name in [".zebra", ".DS_Store", ".keep"] { write_file("hunt/{name}", "") }
    expect run_command("make hunt") == failure(2, "{refusal}. It holds .DS_Store, which is hidden")

    write_file(each("hunt/#note", "hunt/note"), "")
    expect run_command("make hunt") == failure(2, refusal)
    expect contents("hunt/.drafts-17/01.shadow") == "half written".bytes
  })
}

test "two setters who pick one folder at once don't mix their puzzles" with scenarios {
  with_tool(() => check_concurrent("make hunt {small} --seed 1", "make hunt {small} --seed 2"))
}

test "whatever fails, make leaves only whole files, and all of them if it succeeds" with scenarios {
  with_puzzle(() => {
    var exit_code = 0
    simulate(() => {
      exit_code = run_command("make again {small} --seed 7").exit_code
    })

    main_host().power_loss()
    for number in 1..=4 {
      file = read_file_bytes("again/0{number}.shadow")
      expect file == contents("hunt/0{number}.shadow") or (file is none and exit_code != 0)
    }
  })
}

test "make refuses a puzzle that can't be set" with scenarios {
  with_tool(() => {
    expect run_command("make hunt --width 10 --height 10") == failure(
      2,
      "a 10 x 10 picture hasn't room for 12 directions of which exactly 12 are needed. "
        + "Make it larger, or ask for fewer",
    )

    for options in ["--need 13", "--need 0", "--shadows 0", "--width 0", "--height 65536"] {
      expect run_command("make hunt {options}").exit_code == 2
    }

    expect read_file_bytes("hunt/01.shadow") is none
  })
}
