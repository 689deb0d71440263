// These tests run the real main on a simulated machine.
import server/scenarios { CommandResult, check_concurrent, read_file_bytes, run_command }

import ./mojette

const small = "--width 24 --height 16 --shadows 4 --need 3"

fn with_tool(scene: fn()) { scenarios.run(main, autostart: false, scene) }

fn failure(exit_code: Int, message: Str) -> CommandResult {
  CommandResult { exit_code, stderr: "shadows: {message}\n" }
}

fn contents(path: Str) -> List<u8> { read_file_bytes(path) else panic("{path} is missing") }

test "make writes each shadow of the seed's picture to its own file" with scenarios {
  with_tool(() => {
    expect run_command("make hunt {small} --seed 7") == CommandResult {
      stdout: "Wrote 4 shadows of a 24 x 16 picture.\nAny 3 will restore it, and fewer won't.\n"
        + "Keep the seed to yourself, since it draws the picture: 7\n",
    }

    picture = treasure_map.draw(Frame { width: 24, height: 16 }, 7)
    for at, direction in directions.choose(picture.frame, 4, 3) {
      expect shadow_file.decode(contents("hunt/0{at + 1}.shadow")).shadow
        == mojette.cast(picture, direction)
    }

    expect read_file_bytes("hunt/05.shadow") is none
  })
}

test "each puzzle is new, and its seed makes it again" with scenarios {
  with_tool(() => {
    seed = run_command("make a {small}").stdout.words().last() else panic("no seed")
    expect run_command("make b {small}").exit_code == 0
    expect run_command("make c {small} --seed {seed}").exit_code == 0
    expect contents("a/01.shadow") != contents("b/01.shadow")
    expect contents("a/01.shadow") == contents("c/01.shadow")
  })
}

test "make leaves an earlier puzzle alone" with scenarios {
  with_tool(() => {
    expect run_command("make hunt {small}").exit_code == 0
    before = contents("hunt/01.shadow")
    expect run_command("make hunt {small}")
      == failure(2, "hunt isn't empty, and each puzzle needs its own folder")
    expect contents("hunt/01.shadow") == before
  })
}

test "two setters who pick one folder at once don't mix their puzzles" with scenarios {
  with_tool(() => check_concurrent("make hunt {small} --seed 1", "make hunt {small} --seed 2"))
}

test "make refuses a puzzle that can't be set" with scenarios {
  with_tool(() => {
    expect run_command("make hunt --width 10 --height 10") == failure(
      2,
      "a 10 x 10 picture hasn't room for 12 directions of which exactly 12 are needed. "
        + "Make it larger, or ask for fewer",
    )

    for options in ["--need 13", "--need 0", "--shadows 0", "--width 0", "--height 65536"] {
      expect run_command("make hunt {options}").exit_code == 2
    }

    expect read_file_bytes("hunt/01.shadow") is none
  })
}
