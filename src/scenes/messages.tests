// The message that `make` letters on a map, and that `peel` spells out.
import server/scenarios { CommandResult, read_file_bytes, run_command, write_file }
import ../banner
import ../geometry { Direction, Frame }
import ../samples
import ../treasure_map
import ./helpers { entries_of, expect_refusal, failure, small, three_of_four, with_tool }

test "a message can be read once there are enough shadows" with scenarios {
  with_tool(() => {
    expect run_command("make hunt --width 40 --height 40 --shadows 2 --message oak").exit_code == 0
    expect run_command("peel hunt/01.shadow hunt/02.shadow").stdout.contains(" █  █ █▀█ █▀▄ ")
    expect not run_command("peel hunt/01.shadow").stdout.contains("█▀█")
  })
}

test "a player with every shadow is told the locker that the drawing garbles" with scenarios {
  with_tool(() => {
    expect run_command(`make hunt --seed 1 --message "Locker 88 main hall"`) == CommandResult {
      stdout: "Wrote 12 shadows of a 648 x 400 picture.\nAny 12 will restore it, and fewer won't.\n"
        + "Keep the seed to yourself, since it draws the picture: 1\n",
    }

    expect run_command("peel {entries_of("hunt").join(" ")}").stdout.lines() == [
      "                                                                        ",
      "              ~~~~.~~~~...,,&&&&&&&,,,,,,~~~~~~                         ",
      "              ~~~.,,,,,,,,,&&&&&&&,,,,,,,,,,,,,....~~                   ",
      "      o  oo o ~~~,&&&,,,,,,&&&,,,,,,,..,,,,,,,,&&&&&,.~~~~              ",
      "       ~    ~~~.oo&&,,,,,,,&&&,,,,,,.~,&&&,,,^^^&&&&&&,,,.~~~  ~        ",
      "      ~~~~~~~~,,&&&o^^^,,&&&&&&&&&&&&&&&&,^^^^^^^^&&&&&,&&,...~~~~      ",
      "       ~~..,,,&&&&&&^o^^^&&&&&&&&&&&&&&&&^^^^^^^^^,&&&&&&&&,,,,,.~~~    ",
      "      ~~~~.,,&&&&&&&^^^^&o&&&&& X XX&&&&&&^^^^^^^^^,&&&&&&&&&&&,,.~~~~  ",
      "      ~~~~.,&&&&&&&^^^^&&&&&&&&&XXX &&&&&&&&&&&&,,,&&&&&&&&&&&&&&&,.~~  ",
      "     ~~~~~~.,&&&&&&&^^&&&&&&&&& &&& &&&&&&&&&&&&&&&&&&&&&&&&&&&&&&&&.~~ ",
      " ..,,...~~..,,&&&&&&&&&&&&&&&&&&&&&&&&&&&&&&&&&&&&,,,,,&&&^^,,,,,,,,,.~ ",
      " ,,,,.....,&,&&&&&& █   ▀▀▄ ▄▀▀  ▄▀ █▀▀ ▀▄   █▀██▀█  &&&&&^^^^^,,,,,,,~ ",
      " ~~.~~..,,,,,&&,,,, █▄▄ ▄▄▀ ▀▄▄  ▀▄ █▄▄  █   █▄██▄█  ,,,,,^^^^^&&,,,,.~ ",
      " ~~.,.,,,,,&&&&,,,, ▄     ▄  ▄▄▄▄  ▄   ▄▄  ▄  ▄  ▄   ,,,,,^^^&&&&,,,~~  ",
      " ~.,,,,,,,&&,&&,.., █▀▄▀ █▄█  █ █▀▄█   ██ █▄█ █  █   ,,,,,,&&&&&&,,.~   ",
      " ~.,,&&,,,,,,,,,,,, █    █ █ ▄█▄█  █   ██ █ █ █▄ █▄▄ &,,,&&&&&&&,,.~~   ",
      " .,,,&&&,,,,,,,,..~~~~~~~~.,,,,,,,,,,,,,&,&&&&&&&&&&&&&&&&&,,,,,,.~~    ",
      " ~...,&&,,,,,,.~~~~~~~~..,,,,,,,,,,,,,,,&&&&&&&&&&&&&&&&&&,..,,,. ~     ",
      " ~~~~~,,,,,,,,..~~~~~~.....,,&&&,,,,,,,,,&&&&&&&&&&&&&&,..~~~~~~o ▄▄▄   ",
      "      ~~,,,,,,.~~~~  ~~~~~~.,&&&&,,,,,,,&&&&&&&&&&&&,,,,...~~~ ▀▀█      ",
      "         ~~~~~~~        ~~~~.,,&&,,,.,,..,,&&&&&&&&&,.~~~.~~~~   █      ",
      " ▄▄▄▄▄▄▄▄▄▄▄▄▄▄▄▄▄▄▄▄▄▄▄▄▄▄▄▄▄▄▄▄▄▄▄▄▄▄▄▄▄▄▄▄▄▄▄▄▄▄▄▄▄▄▄▄▄▄▄▄▄▄▄▄▄▄▄▄▄▄ ",
      "                                                                        ",
      "Enough: you have 12 of 12 shadows.",
      "Katz criterion: 648 of 648 across, or 252 of 400 down.",
      "259,200 of 259,200 pixels are known.",
      "The message says: LOCKER 88 MAIN HALL",
    ]
  })
}

test "a message is spelled out where the drawing is too small to show it" with scenarios {
  with_tool(() => {
    options = "--shadows 3 --need 2 --width 200 --height 130 --seed 4"
    message = " It's  10:05 - go, dig at B8 or S5. Zone 2?! "
    expect run_command("make hunt {options} --message \"{message}\"") == CommandResult {
      stdout: "Wrote 3 shadows of a 200 x 130 picture.\nAny 2 will restore it, and fewer won't.\n"
        + "Keep the seed to yourself, since it draws the picture: 4\n",
    }

    expect run_command("peel hunt/03.shadow hunt/01.shadow --columns 10").stdout.lines() == [
      "  ,,,     ",
      ".,^,,&,^&~",
      "▄~~&&&&,, ",
      "     ~,   ",
      "Enough: you have 2 of 3 shadows.",
      "Katz criterion: 200 of 200 across, or 60 of 130 down.",
      "26,000 of 26,000 pixels are known.",
      "The message says: IT'S 10:05 - GO, DIG AT B8 OR S5. ZONE 2?!",
    ]
  })
}

const message_letters = "ABCDEFGHIJKLMNOPQRSTUVWXYZ0123456789.,!?'-:abcxyz      \t"

test "enough shadows spell out the message that was set, at any size, and fewer never do" (
  picks: List<u8>,
  across: u8,
  down: u8,
  columns: u8,
  seed: u8,
) with scenarios {
  message = picks.map(pick => "{Char(message_letters[Int(pick) % message_letters.size])}").join("")
  spelled = message.upper_ascii().words().list().join(" ")
  size = "--width {100 + Int(across)} --height {60 + Int(down)}"
  with_tool(() => {
    made = run_command("make hunt {size} {three_of_four} --seed {seed} \"--message={message}\"")
    if made.stderr.contains("the message doesn't fit") { return }
    expect made.exit_code == 0

    for count in 1..=4 {
      files = entries_of("hunt").last_items(count).join(" ")
      printed = run_command("peel {files} --columns {1 + Int(columns)}").stdout
      expect printed.cut_text(" pixels are known.\n").1
        == if count >= 3 and spelled != "" { "The message says: {spelled}\n" } else { "" }
    }
  })
}

test "too few shadows get no message, even if they show all of it" with scenarios {
  with_tool(() => {
    var picture = treasure_map.draw(Frame { width: 60, height: 40 }, 1)
    banner.add(edit picture, "oak")

    // This leaves only the pixels at the top left and the bottom right unknown.
    write_file("most", samples.files_of(picture, [Direction { p: 59, q: 39 }])[0])
    printed = run_command("peel most").stdout
    expect printed.contains("█▀█") and printed.ends_with("2,398 of 2,400 pixels are known.\n")
  })
}

test "a blank message isn't spelled out, and nor is one in my own picture" with scenarios {
  with_tool(() => {
    size = "--width 60 --height 40 --shadows 1"
    expect run_command("make blank {size} {each("", `--message ""`, `--message "  "`)}").exit_code
      == 0
    expect run_command("peel blank/01.shadow").stdout.ends_with("pixels are known.\n")

    // Only the palette tells this from a map.
    var picture = samples.colored_noise(60, 40, 1)
    picture.pixels = treasure_map.draw(picture.frame, 1).pixels
    banner.add(edit picture, "oak")
    write_file("own", samples.files_of(picture, [Direction { p: 60, q: 1 }])[0])
    expect run_command("peel own").stdout.ends_with("2,400 of 2,400 pixels are known.\n")
  })
}

test "a message that can't be written is refused" with scenarios {
  with_tool(() => {
    expect run_command("make hunt {small} --message café")
      == failure(2, "the message can't have é, only A to Z, digits and . , ! ? ' - :")
    expect run_command("make hunt {small} --message lighthouse")
      == failure(2, "the message doesn't fit on a 24 x 32 picture")
    expect read_file_bytes("hunt/01.shadow") is none
  })
}

test "a message with an ampersand is refused" with scenarios {
  with_tool(() => expect_refusal(`--message "Tom & Ann"`, "the message can't have &,"))
}
