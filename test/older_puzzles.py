#!/usr/bin/env python3
# Checks that the built program, $PROGRAM, still makes the files of older puzzles, and reads their
# messages.
from helpers import files_in, hash_of, run

# What these options made with no size, when that meant 640 by 400.
OLDER = {
    "12": "0c12bca02c9fa5fa845dbcbcffb02e8f55cb0e987a563efdd9d3132d8e51e515",
    "30 --need 18": "d72a34376e3c3aa2212c8aacefa5dd4a3340d4b0a61fca7a034954e691ec6a51",
}

for number, (options, expected) in enumerate(OLDER.items()):
    run("make", f"older{number}", "--shadows", *options.split(), "--seed", "1",
        "--message", "Under the old oak", "--width", "640", "--height", "400")
    files = files_in(f"older{number}")
    assert hash_of(files) == expected, options
    assert run("peel", *files).stdout.endswith(b"\nThe message says: UNDER THE OLD OAK\n"), options
