#!/usr/bin/env python3
# Checks that the built program, $PROGRAM, still makes and reads older puzzles, and finds sizes quickly.
import glob, hashlib, os, signal, subprocess

PROGRAM = os.environ["PROGRAM"]

# What these options made with no size, when that meant 640 by 400.
OLDER = {
    "12": "0c12bca02c9fa5fa845dbcbcffb02e8f55cb0e987a563efdd9d3132d8e51e515",
    "30 --need 18": "d72a34376e3c3aa2212c8aacefa5dd4a3340d4b0a61fca7a034954e691ec6a51",
}

for number, (options, expected) in enumerate(OLDER.items()):
    subprocess.run([PROGRAM, "make", f"older{number}", "--shadows", *options.split(), "--seed", "1",
                    "--message", "Under the old oak", "--width", "640", "--height", "400"],
                   check=True, capture_output=True)
    paths = sorted(glob.glob(f"older{number}/*"))
    files = b"".join(open(path, "rb").read() for path in paths)
    assert hashlib.sha256(files).hexdigest() == expected, options
    peeled = subprocess.run([PROGRAM, "peel", *paths], check=True, capture_output=True).stdout
    assert peeled.endswith(b"\nThe message says: UNDER THE OLD OAK\n"), options


# The time until make's first complaint. It's then killed, since some of these puzzles are huge.
# Counting its own time on the processor leaves out a busy machine's delays.
def expect_quickly(complaint, *arguments):
    process = subprocess.Popen([PROGRAM, "make", *arguments], stderr=subprocess.PIPE, text=True)
    line = process.stderr.readline()
    os.kill(process.pid, signal.SIGKILL)
    seconds = os.wait4(process.pid, 0)[2].ru_utime
    assert complaint in line and seconds < 1, (arguments[:5], line, seconds)


# The slowest searches that we know of. A size is picked before the folder is found to be taken.
expect_quickly("isn't empty", "older0", "--shadows", "65535", "--need", "1", "--message", ". " * 20000)
expect_quickly("Give --width", "older0", "--shadows", "3998", "--need", "2")
expect_quickly("Give --width", "older0", "--shadows", "65535", "--need", "2")
expect_quickly("would hide it", "tall", "--shadows", "30000", "--need", "2", "--width", "20001",
               "--height", "100")
expect_quickly("may show.\n", "none", "--shadows", "65535", "--need", "2", "--width", "2001")
