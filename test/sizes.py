#!/usr/bin/env python3
# Checks that the built program, $PROGRAM, finds sizes quickly.
import os, signal, subprocess
from helpers import PROGRAM, run


# The time until make's first complaint. It's then killed, since some of these puzzles are huge.
# Counting its own time on the processor leaves out a busy machine's delays.
def expect_quickly(complaint, *arguments):
    process = subprocess.Popen([PROGRAM, "make", *arguments], stderr=subprocess.PIPE, text=True)
    line = process.stderr.readline()
    os.kill(process.pid, signal.SIGKILL)
    seconds = os.wait4(process.pid, 0)[2].ru_utime
    assert complaint in line and seconds < 1, (arguments[:5], line, seconds)


run("make", "taken")

# The slowest searches that we know of. A size is picked before the folder is found to be taken.
expect_quickly("isn't empty", "taken", "--shadows", "65535", "--need", "1", "--message", ". " * 20000)
expect_quickly("Give --width", "taken", "--shadows", "3998", "--need", "2")
expect_quickly("Give --width", "taken", "--shadows", "65535", "--need", "2")
expect_quickly("would hide it", "tall", "--shadows", "30000", "--need", "2", "--width", "20001",
               "--height", "100")
expect_quickly("may show.\n", "none", "--shadows", "65535", "--need", "2", "--width", "2001")
