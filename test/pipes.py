#!/usr/bin/env python3
# Gives the built program, $PROGRAM, shadows through a pipe. Wherever a shadow turns into something
# else, it has to be refused as a file would be, and before much more than a shadow has been read.
import subprocess
from helpers import PROGRAM, run

HEAD_SIZE = 46 + 32 * 2 + 8
ENDLESS = 200  # Pieces of 64 KB, which is far more than a pipe and a buffer hold.


def from_pipe(command, pieces):
    process = subprocess.Popen([PROGRAM, command, "/dev/stdin"], bufsize=0, stdin=subprocess.PIPE,
                               stdout=subprocess.PIPE, stderr=subprocess.PIPE)
    is_drained = True
    try:
        for piece in pieces:
            process.stdin.write(piece)
    except BrokenPipeError:
        is_drained = False
    output, errors = process.communicate()
    return (process.returncode, output, errors), is_drained


def from_file(command, contents):
    with open("file", "wb") as file:
        file.write(contents)
    with open("file", "rb") as file:
        ended = run(command, "/dev/stdin", exit_code=None, stdin=file)
    return ended.returncode, ended.stdout, ended.stderr


run("make", "hunt", "--shadows", "2", "--seed", "1")
shadow = open("hunt/01.shadow", "rb").read()

for command in ["check", "peel"]:
    for size in [*range(HEAD_SIZE + 5), len(shadow) // 2, len(shadow) - 1, len(shadow)]:
        start = shadow[:size]
        assert from_pipe(command, [start])[0] == from_file(command, start), (command, size)

        for junk in [b"\x00" * 65536, b"\xff" * 65536]:
            ended, is_drained = from_pipe(command, [start] + [junk] * ENDLESS)
            assert not is_drained, f"{command} read all the junk after {size} bytes of a shadow"
            assert ended[0] == 3 and ended == from_file(command, start + junk * 40), (command, size)
