#!/usr/bin/env python3
# Whatever the built program, $PROGRAM, has to print, and wherever that's cut off, it has to exit
# with 2 and say why.
import os, resource, shutil, signal, subprocess
from helpers import files_in, run

MAKE = ["make", "hunt", "--width", "24", "--height", "32", "--shadows", "4", "--need", "3",
        "--seed", "7"]
LARGEST_FILE = 1 << 20


def print_to(arguments, output, prepare=None):
    if arguments == MAKE:
        shutil.rmtree("hunt", ignore_errors=True)
    return run(*arguments, exit_code=None, stdout=output, preexec_fn=prepare, env={})


def limit_files():
    signal.signal(signal.SIGXFSZ, signal.SIG_IGN)
    resource.setrlimit(resource.RLIMIT_FSIZE, (LARGEST_FILE, LARGEST_FILE))


def run_with_room(arguments, room):
    with open("out", "ab") as output:
        output.truncate(LARGEST_FILE - room)
        return print_to(arguments, output, limit_files)


def expect_report(ended):
    assert ended.returncode == 2, ended
    assert ended.stderr.startswith(b'shadows: "standard output": '), ended
    assert ended.stderr.count(b"\n") == 1, ended


print_to(MAKE, subprocess.DEVNULL)
files = files_in("hunt")
for arguments in [MAKE, ["check", *files], ["check", files[0]], ["peel", *files],
                  ["peel", files[0]], ["--help"], ["make", "--help"]]:
    whole = print_to(arguments, subprocess.PIPE)
    size = len(whole.stdout)
    with open("/dev/full", "wb") as full:
        expect_report(print_to(arguments, full))
    expect_report(print_to(arguments, None, lambda: os.close(1)))

    line_starts = [0] + [at + 1 for at in range(size - 1) if whole.stdout[at] == ord("\n")]
    for room in line_starts + [size - 1]:
        expect_report(run_with_room(arguments, room))

    ended = run_with_room(arguments, size)
    assert (ended.returncode, ended.stderr) == (whole.returncode, b""), ended
    assert files_in("hunt") == files
