#!/usr/bin/env python3
# Runs the built program, $PROGRAM, on a million pixels and a dozen shadows.
import time
from helpers import files_in, read_png, run

SIDE = 1000
UNKNOWN = {bytes([0x30] * 3), bytes([0x44] * 3)}


def peel(files):
    start = time.monotonic()
    printed = run("peel", *files, "--out", "map.png").stdout.decode()
    seconds = time.monotonic() - start
    assert seconds < 10, f"peeling took {seconds} s"
    rows = read_png("map.png")
    assert [len(row) for row in rows] == [3 * SIDE] * SIDE
    return printed, [row[at : at + 3] for row in rows for at in range(0, len(row), 3)]


picture = ["--width", str(SIDE), "--height", str(SIDE), "--seed", "5", "--message", "Under the oak"]
run("make", "dozen", *picture)
files = files_in("dozen")
assert len(files) == 12

printed, whole = peel(files)
assert "1,000,000 of 1,000,000 pixels are known" in printed
assert UNKNOWN.isdisjoint(whole)

# When one shadow is enough, each of its sums is a single pixel, so it gives the picture another way.
run("make", "single", *picture, "--shadows", "1")
assert peel(["single/01.shadow"])[1] == whole

printed, part = peel(files[1:])
known = [at for at, color in enumerate(part) if color not in UNKNOWN]
assert 0 < len(known) < SIDE * SIDE / 2
assert f"{len(known):,} of 1,000,000 pixels are known" in printed
assert all(part[at] == whole[at] for at in known)

# A long, low picture needs steps of several widths, which is the slowest way to peel.
run("make", "banner", "--width", "20000", "--height", "50", "--seed", "5")
start = time.monotonic()
printed = run("peel", *files_in("banner")).stdout.decode()
seconds = time.monotonic() - start
assert seconds < 10, f"peeling took {seconds} s"
assert "1,000,000 of 1,000,000 pixels are known" in printed
