#!/usr/bin/env python3
# Runs the built program, $PROGRAM, on a million pixels and a dozen shadows. It reads the PNGs with
# Python's own zlib, so it also checks that other programs can open them.
import glob, os, struct, subprocess, time, zlib

SIDE = 1000
UNKNOWN = {bytes([0x30] * 3), bytes([0x44] * 3)}


def run(*arguments):
    return subprocess.run([os.environ["PROGRAM"], *arguments], check=True, capture_output=True).stdout


def peel(files):
    start = time.monotonic()
    printed = run("peel", *files, "--out", "map.png").decode()
    seconds = time.monotonic() - start
    assert seconds < 10, f"peeling took {seconds} s"
    return printed, read_png("map.png")


def read_png(path):
    data, at, stream = open(path, "rb").read(), 8, b""
    while at < len(data):
        (size,) = struct.unpack_from(">I", data, at)
        chunk = data[at + 4 : at + 8 + size]
        assert struct.unpack_from(">I", data, at + 8 + size) == (zlib.crc32(chunk),)
        if chunk.startswith(b"IDAT"):
            stream += chunk[4:]
        at += 12 + size

    rows, row_size = zlib.decompress(stream), 1 + 3 * SIDE
    assert len(rows) == SIDE * row_size
    starts = (y * row_size + 1 + 3 * x for y in range(SIDE) for x in range(SIDE))
    return [rows[start : start + 3] for start in starts]


picture = ["--width", str(SIDE), "--height", str(SIDE), "--seed", "5", "--message", "Under the oak"]
run("make", "dozen", *picture)
files = sorted(glob.glob("dozen/*"))
assert len(files) == 12

printed, whole = peel(files)
assert "1,000,000 of 1,000,000 pixels are known" in printed
assert UNKNOWN.isdisjoint(whole)

# When one shadow is enough, each of its sums is a single pixel, so it gives the picture another way.
run("make", "single", *picture, "--shadows", "1")
assert peel(["single/01.shadow"])[1] == whole

printed, part = peel(files[1:])
known = [at for at, color in enumerate(part) if color not in UNKNOWN]
assert 0 < len(known) < SIDE * SIDE / 2
assert f"{len(known):,} of 1,000,000 pixels are known" in printed
assert all(part[at] == whole[at] for at in known)

# A long, low picture needs steps of several widths, which is the slowest way to peel.
run("make", "banner", "--width", "20000", "--height", "50", "--seed", "5")
start = time.monotonic()
printed = run("peel", *glob.glob("banner/*")).decode()
seconds = time.monotonic() - start
assert seconds < 10, f"peeling took {seconds} s"
assert "1,000,000 of 1,000,000 pixels are known" in printed
