#!/usr/bin/env python3
# Hides a 4,000 by 3,000 photo with the built program, $PROGRAM. Python's own zlib packs the
# PNG, so it also checks that other programs' files can be read.
import os, random, resource, struct, zlib
from helpers import files_in, hash_of, read_png, run

WIDTH, HEIGHT = 4000, 3000

# A lost shadow has to be replaceable by any later version, on any machine.
SHADOWS = "640561ed6fb6c027e9e4db1df19a15cc50b3e5dced57579db2ed14f30df0be1e"
MIRRORED_SHADOWS = "41ae8bf2095fa157832cf3a61e39e57720689021ffe17c6509a91ac93975250a"


# Returns all that it prints. Counting its own time on the processor leaves out a busy machine's
# delays.
def run_timed(*arguments, within=10, **options):
    before = resource.getrusage(resource.RUSAGE_CHILDREN).ru_utime
    ended = run(*arguments, **options)
    seconds = resource.getrusage(resource.RUSAGE_CHILDREN).ru_utime - before
    assert seconds < within, (ended, seconds)
    return (ended.stdout + ended.stderr).decode()


def chunk(kind, body):
    return struct.pack(">I", len(body)) + kind + body + struct.pack(">I", zlib.crc32(kind + body))


def write_png(path, rows):
    header = struct.pack(">IIBBBBB", WIDTH, HEIGHT, 8, 2, 0, 0, 0)
    stream = zlib.compress(b"".join(b"\0" + row for row in rows), 1)
    with open(path, "wb") as file:
        file.write(b"\x89PNG\r\n\x1a\n" + chunk(b"IHDR", header))
        for at in range(0, len(stream), 8192):
            file.write(chunk(b"IDAT", stream[at : at + 8192]))
        file.write(chunk(b"IEND", b""))


def peeled_rows(files):
    run_timed("peel", *files, "--out", "peeled.png")
    return read_png("peeled.png")


def colors_in(rows):
    return {color for row in rows for color in zip(row[0::3], row[1::3], row[2::3])}


# Noise has millions of colors, which is the most work to reduce.
noise = random.Random(1)
rows = [noise.randbytes(3 * WIDTH) for _ in range(HEIGHT)]
write_png("photo.png", rows)
secret = ["--secret", "3400,400,400,320"]
made = run_timed("make", "hunt", "--picture", "photo.png", *secret)
assert made == (
    "Wrote 12 shadows of a 5076 x 3467 picture.\nAny 12 will restore it, and fewer won't.\n"
    "Your 4000 x 3000 picture is 7 from the left and 467 from the top.\nIts colors were reduced.\n")

ppm = b"P6 4000 3000 255\n" + b"".join(rows)
run_timed("make", "again", "--picture", "/dev/stdin", *secret, input=ppm, env={"STET_CORES": "1"})
files = files_in("hunt")
assert hash_of(files) == hash_of(files_in("again")) == SHADOWS, hash_of(files)

whole = peeled_rows(files)
assert colors_in(whole[:467]) == {(255, 255, 255)}
for y in range(0, HEIGHT, 7):
    assert max(abs(a - b) for a, b in zip(rows[y], whole[467 + y][3 * 7 :])) <= 32

hidden = colors_in(row[3 * 3407 : 3 * 3807] for row in peeled_rows(files[1:])[867:1187])
assert len(hidden) == 2 and hidden.isdisjoint(colors_in(whole[::7]))

# The secret is reflected to the right, above, and both ways. Each copy is white where it could show.
assert run_timed("make", "mirrored", "--picture", "photo.png", "--mirror", *secret) == made
files = files_in("mirrored")
assert hash_of(files) == MIRRORED_SHADOWS, hash_of(files)
whole, part = peeled_rows(files), peeled_rows(files[1:])
gaps = 0
for y in range(0, 3467, 7):
    row = y - 467 if y >= 467 else 466 - y
    original = whole[467 + row][3 * 7 : 3 * 4007]
    assert max(abs(a - b) for a, b in zip(rows[row], original)) <= 32
    for x, column in enumerate([*range(6, -1, -1), *range(4000), *range(3999, 2930, -1)]):
        color, early = whole[y][3 * x : 3 * x + 3], part[y][3 * x : 3 * x + 3]
        is_secret = 3400 <= column < 3800 and 400 <= row < 720
        if color != original[3 * column : 3 * column + 3]:
            assert is_secret and color == b"\xff\xff\xff"
            gaps += 1
        elif is_secret:
            assert early != color or color == b"\xff\xff\xff"
assert gaps > 0

# What isn't a picture is refused before its end, and a hopeless search gives up at once.
assert "isn't a PNG" in run_timed("make", "none", "--picture", "/dev/zero", exit_code=2, within=1)
for count, needed in [("65535", "2"), ("20000", "3"), ("65535", "65535")]:
    assert "no size" in run_timed("make", "none", "--picture", "/dev/stdin", "--shadows", count,
                                  "--need", needed, input=b"P3 1 1 255 0 0 0", exit_code=2, within=1)
assert not os.path.exists("none")
