#!/usr/bin/env python3
# Plays a whole hunt on a poster with the built program, $PROGRAM. The hashes are of what the plain,
# untuned program wrote, so they also show that a seed still makes the same files.
import hashlib, os
from helpers import files_in, hash_of, run

SHADOWS = "50fc71621a84dcae8733b410f8a4f93c97ec3b2a973ad30ae5eddf912772f65f"
PNG = "deb97b0ce9b6d527010d7d6f88c054c3e4c1494cdc1c51e08b76ba3b5a656a71"
PEELS = {
    6: "7b1539eced7fc207fbe1ca182c433d88221afc46b9d0b20162c253c5235e41c4",
    11: "8f3c03aee482253ebf8d6de61032056194ea898aa9c2ee99c797b9a3e2159a0e",
    12: "70d89be0c66867532f5fc752e14a6fa5c95211f9cd9f3ab55824d318a6010434",
    16: "b303d2a21f94b3022b321594bea07ccf530bf5fc266182e65274eeef0b7ee006",
}

run("make", "hunt", "--width", "8000", "--height", "6000", "--shadows", "16", "--need", "12",
    "--seed", "7", "--message", "Under the old oak", env={})
files = files_in("hunt")
assert hash_of(files) == SHADOWS

for count, expected in PEELS.items():
    run("check", *files[:count], exit_code=0 if count >= 12 else 1, env={})
    out = ["--out", "map.png"] if count == 12 else []
    printed = run("peel", *files[:count], *out, env={}).stdout
    before, _, message = printed.partition(b"The message says: ")
    assert hashlib.sha256(before).hexdigest() == expected, count
    assert message == (b"UNDER THE OLD OAK\n" if count >= 12 else b""), (count, message)

assert hash_of(["map.png"]) == PNG

# Peeling reads nothing off a spare shadow, but one wrong bit in its last sum is still noticed.
with open(files[-1], "r+b") as file:
    file.seek(-1, os.SEEK_END)
    file.write(b"\x01")
assert run("peel", *files, exit_code=3, env={}).stdout == b""
