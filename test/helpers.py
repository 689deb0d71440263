# What the scripts in this folder share. It has no #! line, so it isn't run as one of them.
import glob, hashlib, os, struct, subprocess, zlib

PROGRAM = os.environ["PROGRAM"]


# Runs the built program, and checks its exit code unless that's None. The options are those of
# subprocess.run, and what's printed is captured unless they send it elsewhere.
def run(*arguments, exit_code=0, **options):
    options = {"stdout": subprocess.PIPE, "stderr": subprocess.PIPE, **options}
    ended = subprocess.run([PROGRAM, *arguments], **options)
    assert exit_code is None or ended.returncode == exit_code, ended
    return ended


def files_in(folder):
    return sorted(glob.glob(f"{folder}/*"))


def hash_of(paths):
    whole = hashlib.sha256()
    for path in paths:
        whole.update(open(path, "rb").read())
    return whole.hexdigest()


# The rows of a PNG that peel saved, with three bytes for each pixel. It's unpacked with Python's
# own zlib, so this also checks that other programs can open it.
def read_png(path):
    data, at, stream = open(path, "rb").read(), 8, []
    while at < len(data):
        size, kind = struct.unpack_from(">I4s", data, at)
        body = data[at + 8 : at + 8 + size]
        assert struct.unpack_from(">I", data, at + 8 + size) == (zlib.crc32(kind + body),)
        if kind == b"IDAT":
            stream.append(body)
        at += 12 + size

    width, height = struct.unpack_from(">II", data, 16)
    rows, row_size = zlib.decompress(b"".join(stream)), 1 + 3 * width
    assert len(rows) == height * row_size
    return [rows[start + 1 : start + row_size] for start in range(0, len(rows), row_size)]
