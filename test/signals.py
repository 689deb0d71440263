#!/usr/bin/env python3
# Stops the built program, $PROGRAM, while it makes a large puzzle, and while it saves a large PNG.
import glob, os, signal, subprocess, time
from helpers import PROGRAM

BIG = ["--width", "16000", "--height", "12000"]

# This takes as long to write, and far less to draw.
POSTER = ["--width", "4000", "--height", "3000", "--shadows", "100", "--need", "2"]

# Each of these is written at one go, so the disk gives it no pause in which to notice a signal.
MANY = ["--width", "200", "--height", "200", "--shadows", "20000", "--need", "1"]


def start(*arguments):
    # A test runner may have been started with some of these ignored, which a child inherits.
    def restore_signals():
        for kind in [signal.SIGINT, signal.SIGTERM, signal.SIGHUP]:
            signal.signal(kind, signal.SIG_DFL)

    return subprocess.Popen([PROGRAM, *arguments],
                            stdout=subprocess.PIPE, stderr=subprocess.PIPE,
                            preexec_fn=restore_signals)


def wait_for_drafts(process, folder):
    while not any(os.path.getsize(path) > 0 for path in glob.glob(f"{folder}/.drafts-*/01.shadow")):
        assert process.poll() is None, process.communicate()
        time.sleep(0.001)


def stop(folder, options, kind):
    process = start("make", folder, *options)
    try:
        wait_for_drafts(process, folder)
        process.send_signal(kind)
        output, _ = process.communicate(timeout=5)
    finally:
        process.kill()
    assert (process.returncode, output) == (-kind, b""), (process.returncode, output)
    assert os.listdir(folder) == [], os.listdir(folder)


stop("big", BIG, signal.SIGINT)
for options in [POSTER, MANY]:
    for kind in [signal.SIGINT, signal.SIGTERM, signal.SIGHUP]:
        stop("big", options, kind)


def draft_sizes():
    return [os.path.getsize(f"out/{name}") for name in os.listdir("out") if name != "x.png"]


# Every copy of a shadow is checked while the draft is there, so this would go on for a minute.
def stop_peel(kind, draft_size):
    process = start("peel", *glob.glob("hunt/*") * 2000, "--out", "out/x.png")
    try:
        while not any(size >= draft_size for size in draft_sizes()):
            assert process.poll() is None, process.communicate()
            time.sleep(0.001)
        process.send_signal(kind)
        printed = process.communicate(timeout=5)
    finally:
        process.kill()
    assert (process.returncode, printed) == (-kind, (b"", b"")), (process.returncode, printed)
    assert os.listdir("out") == ["x.png"], os.listdir("out")
    assert open("out/x.png").read() == "old"


assert start("make", "hunt", "--width", "4000", "--height", "3000", "--shadows", "4").wait() == 0
os.mkdir("out")
with open("out/x.png", "w") as file:
    file.write("old")

# These stop it as it starts to write the pixels, and once it has written them all.
for draft_size in [0, 3 * 4000 * 3000]:
    for kind in [signal.SIGINT, signal.SIGTERM, signal.SIGHUP]:
        stop_peel(kind, draft_size)
