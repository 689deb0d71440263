#!/usr/bin/env python3
# Stops the built program, $PROGRAM, while it makes a large puzzle.
import glob, os, signal, subprocess, time

BIG = ["--width", "16000", "--height", "12000"]

# This takes as long to write, and far less to draw.
POSTER = ["--width", "4000", "--height", "3000", "--shadows", "100", "--need", "2"]

# Each of these is written at one go, so the disk gives it no pause in which to notice a signal.
MANY = ["--width", "200", "--height", "200", "--shadows", "20000", "--need", "1"]


def start(folder, options):
    # A test runner may have been started with some of these ignored, which a child inherits.
    def restore_signals():
        for kind in [signal.SIGINT, signal.SIGTERM, signal.SIGHUP]:
            signal.signal(kind, signal.SIG_DFL)

    return subprocess.Popen([os.environ["PROGRAM"], "make", folder, *options],
                            stdout=subprocess.PIPE, stderr=subprocess.PIPE,
                            preexec_fn=restore_signals)


def wait_for_drafts(process, folder):
    while not any(os.path.getsize(path) > 0 for path in glob.glob(f"{folder}/.drafts-*/01.shadow")):
        assert process.poll() is None, process.communicate()
        time.sleep(0.001)


def stop(folder, options, kind):
    process = start(folder, options)
    try:
        wait_for_drafts(process, folder)
        process.send_signal(kind)
        output, _ = process.communicate(timeout=5)
    finally:
        process.kill()
    assert (process.returncode, output) == (-kind, b""), (process.returncode, output)
    assert os.listdir(folder) == [], os.listdir(folder)


stop("big", BIG, signal.SIGINT)
for options in [POSTER, MANY]:
    for kind in [signal.SIGINT, signal.SIGTERM, signal.SIGHUP]:
        stop("big", options, kind)
