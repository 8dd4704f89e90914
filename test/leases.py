#!/usr/bin/env python3
"""Runs the built watcher, $PROGRAM, beside a holder of many leases. It runs in an empty folder."""
import fcntl
import math
import os
import resource
import signal
import subprocess
import threading
import time

from farm import Watcher, finished_shot, name, picture, take_lease

_, most_files = resource.getrlimit(resource.RLIMIT_NOFILE)
resource.setrlimit(resource.RLIMIT_NOFILE, (most_files, most_files))

# The holder polls its leases, and needs no signal for each.
signal.signal(signal.SIGIO, signal.SIG_IGN)

NEVER = math.inf


class Holder:
    """A file server that leases the files, and lets each go `delay` seconds after it's asked to."""

    def __init__(self, paths, delay):
        self.files = [open(path, "rb") for path in paths]
        self.delay = delay
        self.is_done = threading.Event()
        self.thread = threading.Thread(target=self.serve, daemon=True)

    def __enter__(self):
        self.due = {}
        self.thread.start()
        for file in self.files:
            take_lease(file)
            self.due[file] = None
        return self

    def __exit__(self, *_):
        self.is_done.set()
        self.thread.join()
        for file in self.files:
            file.close()

    def serve(self):
        while not self.is_done.wait(0.005):
            for file, due in list(self.due.items()):
                if due is None:
                    if fcntl.fcntl(file, fcntl.F_GETLEASE) != fcntl.F_WRLCK:
                        self.due[file] = time.monotonic() + self.delay
                elif due <= time.monotonic():
                    fcntl.fcntl(file, fcntl.F_SETLEASE, fcntl.F_UNLCK)
                    del self.due[file]


def frames(folder, count):
    return [name(folder, frame) for frame in range(1, count + 1)]


def once(folder, *options, within):
    command = [os.environ["PROGRAM"], folder, "f.####.exr", "--once", *options]
    result = subprocess.run(command, capture_output=True, text=True, timeout=within)
    return result.returncode, [line.split(" ", 1)[1] for line in result.stdout.splitlines()]


def a_frame_is_overwritten_while_most_are_leased():
    finished_shot("played", 1000)
    with Watcher("played", settle="2s") as watcher:
        watcher.expect(ready="1-1000")
        with Holder(frames("played", 900), delay=0.1):
            time.sleep(12)  # A rescan begins after ten.
            assert watcher.lines[-1] == "ready 1-1000" and watcher.ready_notices == 1
            with open(name("played", 950), "wb", buffering=0) as file:
                file.write(picture(1, size=0))
                watcher.expect(within=2, ready=None, writing="950")


def one_report_is_made_while_most_frames_are_leased():
    finished_shot("once", 240)
    with Holder(frames("once", 200), delay=NEVER):
        code, lines = once("once", within=10)
        assert (code, lines[-2:]) == (1, ["writing 1-200", "redo none"]), lines
    with Holder(frames("once", 200), delay=0.1):
        code, lines = once("once", within=10)
        assert (code, lines[-1]) == (0, "ready 1-240"), lines


def a_frame_is_removed_while_the_holder_hangs():
    finished_shot("hung", 240)
    with Watcher("hung", settle="2s") as watcher:
        watcher.expect(ready="1-240")
        with Holder(frames("hung", 200), delay=NEVER):
            time.sleep(12)
            os.remove(name("hung", 230))
            watcher.expect(within=6, writing="1-200", redo="230")


a_frame_is_overwritten_while_most_are_leased()
one_report_is_made_while_most_frames_are_leased()
a_frame_is_removed_while_the_holder_hangs()
