#!/usr/bin/env python3
"""Runs the built watcher, $PROGRAM, beside a holder of many leases. It runs in an empty folder."""
import os
import subprocess
import time

from farm import Watcher, finished_shot, name, picture
from holder import NEVER, Holder, frames


def once(folder, *options, within):
    command = [os.environ["PROGRAM"], folder, "f.####.exr", "--once", *options]
    result = subprocess.run(command, capture_output=True, text=True, timeout=within)
    return result.returncode, [line.split(" ", 1)[1] for line in result.stdout.splitlines()]


def a_frame_is_overwritten_while_most_are_leased():
    finished_shot("played", 1000)
    with Watcher("played", settle="2s") as watcher:
        watcher.expect(ready="1-1000")
        with Holder(frames("played", 900), delay=0.1):
            time.sleep(12)  # A rescan begins after ten.
            assert watcher.lines[-1] == "ready 1-1000" and watcher.ready_notices == 1
            with open(name("played", 950), "wb", buffering=0) as file:
                file.write(picture(1, size=0))
                watcher.expect(within=2, ready=None, writing="950")


def one_report_is_made_while_most_frames_are_leased():
    finished_shot("once", 240)
    with Holder(frames("once", 200), delay=NEVER):
        code, lines = once("once", within=10)
        assert (code, lines[-2:]) == (1, ["writing 1-200", "redo none"]), lines
    with Holder(frames("once", 200), delay=0.1):
        code, lines = once("once", within=10)
        assert (code, lines[-1]) == (0, "ready 1-240"), lines


def a_frame_is_removed_while_the_holder_hangs():
    finished_shot("hung", 240)
    with Watcher("hung", settle="2s") as watcher:
        watcher.expect(ready="1-240")
        with Holder(frames("hung", 200), delay=NEVER):
            time.sleep(12)
            os.remove(name("hung", 230))
            watcher.expect(within=6, writing="1-200", redo="230")

            # With no leases, these would take the settling time.
            for frame, pause in ((231, 1.4), (232, 1.7)):
                time.sleep(pause)
                os.remove(name("hung", frame))
                watcher.expect(within=3, redo=f"230-{frame}")


def a_file_that_is_held_for_over_a_quarter_of_a_second_is_being_written():
    finished_shot("slow", 5)
    with Watcher("slow", "--rescan", "1h", settle="1s") as watcher:
        watcher.expect(ready="1-5")
        with Holder(frames("slow", 3), delay=0.45):
            watcher.expect(within=5, ready=None)
            watcher.expect(within=10, ready="1-5", writing="none")


a_frame_is_overwritten_while_most_are_leased()
one_report_is_made_while_most_frames_are_leased()
a_frame_is_removed_while_the_holder_hangs()
a_file_that_is_held_for_over_a_quarter_of_a_second_is_being_written()
