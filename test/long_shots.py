#!/usr/bin/env python3
"""Runs the built watcher, $PROGRAM, on the longest shots. It runs in an empty folder."""
from contextlib import ExitStack

from farm import Watcher, finished_shot, issue, name, picture, write


def a_shot_is_as_long_as_an_hour_of_film():
    finished_shot("long", 86_400)
    with Watcher("long") as watcher:
        watcher.expect(ready="1-86400")
        odd_frames = ",".join(str(frame) for frame in range(1, 86_400, 2))
        issue("long", 2, odd_frames)
        watcher.expect(ready=None, redo=odd_frames)


def a_shot_is_too_long_to_poll_in_one_turn():
    finished_shot("turns", 20_000)
    frames = (1, 7000, 13_000, 20_000)
    with Watcher("turns", "--rescan", "1h") as watcher, ExitStack() as opened:
        watcher.expect(ready="1-20000")
        for frame in frames:
            opened.enter_context(open(name("turns", frame), "r+b"))
        watcher.expect(ready=None, writing=",".join(map(str, frames)))


def all_but_the_ends_of_a_long_shot_are_black():
    finished_shot("black", 100_000, size=500)
    for frame in (1, 100_000):
        write(name("black", frame), picture(1, size=100_000))
    with Watcher("black") as watcher:
        watcher.expect(suspect="2-99999", redo="2-99999")
        assert watcher.ready_notices == 0


def a_long_shot_has_four_layers():
    layers = ("beauty", "depth", "depth_part", "fx")
    finished_shot("layers", 25_000, layers=layers)
    with Watcher("layers", "--rescan", "1h", layers=layers) as watcher:
        watcher.expect(ready="1-25000")
        # Only polling finds this.
        with open(name("layers", 20_000, "depth_part"), "r+b"):
            watcher.expect(ready=None, depth_part_writing="20000", waiting="depth_part")
        write("layers/relight.ticket", b"render 2\nframes 2-25000\nlayers beauty\n")
        watcher.expect(beauty_redo="2-25000", waiting="beauty", depth_redo="none", fx_redo="none")


def two_long_lists_interleave_into_one():
    layers = ("beauty", "depth")
    finished_shot("merged", 10_000, layers=layers)
    with Watcher("merged", "--shot-redo", layers=layers) as watcher:
        watcher.expect(ready="1-10000", redo="none")
        for layer, first in zip(layers, (1, 2)):
            frames = ",".join(str(frame) for frame in range(first, 100_001, 2))
            write(f"merged/{layer}.ticket", f"render 2\nframes {frames}\nlayers {layer}\n".encode())
        watcher.expect(ready=None, redo="1-100000")
        # Only the beauty needs this frame redone, but a job would write over its depth too.
        with open(name("merged", 5001, "depth"), "r+b"):
            watcher.expect(depth_writing="5001", redo="1-5000,5002-100000")
        watcher.expect(redo="1-100000")


a_shot_is_as_long_as_an_hour_of_film()
a_shot_is_too_long_to_poll_in_one_turn()
all_but_the_ends_of_a_long_shot_are_black()
a_long_shot_has_four_layers()
two_long_lists_interleave_into_one()
