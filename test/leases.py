#!/usr/bin/env python3
"""Runs the built watcher, $PROGRAM, beside holders of write leases. It runs in an empty folder."""
import fcntl
import os
import random
import time
from concurrent.futures import ProcessPoolExecutor, ThreadPoolExecutor
from contextlib import ExitStack
from itertools import product

from farm import (
    Watcher, as_another_user, finished_shot, frame_paths, issue, name, once, picture, write,
)
from holder import NEVER, Holder, prepare_to_hold, take_lease


def a_writer_holds_a_lease():
    finished_shot("leased", 5)
    with Watcher("leased") as watcher:
        watcher.expect(ready="1-5")
        with open(name("leased", 3), "r+b") as file:
            take_lease(file)
            file.truncate(0)
            watcher.expect(within=10, ready=None, writing="3")


def a_reader_gives_its_lease_back():
    finished_shot("viewed", 5)
    with Watcher("viewed") as watcher, open(name("viewed", 3), "rb") as file:
        watcher.expect(ready="1-5")
        take_lease(file)
        while fcntl.fcntl(file, fcntl.F_GETLEASE) == fcntl.F_WRLCK:
            time.sleep(0.001)
        fcntl.fcntl(file, fcntl.F_SETLEASE, fcntl.F_UNLCK)
        time.sleep(1)
        assert "writing" not in watcher.latest


def no_lease_holds_up_a_report(launcher=()):
    """Whatever is leased, and however the watcher comes to it, it goes on with the other files."""
    files = {
        "f.0003.exr": {"writing": "3"},
        "f.0003.exr.part": {"writing": "3"},
        "r1.ticket": {"pending": "r1.ticket"},
    }

    def check(leased, is_first):
        folder = f"leases-{bool(launcher)}-{leased}-{is_first}"
        line = files[leased]
        finished_shot(folder, 5)
        issue(folder, 2, "5")
        write(name(folder, 5), picture(2))
        write(name(folder, 3) + ".part", b"")
        if launcher:
            os.chown(f"{folder}/{leased}", 4242, 4242)
        with ExitStack() as stack:
            if not is_first:
                watcher = stack.enter_context(Watcher(folder, "--rescan", "1s", launcher=launcher))
                watcher.expect(ready="1-5")
            take_lease(stack.enter_context(open(f"{folder}/{leased}", "r+b")))
            if is_first:
                watcher = stack.enter_context(Watcher(folder, launcher=launcher))
            watcher.expect(within=15, ready=None, **line)
            write(name(folder, 5), picture(1))
            watcher.expect(within=15, redo="5", **line)
            assert "problem" not in watcher.latest

    with ThreadPoolExecutor(6) as cases:
        list(cases.map(lambda case: check(*case), product(files, (False, True))))


def a_frame_is_overwritten_while_most_are_leased():
    finished_shot("played", 1000)
    with Watcher("played", settle="2s") as watcher:
        watcher.expect(ready="1-1000")
        with Holder(frame_paths("played", 900), delay=0.1):
            time.sleep(12)  # A rescan begins after ten.
            assert watcher.lines[-1] == "ready 1-1000" and watcher.ready_notices == 1
            with open(name("played", 950), "wb", buffering=0) as file:
                file.write(picture(1, size=0))
                watcher.expect(within=2, ready=None, writing="950")


def one_report_is_made_while_most_frames_are_leased():
    finished_shot("once", 240)
    with Holder(frame_paths("once", 200), delay=NEVER):
        code, lines = once("once", within=10, settle="2s")
        assert (code, lines[-2:]) == (1, ["writing 1-200", "redo none"]), lines
    with Holder(frame_paths("once", 200), delay=0.1):
        code, lines = once("once", within=10, settle="2s")
        assert (code, lines[-1]) == (0, "ready 1-240"), lines


def a_frame_is_removed_while_the_holder_hangs():
    finished_shot("hung", 240)
    with Watcher("hung", settle="2s") as watcher:
        watcher.expect(ready="1-240")
        with Holder(frame_paths("hung", 200), delay=NEVER):
            time.sleep(12)
            os.remove(name("hung", 230))
            watcher.expect(within=6, writing="1-200", redo="230")

            # With no leases, these would take the settling time.
            for frame, pause in ((231, 1.4), (232, 1.7)):
                time.sleep(pause)
                os.remove(name("hung", frame))
                watcher.expect(within=3, redo=f"230-{frame}")


def a_file_that_is_held_for_over_a_quarter_of_a_second_is_being_written():
    finished_shot("slow", 5)
    with Watcher("slow", "--rescan", "1h", settle="1s") as watcher:
        watcher.expect(ready="1-5")
        with Holder(frame_paths("slow", 3), delay=0.45):
            watcher.expect(within=5, ready=None)
            watcher.expect(within=10, ready="1-5", writing="none")


def whatever_is_leased_the_lines_keep_time(seed, delay, kind, is_first):
    """Leases a drawn number of files, and then changes a frame that isn't leased."""
    draw = random.Random(seed)
    count = draw.choice((30, 300, 900))
    rescan, change = draw.choice(("50ms", "1s", "1h")), draw.choice(("open", "write", "draft"))
    print(f"{seed=} {count=} {delay=} {kind=} {is_first=} {rescan=} {change=}", flush=True)

    folder, last = f"drawn-{seed}", count + 2
    finished_shot(folder, last)
    endings = {"frames": "", "drafts": ".part", "tickets": ".ticket"}
    leased = [path + endings[kind] for path in frame_paths(folder, count)]
    if kind != "frames":
        for path in leased:
            write(path, b"render 1\nframes 1\n")

    # Each limit is under two seconds more than that line may take with no leases.
    with ExitStack() as stack:
        if is_first:
            stack.enter_context(Holder(leased, delay))
        watcher = stack.enter_context(Watcher(folder, "--rescan", rescan))
        watcher.expect(within=2, redo="none")
        if not is_first:
            stack.enter_context(Holder(leased, delay))
        if delay == NEVER and kind == "tickets":
            names = sorted(os.path.basename(path) for path in leased)
            watcher.expect(within=3, ready=None, pending="; ".join(names))
        elif delay == NEVER:
            watcher.expect(within=3, ready=None, writing=f"1-{count}")
        time.sleep(draw.random())
        if delay != NEVER:
            assert watcher.lines[-1] == f"ready 1-{last}" and watcher.ready_notices == 1

        held = f"1-{count}," if delay == NEVER and kind != "tickets" else ""
        path = name(folder, last) + (".tmp" if change == "draft" else "")
        with open(path, "r+b" if change == "open" else "wb"):
            watcher.expect(within=3 if delay == NEVER else 2, ready=None, writing=f"{held}{last}")
        os.remove(name(folder, last))
        watcher.expect(within=4, redo=f"{last}")


def with_one_lease():
    a_writer_holds_a_lease()
    a_reader_gives_its_lease_back()
    no_lease_holds_up_a_report()
    as_another_user(no_lease_holds_up_a_report)


def with_many_leases():
    a_frame_is_overwritten_while_most_are_leased()
    one_report_is_made_while_most_frames_are_leased()
    a_frame_is_removed_while_the_holder_hangs()
    a_file_that_is_held_for_over_a_quarter_of_a_second_is_being_written()


def with_drawn_leases():
    holders = product((0.1, NEVER), ("frames", "drafts", "tickets"), (False, True))
    for seed, holder in enumerate(holders):
        whatever_is_leased_the_lines_keep_time(seed, *holder)


# The groups mostly wait, so they run side by side. Each has a process of its own, so that one's
# holder can't make another's late.
if __name__ == "__main__":
    groups = (with_one_lease, with_many_leases, with_drawn_leases)
    with ProcessPoolExecutor(len(groups), initializer=prepare_to_hold) as processes:
        for running in [processes.submit(group) for group in groups]:
            running.result()
