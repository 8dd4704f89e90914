#!/usr/bin/env python3
"""Times the built watcher, $PROGRAM, beside drawn holders of leases. It runs in an empty folder."""
import os
import random
import time
from contextlib import ExitStack
from itertools import product

from farm import Watcher, finished_shot, name, write
from holder import NEVER, Holder, frames


def whatever_is_leased_the_lines_keep_time(seed, delay, kind, is_first):
    """Leases a drawn number of files, and then changes a frame that isn't leased."""
    draw = random.Random(seed)
    count = draw.choice((30, 300, 900))
    rescan, change = draw.choice(("50ms", "1s", "1h")), draw.choice(("open", "write", "draft"))
    print(f"{seed=} {count=} {delay=} {kind=} {is_first=} {rescan=} {change=}", flush=True)

    folder, last = f"drawn-{seed}", count + 2
    finished_shot(folder, last)
    endings = {"frames": "", "drafts": ".part", "tickets": ".ticket"}
    leased = [path + endings[kind] for path in frames(folder, count)]
    if kind != "frames":
        for path in leased:
            write(path, b"render 1\nframes 1\n")

    # Each limit is under two seconds more than that line may take with no leases.
    with ExitStack() as stack:
        if is_first:
            stack.enter_context(Holder(leased, delay))
        watcher = stack.enter_context(Watcher(folder, "--rescan", rescan))
        watcher.expect(within=2, redo="none")
        if not is_first:
            stack.enter_context(Holder(leased, delay))
        if delay == NEVER and kind == "tickets":
            names = sorted(os.path.basename(path) for path in leased)
            watcher.expect(within=3, ready=None, pending="; ".join(names))
        elif delay == NEVER:
            watcher.expect(within=3, ready=None, writing=f"1-{count}")
        time.sleep(draw.random())
        if delay != NEVER:
            assert watcher.lines[-1] == f"ready 1-{last}" and watcher.ready_notices == 1

        held = f"1-{count}," if delay == NEVER and kind != "tickets" else ""
        path = name(folder, last) + (".tmp" if change == "draft" else "")
        with open(path, "r+b" if change == "open" else "wb"):
            watcher.expect(within=3 if delay == NEVER else 2, ready=None, writing=f"{held}{last}")
        os.remove(name(folder, last))
        watcher.expect(within=4, redo=f"{last}")


holders = product((0.1, NEVER), ("frames", "drafts", "tickets"), (False, True))
for seed, holder in enumerate(holders):
    whatever_is_leased_the_lines_keep_time(seed, *holder)
