#!/usr/bin/env python3
"""Runs the built watcher, $PROGRAM, beside real writers. It runs in an empty folder."""
import mmap
import os
import random
import signal
import subprocess
import time
from concurrent.futures import ThreadPoolExecutor
from contextlib import ExitStack
from itertools import product

from farm import Watcher, as_another_user, finished_shot, issue, name, picture, write


def many_machines_revise_a_shot():
    def render(frame):
        path = name("farm", frame)
        target = path + ".part" if frame % 2 else path
        with open(target, "wb", buffering=0) as file:
            file.write(picture(2)[:100])
            time.sleep(0.02)
            file.write(picture(2)[100:])
        os.rename(target, path)

    finished_shot("farm", 1000)
    with Watcher("farm") as watcher:
        watcher.expect(ready="1-1000")
        issue("farm", 2, "101-900")
        watcher.expect(ready=None, redo="101-900")
        frames = [frame for frame in range(101, 901) if not 500 <= frame <= 502]
        random.Random(1).shuffle(frames)
        with ThreadPoolExecutor(16) as machines:
            list(machines.map(render, frames))
        write(name("farm", 500), picture(2)[:100])
        os.remove(name("farm", 501))
        watcher.expect(suspect="500", missing="501", outdated="502", writing="none", redo="500-502")
        assert watcher.ready_notices == 1
        for frame in (500, 501, 502):
            render(frame)
        watcher.expect(ready="1-1000", redo="none")


def a_writer_hangs_and_is_killed():
    finished_shot("hang", 5)
    with Watcher("hang", "--stall", "1s") as watcher:
        watcher.expect(ready="1-5")
        with open(name("hang", 3), "wb") as file:
            writer = subprocess.Popen(["sleep", "100"], stdout=file)
        try:
            watcher.expect(ready=None, writing="3", stalled="3", redo="none")
        finally:
            writer.kill()
            writer.wait()
        watcher.expect(writing="none", suspect="3", redo="3")


def a_write_through_a_mapping_has_no_event():
    finished_shot("map", 1000)
    with Watcher("map", "--rescan", "1h") as watcher:
        watcher.expect(ready="1-1000")
        with open(name("map", 2), "r+b") as file, mmap.mmap(file.fileno(), 0) as mapping:
            mapping[:] = picture(0)
            watcher.expect(within=5, ready=None, writing="2")
        watcher.expect(outdated="2", redo="2")


def a_write_by_a_name_in_another_folder_has_no_event():
    finished_shot("linked", 5)
    os.link(name("linked", 4), "other-name")
    with Watcher("linked", "--rescan", "1h") as watcher:
        watcher.expect(ready="1-5")
        write("other-name", picture(0))
        watcher.expect(within=5, ready=None)
        watcher.expect(outdated="4", redo="4")


def another_users_writer_has_paused(launcher):
    finished_shot("theirs", 5)
    with (
        open(name("theirs", 3), "wb", buffering=0) as paused,
        ExitStack() as watchers,
    ):
        paused.write(picture(1)[:700])
        os.chown(paused.fileno(), 4242, 4242)
        trusting = watchers.enter_context(Watcher("theirs", launcher=launcher))
        strict = watchers.enter_context(Watcher("theirs", "--strict", launcher=launcher))
        trusting.expect(unconfirmed="3", ready="1-5")
        strict.expect(unconfirmed="3", writing="3", redo="none")

        paused.write(picture(1)[700:])
        trusting.expect(unconfirmed="none", writing="3", ready=None)
        assert strict.ready_notices == 0
        paused.close()
        trusting.expect(unconfirmed="3", ready="1-5")
        strict.expect(unconfirmed="3", writing="3")
        assert strict.ready_notices == 0


def one_writer_is_left_after_a_close_or_a_rename(launcher):
    def check(is_renamed):
        folder = f"left-{is_renamed}"
        os.mkdir(folder)
        with ExitStack() as stack:
            trusting, strict, *owners = (
                stack.enter_context(Watcher(folder, *options, launcher=how))
                for how, options in product((launcher, ()), ((), ("--strict",)))
            )
            for watcher in (trusting, strict, *owners):
                watcher.expect(wanted="none")

            third = name(folder, 3)
            paused = stack.enter_context(open(third + ".tmp" if is_renamed else third, "wb", 0))
            os.chown(paused.fileno(), 4242, 4242)
            paused.write(picture(1)[:600])
            if is_renamed:
                os.rename(paused.name, third)
            else:
                write(third, picture(1))
            for frame in (1, 2, 4, 5):
                write(name(folder, frame), picture(1))
            issue(folder, 1, "1-5")

            trusting.expect(within=15, unconfirmed="3", ready="1-5")
            for watcher in (strict, *owners):
                watcher.expect(wanted="render 1: 1-5", writing="3")
                assert watcher.ready_notices == 0
            paused.close()
            for owner in owners:
                owner.expect(ready="1-5", unconfirmed=None)
            assert strict.ready_notices == 0

    with ThreadPoolExecutor(2) as cases:
        list(cases.map(check, (False, True)))


def only_one_layer_is_another_users(launcher):
    layers = ("beauty", "depth")
    finished_shot("mixed", 5, layers=layers)
    os.chown(name("mixed", 3, "depth"), 4242, 4242)
    with (
        Watcher("mixed", launcher=launcher, layers=layers) as trusting,
        Watcher("mixed", "--strict", launcher=launcher, layers=layers) as strict,
    ):
        trusting.expect(ready="1-5", depth_unconfirmed="3", beauty_unconfirmed=None)
        strict.expect(waiting="depth", depth_writing="3", depth_unconfirmed="3")
        assert strict.ready_notices == 0


def another_users_job_leaves_an_empty_file(launcher):
    def check(leftover):
        folder = f"empty-{leftover}"
        third = name(folder, 3)
        finished_shot(folder, 3)
        os.remove(third)
        with Watcher(folder, "--stall", "5s", "--rescan", "1s", launcher=launcher) as watcher:
            watcher.expect(redo="3")
            if leftover == "link":
                write("nothing", b"")
                os.chown("nothing", 4242, 4242)
                os.link("nothing", third)
            else:
                # This is how flock(1) opens a file, so its close isn't a writer's.
                path = f"{folder}/.f.0003.exr.lock" if leftover == "lock" else third
                lock = os.open(path, os.O_RDONLY | os.O_CREAT, 0o644)
                os.chown(lock, 4242, 4242)
                if leftover == "lock":
                    write(third, picture(1))
                os.close(lock)

            if leftover == "lock":
                watcher.expect(within=12, unconfirmed="3", ready="1-3")
            else:
                watcher.expect(within=12, suspect="3", unconfirmed="3", redo="3")

    with ThreadPoolExecutor(3) as cases:
        list(cases.map(check, ("lock", "frame", "link")))


def fill_event_queue(folder):
    with open("/proc/sys/fs/inotify/max_queued_events") as setting:
        queue_size = int(setting.read())
    with open(f"{folder}/a.log", "wb", 0) as a, open(f"{folder}/b.log", "wb", 0) as b:
        for _ in range(queue_size):
            a.write(b".")
            b.write(b".")


def the_event_queue_overflows():
    finished_shot("flood", 5)
    with Watcher("flood", "--rescan", "1h") as watcher:
        watcher.expect(ready="1-5")
        watcher.stop()
        fill_event_queue("flood")
        write(name("flood", 4), picture(0))
        issue("flood", 2, "2")  # Polling would find the frame, but not a new file.
        watcher.process.send_signal(signal.SIGCONT)
        watcher.expect(ready=None, redo="2,4")


def a_frame_is_closed_before_an_overflow_and_begun_again_in_it(launcher):
    finished_shot("reopened", 5)
    with Watcher("reopened", "--strict", launcher=launcher) as watcher:
        watcher.expect(ready="1-5")
        watcher.stop()
        os.chown(name("reopened", 4), 4242, 4242)
        write(name("reopened", 4), picture(1))
        fill_event_queue("reopened")
        with open(name("reopened", 4), "wb", buffering=0) as paused:
            paused.write(picture(1)[:700])
            watcher.process.send_signal(signal.SIGCONT)
            watcher.expect(within=20, ready=None, unconfirmed="4", writing="4")
            assert watcher.ready_notices == 1


def the_path_comes_to_name_another_folder():
    finished_shot("first", 5)
    os.mkdir("second")
    os.symlink("first", "latest")
    with Watcher("latest", "--rescan", "200ms") as watcher:
        watcher.expect(ready="1-5")
        os.symlink("second", "next")
        os.rename("next", "latest")
        watcher.expect(ready=None)
        assert watcher.process.wait(60) == 2


many_machines_revise_a_shot()
a_writer_hangs_and_is_killed()
a_write_through_a_mapping_has_no_event()
a_write_by_a_name_in_another_folder_has_no_event()
as_another_user(another_users_writer_has_paused)
as_another_user(one_writer_is_left_after_a_close_or_a_rename)
as_another_user(only_one_layer_is_another_users)
as_another_user(another_users_job_leaves_an_empty_file)
the_event_queue_overflows()
as_another_user(a_frame_is_closed_before_an_overflow_and_begun_again_in_it)
the_path_comes_to_name_another_folder()
