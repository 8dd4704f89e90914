"""What the scripts share: a running watcher, $PROGRAM, and ways to write a shot for it."""
import os
import shutil
import signal
import subprocess
import threading
import time


def command(folder, *options, launcher=(), settle="200ms", layers=()):
    naming = ["f.####.{layer}.exr", "--layers", ",".join(layers)] if layers else ["f.####.exr"]
    return [*launcher, os.environ["PROGRAM"], folder, *naming, "--settle", settle, *options]


def without_time(line):
    return line.rstrip("\n").split(" ", 1)[1]


def once(folder, *, within, **settings):
    """Returns the exit code and the lines of one report."""
    words = command(folder, "--once", **settings)
    result = subprocess.run(words, capture_output=True, text=True, timeout=within)
    return result.returncode, [without_time(line) for line in result.stdout.splitlines()]


class Watcher:
    """A running watcher, and the latest line that it has printed on each topic.

    A layer's topics go by names such as depth_redo.
    """

    def __init__(self, folder, *options, **settings):
        words = command(folder, *options, **settings)
        self.process = subprocess.Popen(words, stdout=subprocess.PIPE, text=True)
        self.lines = []
        self.latest = {}
        self.ready_notices = 0
        threading.Thread(target=self.read, daemon=True).start()

    def __enter__(self):
        return self

    def __exit__(self, *_):
        self.process.kill()
        self.process.wait()

    def read(self):
        for line in self.process.stdout:
            self.lines.append(without_time(line))
            topic, _, value = self.lines[-1].partition(" ")
            if topic == "layer":
                layer, _, rest = value.partition(": ")
                topic, _, value = f"{layer}_{rest}".partition(" ")
            if topic == "ready":
                self.ready_notices += 1
            if topic == "withdrawn":
                topic, value = "ready", None
            self.latest[topic] = value

    def stop(self):
        self.process.send_signal(signal.SIGSTOP)
        os.waitpid(self.process.pid, os.WUNTRACED)

    def expect(self, within=60, **wanted):
        deadline = time.monotonic() + within
        while any(self.latest.get(topic) != value for topic, value in wanted.items()):
            assert time.monotonic() < deadline, f"expected {wanted}, but got {self.latest}"
            time.sleep(0.01)


def name(folder, frame, layer=None):
    return f"{folder}/f.{frame:04}.{layer}.exr" if layer else f"{folder}/f.{frame:04}.exr"


def frame_paths(folder, count):
    return [name(folder, frame) for frame in range(1, count + 1)]


def picture(render, size=1000):
    return f"[render {render}]".encode().ljust(size)


def write(path, contents):
    with open(path, "wb") as file:
        file.write(contents)


def issue(folder, render, frames):
    write(f"{folder}/r{render}.ticket", f"render {render}\nframes {frames}\n".encode())


def finished_shot(folder, count, size=1000, layers=(None,)):
    os.mkdir(folder)
    issue(folder, 1, f"1-{count}")
    for frame in range(1, count + 1):
        for layer in layers:
            write(name(folder, frame, layer), picture(1, size))


def as_another_user(test):
    """Root is refused a lease on others' files, like anyone else, once it drops CAP_LEASE."""
    launcher = ["setpriv", "--bounding-set=-lease", "--inh-caps=-lease"]
    can_drop = shutil.which("setpriv") and subprocess.run([*launcher, "true"]).returncode == 0
    if os.geteuid() == 0 and can_drop:
        test(launcher)
    else:
        print(f"skipped {test.__name__}, which needs root and setpriv")
