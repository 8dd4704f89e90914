"""What the scripts share: a running watcher, $PROGRAM, and ways to write a shot for it."""
import fcntl
import os
import signal
import subprocess
import threading
import time

# The kernel sends this to ask for a lease back.
signal.signal(signal.SIGIO, lambda *_: None)


class Watcher:
    """A running watcher, and the latest line that it has printed on each topic.

    A layer's topics go by names such as depth_redo.
    """

    def __init__(self, folder, *options, launcher=(), settle="200ms", layers=()):
        naming = ["f.####.{layer}.exr", "--layers", ",".join(layers)] if layers else ["f.####.exr"]
        command = [*launcher, os.environ["PROGRAM"], folder, *naming, "--settle", settle]
        command += options
        self.process = subprocess.Popen(command, stdout=subprocess.PIPE, text=True)
        self.lines = []
        self.latest = {}
        self.ready_notices = 0
        threading.Thread(target=self.read, daemon=True).start()

    def __enter__(self):
        return self

    def __exit__(self, *_):
        self.process.kill()
        self.process.wait()

    def read(self):
        for line in self.process.stdout:
            self.lines.append(line.rstrip("\n").split(" ", 1)[1])
            topic, _, value = self.lines[-1].partition(" ")
            if topic == "layer":
                layer, _, rest = value.partition(": ")
                topic, _, value = f"{layer}_{rest}".partition(" ")
            if topic == "ready":
                self.ready_notices += 1
            if topic == "withdrawn":
                topic, value = "ready", None
            self.latest[topic] = value

    def stop(self):
        self.process.send_signal(signal.SIGSTOP)
        os.waitpid(self.process.pid, os.WUNTRACED)

    def expect(self, within=60, **wanted):
        deadline = time.monotonic() + within
        while any(self.latest.get(topic) != value for topic, value in wanted.items()):
            assert time.monotonic() < deadline, f"expected {wanted}, but got {self.latest}"
            time.sleep(0.01)


def name(folder, frame, layer=None):
    return f"{folder}/f.{frame:04}.{layer}.exr" if layer else f"{folder}/f.{frame:04}.exr"


def picture(render, size=1000):
    return f"[render {render}]".encode().ljust(size)


def write(path, contents):
    with open(path, "wb") as file:
        file.write(contents)


def issue(folder, render, frames):
    write(f"{folder}/r{render}.ticket", f"render {render}\nframes {frames}\n".encode())


def finished_shot(folder, count, size=1000, layers=(None,)):
    os.mkdir(folder)
    issue(folder, 1, f"1-{count}")
    for frame in range(1, count + 1):
        for layer in layers:
            write(name(folder, frame, layer), picture(1, size))


def take_lease(file):
    """Holds the file as a file server does for a client."""
    while True:
        try:
            return fcntl.fcntl(file, fcntl.F_SETLEASE, fcntl.F_WRLCK)
        except BlockingIOError:  # The watcher has it open for a moment.
            time.sleep(0.001)
