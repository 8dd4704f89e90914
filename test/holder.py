"""A program that holds write leases on many files, as a file server may."""
import fcntl
import math
import resource
import signal
import threading
import time

NEVER = math.inf


def prepare_to_hold():
    """Lets this process hold many leases. Call it before taking any."""
    _, most_files = resource.getrlimit(resource.RLIMIT_NOFILE)
    resource.setrlimit(resource.RLIMIT_NOFILE, (most_files, most_files))

    # The kernel sends this to ask for a lease back, but a holder here polls. If it were ignored
    # instead, the watcher would inherit that.
    signal.signal(signal.SIGIO, lambda *_: None)


def take_lease(file):
    """Holds the file as a file server does for a client."""
    while True:
        try:
            return fcntl.fcntl(file, fcntl.F_SETLEASE, fcntl.F_WRLCK)
        except BlockingIOError:  # The watcher has it open for a moment.
            time.sleep(0.001)


class Holder:
    """A file server that leases the files, and lets each go `delay` seconds after it's asked to."""

    def __init__(self, paths, delay):
        self.files = [open(path, "rb") for path in paths]
        self.delay = delay
        self.is_done = threading.Event()
        self.thread = threading.Thread(target=self.serve, daemon=True)

    def __enter__(self):
        self.due = {}
        self.thread.start()
        for file in self.files:
            take_lease(file)
            self.due[file] = None
        return self

    def __exit__(self, *_):
        self.is_done.set()
        self.thread.join()
        for file in self.files:
            file.close()

    def serve(self):
        while not self.is_done.wait(0.005):
            for file, due in list(self.due.items()):
                if due is None:
                    if fcntl.fcntl(file, fcntl.F_GETLEASE) != fcntl.F_WRLCK:
                        self.due[file] = time.monotonic() + self.delay
                elif due <= time.monotonic():
                    fcntl.fcntl(file, fcntl.F_SETLEASE, fcntl.F_UNLCK)
                    del self.due[file]
