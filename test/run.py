#!/usr/bin/env python3
"""Runs the built program, PROGRAM, on a terminal of its own, beside a file that really grows."""
import fcntl
import os
import pty
import re
import select
import struct
import subprocess
import termios
import time

ESCAPE = re.compile(rb"\x1b\[[0-9;?<>=]*[ -/]*[@-~]")


class Watcher:
    def __init__(self, *arguments):
        self.terminal, self.their_end = pty.openpty()
        fcntl.ioctl(self.terminal, termios.TIOCSWINSZ, struct.pack("HHHH", 24, 100, 0, 0))
        self.modes = termios.tcgetattr(self.their_end)
        self.process = subprocess.Popen(
            [os.environ["PROGRAM"], *arguments],
            stdin=self.their_end,
            stdout=self.their_end,
            env={**os.environ, "TERM": "xterm", "TZ": "UTC"},
        )

    def __enter__(self):
        return self

    def __exit__(self, *_):
        self.process.kill()
        self.process.wait()

    def type(self, keys):
        os.write(self.terminal, keys.encode())

    def read_for(self, seconds):
        output, deadline = b"", time.monotonic() + seconds
        while select.select([self.terminal], [], [], max(deadline - time.monotonic(), 0))[0]:
            output += os.read(self.terminal, 65536)
        return output

    def wait_for(self, text):
        output, deadline = b"", time.monotonic() + 60
        while time.monotonic() < deadline:
            output += self.read_for(0.2)
            if text in " ".join(ESCAPE.sub(b" ", output).decode(errors="replace").split()):
                return
            # Only what changes is drawn, so ask for the whole screen by Ctrl-L.
            self.type("\x0c")
        raise AssertionError(f"it didn't show {text!r}, but {output[-3000:]!r}")

    def quit(self):
        self.type("q")
        deadline = time.monotonic() + 60
        while self.process.poll() is None and time.monotonic() < deadline:
            self.read_for(0.05)
        assert self.process.poll() == 0
        assert termios.tcgetattr(self.their_end) == self.modes


def append(path, text):
    with open(path, "a") as file:
        file.write(text)


def small_build():
    append("tasks", "parser:\nlink: parser\n")
    with Watcher("tasks", "events", "-j", "2") as watcher:
        watcher.wait_for("Not started")
        append("events", "1 start parser\n3 done parser\n3 sta")
        watcher.wait_for("1 waiting 0 running 1 done")
        append("events", "rt link\n4 done link\n")
        watcher.wait_for("Finished at 1970-01-01 00:00:04")
        watcher.quit()


def large_build():
    """100,000 tasks in layers of 100, of which half are done, and a million lines of output."""
    count, width = 100_000, 100
    needs = lambda n: f"t{n - width} t{n - n % width - 1}" if n >= width else ""
    append("large", "".join(f"t{n}: {needs(n)}\n" for n in reversed(range(count))))
    append("large.log", "".join(f"1 start t{n}\n3 done t{n}\n" for n in range(count // 2)))
    append("large.log", "3 start t50000\n")
    os.mkdir("out")
    append("out/t50000.log", "".join(f"\x1b[1mwarning\x1b[m number {n}\n" for n in range(1_000_000)))

    with Watcher("large", "large.log", "-j", "16", "--logs", "out", "--history", "past") as watcher:
        watcher.wait_for("49999 waiting 1 running 50000 done")
        watcher.type("\r")
        watcher.wait_for("warning number 999999")
        watcher.type("s")
        watcher.wait_for("Saved 50,000 timings")
        watcher.quit()


small_build()
large_build()
