"""Runs the built program, PROGRAM, on a terminal of its own, and reads its screen."""
import fcntl
import os
import pty
import re
import select
import struct
import subprocess
import termios
import time

ESCAPE = re.compile(rb"\x1b\[[0-9;?<>=]*[ -/]*[@-~]")


class Watcher:
    def __init__(self, *arguments):
        self.terminal, self.their_end = pty.openpty()
        fcntl.ioctl(self.terminal, termios.TIOCSWINSZ, struct.pack("HHHH", 24, 100, 0, 0))
        self.modes = termios.tcgetattr(self.their_end)
        self.process = subprocess.Popen(
            [os.environ["PROGRAM"], *arguments],
            stdin=self.their_end,
            stdout=self.their_end,
            env={**os.environ, "TERM": "xterm", "TZ": "UTC"},
        )

    def __enter__(self):
        return self

    def __exit__(self, *_):
        self.process.kill()
        self.process.wait()

    def type(self, keys):
        os.write(self.terminal, keys.encode())

    def read_for(self, seconds):
        output, deadline = b"", time.monotonic() + seconds
        while select.select([self.terminal], [], [], max(deadline - time.monotonic(), 0))[0]:
            output += os.read(self.terminal, 65536)
        return output

    def wait_for(self, text):
        output, deadline = b"", time.monotonic() + 60
        while time.monotonic() < deadline:
            output += self.read_for(0.2)
            shown = " ".join(ESCAPE.sub(b" ", output).decode(errors="replace").split())
            if text in shown:
                return shown
            # Only what changes is drawn, so ask for the whole screen by Ctrl-L.
            self.type("\x0c")
        raise AssertionError(f"it didn't show {text!r}, but {output[-3000:]!r}")

    def quit(self):
        self.type("q")
        deadline = time.monotonic() + 60
        while self.process.poll() is None and time.monotonic() < deadline:
            self.read_for(0.05)
        assert self.process.poll() == 0
        assert termios.tcgetattr(self.their_end) == self.modes
