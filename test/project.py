"""A copy of demo/ in which a test runs build.sh with a real make, and reads what that leaves."""
import os
import re
import shutil
import signal
import subprocess
import time
from contextlib import contextmanager
from pathlib import Path

from history import read_history
from watcher import Watcher

DEMO = Path(__file__).resolve().parent.parent / "demo"

# After a signal, GNU make races with itself, and may exit with 2 ("wait: No child processes"). So
# this goes in front of it on the PATH, and notes the status that the wrapper has to pass on.
NOTING_MAKE = f"""
trap : HUP INT TERM
'{shutil.which("make")}' "$@"
status=$?
echo $status > status
exit $status
"""


def ran(*names):
    """The events of these tasks, run one after another."""
    return [f"{action} {name}" for name in names for action in ("start", "done")]


class Project:
    def __init__(self, name, makefile=None, tasks=None):
        self.folder = Path(name)
        shutil.copytree(DEMO, self.folder, ignore=shutil.ignore_patterns("events.log", "logs"))
        if makefile:
            self.write("Makefile", makefile)
        if tasks:
            self.write("tasks.txt", tasks)
        self.write("pause.sh", "while [ -e paused ]; do sleep 0.05; done\n")

    def write(self, name, text):
        (self.folder / name).write_text(text)

    def read(self, name):
        return (self.folder / name).read_text()

    def fake_command(self, name, script):
        """This goes in front of the real one on the PATH."""
        self.write(name, f"#!/bin/sh\n{script}\n")
        (self.folder / name).chmod(0o755)

    # Building

    def start(self, *arguments):
        """The wrapper gets a process group of its own, and the usual signals, as in a terminal."""

        def restore_signals():
            for number in signal.SIGHUP, signal.SIGINT, signal.SIGTERM:
                signal.signal(number, signal.SIG_DFL)

        command = ["sh", self.folder / "build.sh", "-s", *arguments]
        env = {**os.environ, "PATH": f"{self.folder.resolve()}:{os.environ['PATH']}"}
        with open(self.folder / "errors", "w") as errors:
            return subprocess.Popen(
                command, env=env, stderr=errors, start_new_session=True, preexec_fn=restore_signals
            )

    def build(self, *arguments, status=0):
        """Runs the wrapper to its end, and expects that status."""
        found = self.start(*arguments).wait(60)
        assert found == status, (self.folder, found, self.said())

    @contextmanager
    def paused_build(self, *arguments):
        """The first task that runs pause.sh waits there until the block ends. All must go well."""
        self.write("paused", "")
        wrapper = self.start(*arguments)
        try:
            yield
        finally:
            (self.folder / "paused").unlink()
            status = wrapper.wait(60)
        assert status == 0, self.said()

    def interrupt_build(self, number):
        """Sends the signal once a task is running slow.sh, and returns the wrapper's status."""
        self.write("slow.sh", ": > began\nexec sleep 60\n")
        self.fake_command("make", NOTING_MAKE)
        wrapper, deadline = self.start(), time.monotonic() + 60
        while not (self.folder / "began").exists() and time.monotonic() < deadline:
            time.sleep(0.05)
        os.killpg(wrapper.pid, number)
        status = wrapper.wait(30)
        assert status == int(self.read("status")) != 0, status
        return status

    # What the builds have left

    def said(self):
        """The lines on the last build's standard error."""
        return self.read("errors").splitlines()

    def expect_reason(self, words):
        """The last build gave just one reason for a begin with no names."""
        lines = self.said()
        assert len(lines) == 1 and words in lines[0], lines

    def events(self, time_pattern=r"[0-9]+\.[0-9]{3,}"):
        """The lines without their times, each of which has to be to the millisecond or finer."""
        lines = [line.split(" ", 1) for line in self.read("events.log").splitlines()]
        assert all(re.fullmatch(time_pattern, seconds) for seconds, _ in lines), lines
        return [event for _, event in lines]

    def expect_events(self, *expected):
        assert self.events() == list(expected), self.events()

    def times(self):
        return [float(line.split()[0]) for line in self.read("events.log").splitlines()]

    # Watching

    def watch(self):
        files = self.folder / "tasks.txt", self.folder / "events.log"
        return Watcher(*files, "-j", "1", "--history", self.folder / "history")

    def save_timings(self, count):
        """Presses `s` on a finished build of so many tasks, and returns the seconds of each."""
        with self.watch() as watcher:
            watcher.wait_for("Finished at")
            watcher.type("s")
            watcher.wait_for(f"Saved {count} timing")
        return read_history(self.folder / "history")
