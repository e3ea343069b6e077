#!/usr/bin/env python3
"""Runs the built program, PROGRAM, on a terminal of its own, beside a file that really grows."""
import os
import shutil

from history import write_history
from watcher import Watcher


def append(path, text):
    with open(path, "a") as file:
        file.write(text)


def small_build():
    append("tasks", "parser:\nlink: parser\n")
    with Watcher("tasks", "events", "-j", "2") as watcher:
        watcher.wait_for("Not started")
        append("events", "1 start parser\n3 done parser\n3 sta")
        watcher.wait_for("1 waiting 0 running 1 done")
        append("events", "rt link\n4 done link\n")
        watcher.wait_for("Finished at 1970-01-01 00:00:04")
        watcher.quit()


def changing_list():
    append("changing.log", "1 done old\n")
    os.mkdir("branch")
    append("branch/tasks", "old:\n")
    with Watcher("branch/tasks", "changing.log", "-j", "2") as watcher:
        watcher.wait_for("0 waiting 0 running 1 done")

        # The size, the inode and the time stay the same, as they can after `cp -p`.
        watcher.read_for(2.5)
        before = os.stat("branch/tasks")
        with open("branch/tasks", "r+") as file:
            file.write("new:\n")
        os.utime("branch/tasks", ns=(before.st_atime_ns, before.st_mtime_ns))
        watcher.wait_for("1 waiting 0 running 0 done")

        shutil.rmtree("branch")
        watcher.wait_for("Keeping the last good list. branch/tasks: no such file")
        os.mkdir("branch")
        append("branch/tasks", "old:\nnew:\n")
        watcher.wait_for("1 waiting 0 running 1 done")
        watcher.quit()


def list_from_a_pipe():
    os.mkfifo("pipe")
    with Watcher("pipe", "piped.log", "-j", "2") as watcher:
        append("pipe", "a:\n")
        watcher.wait_for("Not started")
        append("piped.log", "1 done a\n")
        assert "Keeping" not in watcher.wait_for("0 waiting 0 running 1 done")
        watcher.quit()


def large_build():
    """100,000 tasks in layers of 100, of which half are done, and a million lines of output."""
    count, width = 100_000, 100
    needs = lambda n: f"t{n - width} t{n - n % width - 1}" if n >= width else ""
    append("large", "".join(f"t{n}: {needs(n)}\n" for n in reversed(range(count))))
    append("large.log", "".join(f"1 start t{n}\n3 done t{n}\n" for n in range(count // 2)))
    append("large.log", "3 start t50000\n")
    os.mkdir("out")
    append("out/t50000.log", "".join(f"\x1b[1mwarning\x1b[m number {n}\n" for n in range(1_000_000)))

    with Watcher("large", "large.log", "-j", "16", "--logs", "out", "--history", "past") as watcher:
        watcher.wait_for("49999 waiting 1 running 50000 done")
        watcher.type("\r")
        watcher.wait_for("warning number 999999")
        watcher.type("s")
        watcher.wait_for("Saved 50,000 timings")
        append("large", "extra: t0\n")
        watcher.wait_for("50000 waiting 1 running 50000 done")
        append("large", "".join(f"c{n}: c{(n + 1) % count}\n" for n in range(count)))
        watcher.wait_for("need each other")
        append("out/t50000.log", "still growing\n")
        watcher.wait_for("still growing")
        watcher.quit()


def large_partial_build():
    """50,000 tasks wait for 50,000 others, through one that isn't needed."""
    before, after = ([f"{letter}{n}" for n in range(50_000)] for letter in "ab")
    append("grouped", "".join(f"{name}:\n" for name in before))
    append("grouped", f"group: {' '.join(before)}\n")
    append("grouped", "".join(f"{name}: group\n" for name in after))
    write_history("seconds", dict.fromkeys(before + after, 1))
    append("grouped.log", f"1 begin {' '.join(before + after)}\n")

    with Watcher("grouped", "grouped.log", "-j", "2", "--history", "seconds") as watcher:
        watcher.wait_for("100000 waiting 0 running 1 done")
        watcher.wait_for("Finishes in 13h54m")  # 50,000 seconds, rounded up
        watcher.wait_for("Longest chain 2s (+13h53m waiting for workers): a0 → b0")
        append("grouped.log", "2 failed a49999\n")
        watcher.wait_for("49999 waiting 0 running 1 done 1 failed 50000 blocked")
        watcher.quit()


def large_slow_build():
    """Half of 100,000 tasks are done, each in twice its usual second."""
    names = [f"t{n}" for n in range(100_000)]
    append("slow", "".join(f"{name}:\n" for name in names))
    write_history("usual", dict.fromkeys(names, 1))
    append("slow.log", "".join(f"1 start {name}\n3 done {name}\n" for name in names[:50_000]))

    with Watcher("slow", "slow.log", "-j", "100", "--history", "usual") as watcher:
        watcher.wait_for("Forecast at 200% of the usual times")
        watcher.type("s")
        watcher.wait_for("Saved 50,000 timings")
        watcher.wait_for("Finishes in 16m40s")
        watcher.wait_for("Longest chain 1s (+8m19s waiting for workers)")
        watcher.quit()


def many_earlier_runs():
    """A million lines of small runs of 100,000 tasks, begun in each way."""
    append("many", "".join(f"t{n}:\n" for n in range(100_000)))
    runs = lambda name: f"1 begin {name}\n1 start {name}\n2 done {name}\n2 end 0\n3 start {name}\n"
    append("many.log", "".join(runs(f"t{n // 2}") for n in range(200_000)))
    append("many.log", "5 begin t1 t2 t3\njunk\n")

    with Watcher("many", "many.log", "-j", "2") as watcher:
        watcher.wait_for("3 waiting 0 running 99997 done")
        watcher.wait_for("1 event skipped. Line 1000002:")
        watcher.quit()


small_build()
changing_list()
list_from_a_pipe()
large_build()
large_partial_build()
large_slow_build()
many_earlier_runs()
