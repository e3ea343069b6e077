#!/usr/bin/env python3
"""Runs copies of demo/build.sh with a real make, and reads the events that they write."""
import multiprocessing
import os
import random
import re
import shutil
import signal
import subprocess
import time
from contextlib import contextmanager
from pathlib import Path

from history import read_history, write_history
from watcher import Watcher

DEMO = Path(__file__).resolve().parent.parent / "demo"


def project(name, makefile=None, tasks=None):
    folder = Path(name)
    shutil.copytree(DEMO, folder, ignore=shutil.ignore_patterns("events.log", "logs"))
    if makefile:
        (folder / "Makefile").write_text(makefile)
    if tasks:
        (folder / "tasks.txt").write_text(tasks)
    (folder / "pause.sh").write_text("while [ -e paused ]; do sleep 0.05; done\n")
    return folder


def start(folder, *arguments):
    """The wrapper gets a process group of its own, and the usual signals, as in a terminal."""

    def restore_signals():
        for number in signal.SIGHUP, signal.SIGINT, signal.SIGTERM:
            signal.signal(number, signal.SIG_DFL)

    command = ["sh", folder / "build.sh", "-s", *arguments]
    env = {**os.environ, "PATH": f"{folder.resolve()}:{os.environ['PATH']}"}
    with open(folder / "errors", "w") as errors:
        return subprocess.Popen(
            command, env=env, stderr=errors, start_new_session=True, preexec_fn=restore_signals
        )


def said(folder):
    """The lines on the last build's standard error."""
    return (folder / "errors").read_text().splitlines()


@contextmanager
def paused_build(folder, *arguments):
    """The first task that runs pause.sh waits there until the block ends. All must go well."""
    (folder / "paused").touch()
    wrapper = start(folder, *arguments)
    try:
        yield
    finally:
        (folder / "paused").unlink()
        status = wrapper.wait(60)
    assert status == 0, said(folder)


def watch(folder):
    files = folder / "tasks.txt", folder / "events.log"
    return Watcher(*files, "-j", "1", "--history", folder / "history")


def events(folder, time_pattern=r"[0-9]+\.[0-9]{3,}"):
    """The lines without their times, each of which has to be to the millisecond or finer."""
    lines = [line.split(" ", 1) for line in (folder / "events.log").read_text().splitlines()]
    assert all(re.fullmatch(time_pattern, seconds) for seconds, _ in lines), lines
    return [event for _, event in lines]


def times(folder):
    return [float(line.split()[0]) for line in (folder / "events.log").read_text().splitlines()]


def ran(*names):
    return [f"{action} {name}" for name in names for action in ("start", "done")]


def partial_builds():
    folder = project(
        "my project",
        "app: a.o b.o\n\t@true && sh ./step.sh '$@' touch $@\n"
        "%.o:\n\t@sh step.sh \\\n\t  $@ touch $@\n",
    )
    assert start(folder).wait(60) == 0
    (folder / "b.o").unlink()
    os.utime(folder / "app", (1, 1))
    assert start(folder).wait(60) == 0
    assert start(folder).wait(60) == 0
    assert events(folder) == [
        *["begin a.o b.o app", *ran("a.o", "b.o", "app"), "end 0"],
        *["begin b.o app", *ran("b.o", "app"), "end 0"],
        *["begin", "end 0"],
    ], events(folder)


def failing_demo():
    folder = project("failing")
    (folder / "pretend.sh").write_text('[ "$1" != "$FAIL" ]')
    for _ in range(2):
        assert start(folder, "parser", "FAIL=codegen").wait(60) == 2
    run = ["begin configure codegen parser", *ran("configure"), "start codegen", "failed codegen"]
    assert events(folder) == [*run, "end 2"] * 2, events(folder)


def expect_reason(folder, words):
    lines = said(folder)
    assert len(lines) == 1 and words in lines[0], lines


def clean_rebuild():
    folder = project(
        "clean",
        "test: c\n\tsh step.sh $@ true\nb: a\nc: b\n"
        'a b c:\n\tsh step.sh $@ sh -c "sh pause.sh; touch $@"\n'
        "clean:\n\trm -f a b c\n",
        tasks="a:\nb: a\nc: b\ntest: c\n",
    )
    hour = 3600  # Times this long keep the screen's figures still while it's read.
    write_history(folder / "history", {"a": 5 * hour, "b": 5 * hour, "c": 5 * hour, "test": hour})
    assert start(folder, "test").wait(60) == 0
    with paused_build(folder, "clean", "test"), watch(folder) as watcher:
        watcher.wait_for("3 waiting 1 running")
        watcher.wait_for("Finishes in 16h00m")
        watcher.wait_for("a → b → c → test")
    expect_reason(folder, '"clean"')

    assert start(folder, "test").wait(60) == 0 and said(folder) == []
    assert events(folder) == [
        *["begin a b c test", *ran("a", "b", "c", "test"), "end 0"],
        *["begin", *ran("a", "b", "c", "test"), "end 0"],
        *["begin test", *ran("test"), "end 0"],
    ], events(folder)


def failing_dry_run():
    folder = project(
        "by-product",
        "b: a\na: gen gen.h\na b:\n\tsh step.sh $@ true\n"
        'gen:\n\tsh step.sh $@ sh -c "sh pause.sh; touch gen.h"\n',
        tasks="gen:\na: gen\nb: a\n",
    )
    with paused_build(folder), watch(folder) as watcher:
        watcher.wait_for("2 waiting 1 running")
    assert events(folder) == ["begin", *ran("gen", "a", "b"), "end 0"], events(folder)
    expect_reason(folder, "the dry run failed")


def shell_loop():
    folder = project("loop", "all:\n\tfor t in a b; do sh step.sh $$t true; done\n")
    assert start(folder).wait(60) == 0
    assert events(folder) == ["begin", *ran("a", "b"), "end 0"], events(folder)
    expect_reason(folder, '"$"')


def saved_seconds(folder, count):
    """Presses `s` on a finished build, and returns each task's timing."""
    with watch(folder) as watcher:
        watcher.wait_for("Finished at")
        watcher.type("s")
        watcher.wait_for(f"Saved {count} timing")
    return read_history(folder / "history")


def forced_task(name, command):
    folder = project(name, f"lib:\n\t+sh step.sh $@ {command}\n", tasks="lib:\n")
    (folder / "inner.sh").write_text("[ -e built ] || { sleep 1; touch built; }\n")
    assert start(folder).wait(60) == 0
    assert events(folder) == ["begin", *ran("lib"), "end 0"], events(folder)
    expect_reason(folder, "make runs a task even in a dry run")
    assert saved_seconds(folder, 1)["lib"] >= 1


def forced_tasks_at_once():
    """Each of them stops the dry run, and none may get as far as writing its target."""
    names = [f"t{n}" for n in range(8)]
    targets = " ".join(names)
    rule = "+(sh step.sh $@ true; touch $@); touch $@"
    folder = project("at once", f"all: {targets}\n{targets}:\n\t{rule}\n")
    assert start(folder, "-j8").wait(60) == 0
    begin, *rest = events(folder)
    assert begin == "begin" and sorted(rest) == sorted([*ran(*names), "end 0"]), events(folder)
    expect_reason(folder, "make runs a task even in a dry run")


def fake_command(folder, name, script):
    """This goes in front of the real one on the PATH."""
    (folder / name).write_text(f"#!/bin/sh\n{script}\n")
    (folder / name).chmod(0o755)


def forced_task_without_ps():
    folder = project("no ps", "lib:\n\t+sh step.sh $@ true && touch $@\n")
    fake_command(folder, "ps", "exit 127")
    assert start(folder).wait(60) == 0
    assert events(folder) == ["begin", *ran("lib"), "end 0"], events(folder)
    expect_reason(folder, "make runs a task even in a dry run")


def sub_makes():
    objects, tasks = "%.o:\n\tsh step.sh $@ sh pause.sh\n", "lib:\nx.o:\ny.o:\n"
    folder = project("task", f"lib:\n\tsh step.sh $@ $(MAKE) x.o y.o\n{objects}", tasks)
    with paused_build(folder), watch(folder) as watcher:
        watcher.wait_for("1 waiting 2 running")
    expected = ["begin", "start lib", *ran("x.o", "y.o"), "done lib", "end 0"]
    assert events(folder) == expected, events(folder)

    folder = project("no task", f"lib:\n\t$(MAKE) x.o y.o\n{objects}")
    assert start(folder).wait(60) == 0 and said(folder) == []
    assert events(folder) == ["begin x.o y.o", *ran("x.o", "y.o"), "end 0"], events(folder)


def included_file():
    folder = project(
        "included",
        "app:\n\tsh step.sh $@ sleep 1\ninclude config.mk\n"
        'config.mk:\n\tsh step.sh $@ sh -c "sleep 2; touch $@"\n',
        tasks="config.mk:\napp: config.mk\n",
    )
    assert start(folder).wait(60) == 0
    assert events(folder) == ["begin", *ran("config.mk", "app"), "end 0"], events(folder)
    seconds = saved_seconds(folder, 2)
    assert seconds["config.mk"] >= 2 and seconds["app"] >= 1, seconds


def short_tasks():
    names = [f"t{n}" for n in range(100)]
    makefile = f"all: {' '.join(names)}\nt%:\n\tsh step.sh $@ sleep 0.02\n"
    folder = project("short", makefile, tasks="".join(f"{name}:\n" for name in names))
    began = time.time()
    assert start(folder).wait(60) == 0
    took = time.time() - began
    seconds = saved_seconds(folder, 100).values()
    assert min(seconds) >= 0.02 and sum(seconds) <= took, (seconds, took)


def coarse_clock(name, answer):
    """This `date` doesn't know %N, and runs `answer` if it's asked for that."""
    folder = project(name, "a:\n\tsh step.sh $@ true\n")
    script = f"case $1 in *%N*) {answer} ;; *) exec '{shutil.which('date')}' \"$@\" ;; esac"
    fake_command(folder, "date", script)
    began = int(time.time())
    assert start(folder).wait(60) == 0 and said(folder) == []
    assert events(folder, time_pattern="[0-9]+") == ["begin a", *ran("a"), "end 0"]
    assert all(began <= seconds <= time.time() for seconds in times(folder)), times(folder)


# After a signal, GNU make races with itself, and may exit with 2 ("wait: No child processes"). So
# this goes in front of it on the PATH, and notes the status that the wrapper has to pass on.
NOTING_MAKE = f"""
trap : HUP INT TERM
'{shutil.which("make")}' "$@"
status=$?
echo $status > status
exit $status
"""


def interrupt(folder, number):
    """Sends the signal once a task is running slow.sh, and returns the wrapper's status."""
    (folder / "slow.sh").write_text(": > began\nexec sleep 60\n")
    fake_command(folder, "make", NOTING_MAKE)
    wrapper, deadline = start(folder), time.monotonic() + 60
    while not (folder / "began").exists() and time.monotonic() < deadline:
        time.sleep(0.05)
    os.killpg(wrapper.pid, number)
    status = wrapper.wait(30)
    assert status == int((folder / "status").read_text()) != 0, status
    return status


def interrupted_build(number):
    folder = project(number.name, "b: a\na b:\n\t@sh step.sh $@ sh slow.sh\n")
    status = interrupt(folder, number)
    assert events(folder) == ["begin a b", "start a", f"end {status}"], events(folder)


def interrupted_include():
    folder = project(
        "interrupted include",
        "app:\n\tsh step.sh $@ true\ninclude config.mk\nconfig.mk:\n\tsh step.sh $@ sh slow.sh\n",
        tasks="config.mk:\napp: config.mk\n",
    )
    status = interrupt(folder, signal.SIGINT)
    has_raced = any("wait: No child processes" in line for line in said(folder))
    assert status == (2 if has_raced else 130), said(folder)
    assert events(folder) == ["begin", "start config.mk", f"end {status}"], events(folder)
    with watch(folder) as watcher:
        watcher.wait_for("Stopped at")


def long_begin():
    """The names are far more than one command may be given. The first task fails."""
    names = [f"src/some/folder/file{n}.o" for n in range(100_000)]
    steps = [f"\t@sh step.sh {name} false\n" for name in names]
    # GNU make loses lines from a recipe of over 65,535.
    first, second = "".join(steps[:50_000]), "".join(steps[50_000:])
    folder = project("long", f"second: first\n{second}first:\n{first}")
    assert start(folder).wait(60) == 2
    assert events(folder)[0].split() == ["begin", *names]


STEP = "sh step.sh $@ sh work.sh $@"

# Ways to write a task's rule, from its colon on. A dry run can foresee the plain ones.
PLAIN_RULES = [
    f"\n\t{STEP}\n\ttouch $@",
    "\n\t@true && sh ./step.sh '$@' sh work.sh $@ && touch $@",
    "\n\t$(MAKE) task-$@\n\ttouch $@",
]
ODD_RULES = [
    "\n\tfor t in $@; do sh step.sh $$t sh work.sh $$t; done; touch $@",
    '\n\tt=$@; sh step.sh "$${t}" sh work.sh $@; touch $@',
    f" t0.h\n\t{STEP}\n\ttouch $@",
    # Make runs these even in a dry run, and most would write the target whatever step.sh returns.
    f"\n\t+{STEP}\n\ttouch $@",
    f"\n\t+{STEP} && touch $@",
    f"\n\t+{STEP}; touch $@",
    f"\n\t+{STEP} > $@ 2>&1",
    f"\n\t+({STEP} || true; touch $@) | cat",
    f"\n\t-+{STEP}\n\t+touch $@",
    f"\n\t+touch $@\n\t+{STEP}",
    "\n\tsh step.sh $@ $(MAKE) work-$@; touch $@",
    "\n\tcd . && $(MAKE) forced-$@; touch $@",
]
PLAIN_ARGUMENTS = [[], ["-k"], ["-i"], ["CC=cc"]]
ODD_ARGUMENTS = [["clean"], ["distclean"], ["-k", "clean-up"]]


def draw_build(draw):
    """Returns a Makefile, the targets that are up to date, the arguments, and if all is plain."""
    is_plain = draw.random() < 0.3
    names = [f"t{n}" for n in range(draw.randint(2, 5))]
    rules = [f"all: {' '.join(names)}", f"t0:{PLAIN_RULES[0]}"]
    for n in range(1, len(names)):
        needs = {"t0", draw.choice(names[:n])}
        kinds = PLAIN_RULES if is_plain or draw.random() < 0.6 else ODD_RULES
        rules.append(f"t{n}: {' '.join(sorted(needs))}{draw.choice(kinds)}")
    rules.append("task-%:\n\tsh step.sh $* sh work.sh $*")
    rules.append("forced-%:\n\t+sh step.sh $* sh work.sh $*")
    rules.append("work-%:\n\tsh work.sh $*")
    rules.append(f"clean distclean clean-up:\n\trm -f {draw.choice(names)}")
    if not is_plain and draw.random() < 0.3:
        include = draw.choice(["include", "-include"])
        ending = draw.choice([" && ", "; ", "\n\t"])
        rules.append(f"{include} config.mk\nconfig.mk:\n\t{STEP}{ending}touch $@")

    options = draw.choice(PLAIN_ARGUMENTS if is_plain or draw.random() < 0.8 else ODD_ARGUMENTS)
    fresh = [name for name in names if draw.random() < 0.4]
    return "\n".join(rules) + "\n", fresh, [*options, draw.choice(["all", names[-1]])], is_plain


def drawn_project(name, makefile, fresh):
    """A task notes its name in `worked` and the time in its output, and leaves a header too."""
    folder = project(name, makefile)
    (folder / "work.sh").write_text("echo $1 >> worked; date +%s.%N; touch $1.h\n")
    (folder / "worked").touch()
    for file in fresh + [f"{name}.h" for name in fresh]:
        (folder / file).touch()
        os.utime(folder / file, (1, 1))
    return folder


def drawn_build(seed):
    """The wrapper does the work that make alone would, all of it after the begin. That names just
    the tasks that run, or else it has no names and the wrapper says why."""
    makefile, fresh, arguments, is_plain = draw_build(random.Random(seed))
    folder = drawn_project(f"drawn{seed}", makefile, fresh)
    began = time.time()
    status = start(folder, *arguments).wait(60)
    ended = time.time()
    case = seed, makefile, fresh, arguments, events(folder), said(folder)

    twin = drawn_project(f"twin{seed}", makefile, fresh)
    subprocess.run(["make", "-s", *arguments], cwd=twin, check=True)
    worked = (twin / "worked").read_text().split()
    assert (folder / "worked").read_text().split() == worked, case
    assert sorted(os.listdir(folder)) == sorted({*os.listdir(twin), "errors", "events.log"}), case

    begin, *rest = events(folder)
    assert status == 0 and rest == [*ran(*worked), "end 0"], case
    if said(folder):
        assert begin == "begin" and len(said(folder)) == 1 and not is_plain, case
    else:
        assert begin.split() == ["begin", *worked], case

    # Each line has the time at which it happened, going by clocks that the scripts don't read.
    moments = times(folder)
    for n, name in enumerate(worked):
        moments.insert(3 * n + 2, float((folder / "logs" / f"{name}.log").read_text()))
    assert [began, *moments, ended] == sorted([began, *moments, ended]), (case, moments)


partial_builds()
failing_demo()
clean_rebuild()
failing_dry_run()
shell_loop()
forced_task("forced", "sh inner.sh")
forced_task("forced and touched", "sleep 1 && touch $@")
forced_tasks_at_once()
forced_task_without_ps()
sub_makes()
included_file()
short_tasks()
for n, ending in enumerate([".N", ".%N", ".", ".5"]):
    coarse_clock(f"clock{n}", f"echo $(date +%s){ending}")
coarse_clock("refusing clock", "echo bad format >&2; exit 1")
interrupted_include()
for number in signal.SIGINT, signal.SIGHUP, signal.SIGTERM:
    interrupted_build(number)
long_begin()
with multiprocessing.get_context("fork").Pool(4) as pool:
    pool.map(drawn_build, range(300))
