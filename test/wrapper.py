#!/usr/bin/env python3
"""Examples of demo/build.sh with a real make. wrapper_drawn.py tries it on drawn Makefiles."""
import os
import shutil
import signal
import time

from history import write_history
from project import Project, ran


def partial_builds():
    project = Project(
        "my project",
        "app: a.o b.o\n\t@true && sh ./step.sh '$@' touch $@\n"
        "%.o:\n\t@sh step.sh \\\n\t  $@ touch $@\n",
    )
    project.build()
    (project.folder / "b.o").unlink()
    os.utime(project.folder / "app", (1, 1))
    project.build()
    project.build()
    project.expect_events(
        *["begin a.o b.o app", *ran("a.o", "b.o", "app"), "end 0"],
        *["begin b.o app", *ran("b.o", "app"), "end 0"],
        *["begin", "end 0"],
    )


def failing_demo():
    project = Project("failing")
    project.write("pretend.sh", '[ "$1" != "$FAIL" ]')
    for _ in range(2):
        project.build("parser", "FAIL=codegen", status=2)
    run = ["begin configure codegen parser", *ran("configure"), "start codegen", "failed codegen"]
    project.expect_events(*run, "end 2", *run, "end 2")


def clean_rebuild():
    project = Project(
        "clean",
        "test: c\n\tsh step.sh $@ true\nb: a\nc: b\n"
        'a b c:\n\tsh step.sh $@ sh -c "sh pause.sh; touch $@"\n'
        "clean:\n\trm -f a b c\n",
        tasks="a:\nb: a\nc: b\ntest: c\n",
    )
    hour = 3600  # Times this long keep the screen's figures still while it's read.
    usual = {"a": 5 * hour, "b": 5 * hour, "c": 5 * hour, "test": hour}
    write_history(project.folder / "history", usual)
    project.build("test")
    with project.paused_build("clean", "test"), project.watch() as watcher:
        watcher.wait_for("3 waiting 1 running")
        watcher.wait_for("Finishes in 16h00m")
        watcher.wait_for("a → b → c → test")
    project.expect_reason('"clean"')

    project.build("test")
    assert project.said() == []
    project.expect_events(
        *["begin a b c test", *ran("a", "b", "c", "test"), "end 0"],
        *["begin", *ran("a", "b", "c", "test"), "end 0"],
        *["begin test", *ran("test"), "end 0"],
    )


def failing_dry_run():
    project = Project(
        "by-product",
        "b: a\na: gen gen.h\na b:\n\tsh step.sh $@ true\n"
        'gen:\n\tsh step.sh $@ sh -c "sh pause.sh; touch gen.h"\n',
        tasks="gen:\na: gen\nb: a\n",
    )
    with project.paused_build(), project.watch() as watcher:
        watcher.wait_for("2 waiting 1 running")
    project.expect_events("begin", *ran("gen", "a", "b"), "end 0")
    project.expect_reason("the dry run failed")


def shell_loop():
    project = Project("loop", "all:\n\tfor t in a b; do sh step.sh $$t true; done\n")
    project.build()
    project.expect_events("begin", *ran("a", "b"), "end 0")
    project.expect_reason('"$"')


def several_reasons():
    """The dry run fails for want of gen.h, and gives a name with a "$" too."""
    project = Project(
        "reasons",
        "all: loop gen.h\n"
        "loop:\n\tfor t in a b; do sh step.sh $$t touch gen.h; done\n"
        "clean:\n\t+echo x >> cleaned\n",
    )
    run = ["begin", *ran("a", "b"), "end 0"]
    project.build()
    project.expect_events(*run)
    project.expect_reason("the dry run failed")

    # A dry run would have added a line too.
    (project.folder / "gen.h").unlink()
    project.build("clean", "all")
    project.expect_events(*run, *run)
    project.expect_reason('an argument contains "clean"')
    assert project.read("cleaned") == "x\n"


def forced_task(name, command):
    project = Project(name, f"lib:\n\t+sh step.sh $@ {command}\n", tasks="lib:\n")
    project.write("inner.sh", "[ -e built ] || { sleep 1; touch built; }\n")
    project.build()
    project.expect_events("begin", *ran("lib"), "end 0")
    project.expect_reason("make runs a task even in a dry run")
    assert project.save_timings(1)["lib"] >= 1


def forced_tasks_at_once():
    """Each of them stops the dry run, and none may get as far as writing its target."""
    names = [f"t{n}" for n in range(8)]
    targets = " ".join(names)
    rule = "+(sh step.sh $@ true; touch $@); touch $@"
    project = Project("at once", f"all: {targets}\n{targets}:\n\t{rule}\n")
    project.build("-j8")
    begin, *rest = project.events()
    assert begin == "begin" and sorted(rest) == sorted([*ran(*names), "end 0"]), project.events()
    project.expect_reason("make runs a task even in a dry run")


def forced_task_without_ps():
    project = Project("no ps", "lib:\n\t+sh step.sh $@ true && touch $@\n")
    project.fake_command("ps", "exit 127")
    project.build()
    project.expect_events("begin", *ran("lib"), "end 0")
    project.expect_reason("make runs a task even in a dry run")


def sub_makes():
    objects, tasks = "%.o:\n\tsh step.sh $@ sh pause.sh\n", "lib:\nx.o:\ny.o:\n"
    project = Project("task", f"lib:\n\tsh step.sh $@ $(MAKE) x.o y.o\n{objects}", tasks)
    with project.paused_build(), project.watch() as watcher:
        watcher.wait_for("1 waiting 2 running")
    project.expect_events("begin", "start lib", *ran("x.o", "y.o"), "done lib", "end 0")

    project = Project("no task", f"lib:\n\t$(MAKE) x.o y.o\n{objects}")
    project.build()
    assert project.said() == []
    project.expect_events("begin x.o y.o", *ran("x.o", "y.o"), "end 0")


def included_file():
    project = Project(
        "included",
        "app:\n\tsh step.sh $@ sleep 1\ninclude config.mk\n"
        'config.mk:\n\tsh step.sh $@ sh -c "sleep 2; touch $@"\n',
        tasks="config.mk:\napp: config.mk\n",
    )
    project.build()
    project.expect_events("begin", *ran("config.mk", "app"), "end 0")
    seconds = project.save_timings(2)
    assert seconds["config.mk"] >= 2 and seconds["app"] >= 1, seconds


def short_tasks():
    names = [f"t{n}" for n in range(100)]
    makefile = f"all: {' '.join(names)}\nt%:\n\tsh step.sh $@ sleep 0.02\n"
    project = Project("short", makefile, tasks="".join(f"{name}:\n" for name in names))
    began = time.time()
    project.build()
    took = time.time() - began
    seconds = project.save_timings(100).values()
    assert min(seconds) >= 0.02 and sum(seconds) <= took, (seconds, took)


def coarse_clock(name, answer):
    """This `date` doesn't know %N, and runs `answer` if it's asked for that."""
    project = Project(name, "a:\n\tsh step.sh $@ true\n")
    script = f"case $1 in *%N*) {answer} ;; *) exec '{shutil.which('date')}' \"$@\" ;; esac"
    project.fake_command("date", script)
    began = int(time.time())
    project.build()
    assert project.said() == []
    assert project.events(time_pattern="[0-9]+") == ["begin a", *ran("a"), "end 0"]
    assert all(began <= seconds <= time.time() for seconds in project.times()), project.times()


def interrupted_build(number):
    project = Project(number.name, "b: a\na b:\n\t@sh step.sh $@ sh slow.sh\n")
    status = project.interrupt_build(number)
    project.expect_events("begin a b", "start a", f"end {status}")


def interrupted_include():
    project = Project(
        "interrupted include",
        "app:\n\tsh step.sh $@ true\ninclude config.mk\nconfig.mk:\n\tsh step.sh $@ sh slow.sh\n",
        tasks="config.mk:\napp: config.mk\n",
    )
    status = project.interrupt_build(signal.SIGINT)
    has_raced = any("wait: No child processes" in line for line in project.said())
    assert status == (2 if has_raced else 130), project.said()
    project.expect_events("begin", "start config.mk", f"end {status}")
    with project.watch() as watcher:
        watcher.wait_for("Stopped at")


def long_begin():
    """The names are far more than one command may be given. The first task fails."""
    names = [f"src/some/folder/file{n}.o" for n in range(100_000)]
    steps = [f"\t@sh step.sh {name} false\n" for name in names]
    # GNU make loses lines from a recipe of over 65,535.
    first, second = "".join(steps[:50_000]), "".join(steps[50_000:])
    project = Project("long", f"second: first\n{second}first:\n{first}")
    project.build(status=2)
    assert project.events()[0].split() == ["begin", *names]


partial_builds()
failing_demo()
clean_rebuild()
failing_dry_run()
shell_loop()
several_reasons()
forced_task("forced", "sh inner.sh")
forced_task("forced and touched", "sleep 1 && touch $@")
forced_tasks_at_once()
forced_task_without_ps()
sub_makes()
included_file()
short_tasks()
for n, ending in enumerate([".N", ".%N", ".", ".5"]):
    coarse_clock(f"clock{n}", f"echo $(date +%s){ending}")
coarse_clock("refusing clock", "echo bad format >&2; exit 1")
interrupted_include()
for number in signal.SIGINT, signal.SIGHUP, signal.SIGTERM:
    interrupted_build(number)
long_begin()
