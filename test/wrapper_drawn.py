#!/usr/bin/env python3
"""Runs demo/build.sh on drawn Makefiles, and compares what it does with make alone."""
import multiprocessing
import os
import random
import subprocess
import time

from project import Project, ran

STEP = "sh step.sh $@ sh work.sh $@"

# Ways to write a task's rule, from its colon on. A dry run can foresee the plain ones.
PLAIN_RULES = [
    f"\n\t{STEP}\n\ttouch $@",
    "\n\t@true && sh ./step.sh '$@' sh work.sh $@ && touch $@",
    "\n\t$(MAKE) task-$@\n\ttouch $@",
]
ODD_RULES = [
    "\n\tfor t in $@; do sh step.sh $$t sh work.sh $$t; done; touch $@",
    '\n\tt=$@; sh step.sh "$${t}" sh work.sh $@; touch $@',
    f" t0.h\n\t{STEP}\n\ttouch $@",
    # Make runs these even in a dry run, and most would write the target whatever step.sh returns.
    f"\n\t+{STEP}\n\ttouch $@",
    f"\n\t+{STEP} && touch $@",
    f"\n\t+{STEP}; touch $@",
    f"\n\t+{STEP} > $@ 2>&1",
    f"\n\t+({STEP} || true; touch $@) | cat",
    f"\n\t-+{STEP}\n\t+touch $@",
    f"\n\t+touch $@\n\t+{STEP}",
    "\n\tsh step.sh $@ $(MAKE) work-$@; touch $@",
    "\n\tcd . && $(MAKE) forced-$@; touch $@",
]
PLAIN_ARGUMENTS = [[], ["-k"], ["-i"], ["CC=cc"]]
ODD_ARGUMENTS = [["clean"], ["distclean"], ["-k", "clean-up"]]


def draw_build(draw):
    """Returns a Makefile, the targets that are up to date, the arguments, and if all is plain."""
    is_plain = draw.random() < 0.3
    names = [f"t{n}" for n in range(draw.randint(2, 5))]
    rules = [f"all: {' '.join(names)}", f"t0:{PLAIN_RULES[0]}"]
    for n in range(1, len(names)):
        needs = {"t0", draw.choice(names[:n])}
        kinds = PLAIN_RULES if is_plain or draw.random() < 0.6 else ODD_RULES
        rules.append(f"t{n}: {' '.join(sorted(needs))}{draw.choice(kinds)}")
    rules.append("task-%:\n\tsh step.sh $* sh work.sh $*")
    rules.append("forced-%:\n\t+sh step.sh $* sh work.sh $*")
    rules.append("work-%:\n\tsh work.sh $*")
    rules.append(f"clean distclean clean-up:\n\trm -f {draw.choice(names)}")
    if not is_plain and draw.random() < 0.3:
        include = draw.choice(["include", "-include"])
        ending = draw.choice([" && ", "; ", "\n\t"])
        rules.append(f"{include} config.mk\nconfig.mk:\n\t{STEP}{ending}touch $@")

    options = draw.choice(PLAIN_ARGUMENTS if is_plain or draw.random() < 0.8 else ODD_ARGUMENTS)
    fresh = [name for name in names if draw.random() < 0.4]
    return "\n".join(rules) + "\n", fresh, [*options, draw.choice(["all", names[-1]])], is_plain


def drawn_project(name, makefile, fresh):
    """A task notes its name in `worked` and the time in its output, and leaves a header too."""
    project = Project(name, makefile)
    project.write("work.sh", "echo $1 >> worked; date +%s.%N; touch $1.h\n")
    project.write("worked", "")
    for file in fresh + [f"{name}.h" for name in fresh]:
        (project.folder / file).touch()
        os.utime(project.folder / file, (1, 1))
    return project


def drawn_build(seed):
    """The wrapper does the work that make alone would, all of it after the begin. That names just
    the tasks that run, or else it has no names and the wrapper says why."""
    makefile, fresh, arguments, is_plain = draw_build(random.Random(seed))
    project = drawn_project(f"drawn{seed}", makefile, fresh)
    began = time.time()
    status = project.start(*arguments).wait(60)
    ended = time.time()
    case = seed, makefile, fresh, arguments, project.events(), project.said()

    twin = drawn_project(f"twin{seed}", makefile, fresh)
    subprocess.run(["make", "-s", *arguments], cwd=twin.folder, check=True)
    worked = twin.read("worked").split()
    assert project.read("worked").split() == worked, case
    assert {*os.listdir(project.folder)} == {*os.listdir(twin.folder), "errors", "events.log"}, case

    begin, *rest = project.events()
    assert status == 0 and rest == [*ran(*worked), "end 0"], case
    if project.said():
        assert begin == "begin" and len(project.said()) == 1 and not is_plain, case
    else:
        assert begin.split() == ["begin", *worked], case

    # Each line has the time at which it happened, going by clocks that the scripts don't read.
    moments = project.times()
    for n, name in enumerate(worked):
        moments.insert(3 * n + 2, float(project.read(f"logs/{name}.log")))
    assert [began, *moments, ended] == sorted([began, *moments, ended]), (case, moments)


with multiprocessing.get_context("fork").Pool(4) as pool:
    pool.map(drawn_build, range(300))
