# Reviews

## 2027-01-06, at 9a6f7de
I ran the built program on a terminal, and demo/build.sh with GNU make 4.3. Apart from what's below, these went right:
- **Files:** links that are pointed elsewhere while in use, folders that are removed and made again, histories that are cut short or aren't histories, and four copies saving two runs, with a retry.
- **Events:** CR LF, a byte-order mark, tasks named `begin`, `end`, `//l:c` and `日本`, repeated lines, and a finish after the `end`.
- **The screen:** the ticket's first case, sizes from 1×1 to 100 columns, time zones, and output with escapes, bad UTF-8 and long lines.
- **Size:** a chain of 100,000 tasks, 100,000 running at once, two million prerequisites, and 500,000 retries. Each came up in under a second.

### Bugs, worst first
For the first two, copy build.sh and step.sh as README.md says, run `sh build.sh -s`, and watch with `-j 1`.

**1. The wrapper loses or falsifies the timing of a task that make runs even in a dry run.** Make does that for a recipe that begins with `+`, has `$(MAKE)`, or makes an included file. The list is `lib:`, inner.sh is `[ -e built ] || { sleep 5; touch built; }`, and the Makefile is:

    lib:
    	+sh step.sh $@ sh inner.sh

Build, press `s`, remove `built`, and build again.
- *Right:* 5s is saved, since "a save stores the times that tasks really took", and the second build is forecast at 5s.
- *Seen:* the events have `start lib`, `done lib` 5s later, and only then `begin lib` and a second attempt of 0s. It says "Saved 1 timing" and stores `"took_ms":0`. A second into the next build it says "Finishes at any moment", with no guess or warning.
- With `include config.mk`, made in 5s through step.sh, that task ran but ends up "not needed". It isn't saved, so it stays a guess.
- Ctrl-C during that task leaves `start config.mk` and no `end`, though README.md promises one. Six seconds after the build has gone, the task is "running" and the build "Finishes in 54s". It should say that it was stopped.
- With `sh step.sh $@ $(MAKE) x.o y.o`, where both of those go through step.sh, the `begin` names neither. So `y.o` says "not needed" and counts as done while it waits its turn.

**2. Through step.sh, a build of short tasks gets a forecast that's far off.** The list has `t0:` to `t99:`, `all` needs them all, and the rule for `t%` is `sh step.sh $@ sleep 0.2`. Build seven times, with a random pause of under a second before each, and press `s` after each.
- *Right:* about 20s from the second build on, since every build took 20.7s.
- *Seen:* 0.6s into builds 2 to 7, it said 20s, 42s, "at any moment", 13s, 13s and 20s, with no guess or warning. The events have whole seconds, so each task is timed at 0s or 1s. The figures vary, and with no pause they were 18s to 22s.

**3. "starts in" is cut in the middle of its number on an 80-column terminal (minor).** Take the pace ticket's first case, at 80×30: `o1` to `o4` of twenty 40s tasks are done in 80s each, on two workers, and `link` needs all twenty.
- *Right:* `link` "starts in 10m40s". NOTES.md leaves nothing out at that width.
- *Seen:* "starts in 10m4…". In a partial build at 80 columns, or at 76, 68 or 60, 1m20s is "starts in 1m2…". At 40 it's "start…".

### For the owner to decide
I saw each of these, and each could hurt a user. README.md or NOTES.md allows all but the last two.
- **A slow day's long task is thought to be over when it's half done.** At 200%, a `link` that usually takes 30m has run for 30m, and a 1m `test` follows. The screen says "Finishes in 2m00s", where that pace means 32m. The ticket's case 5 asks for this arithmetic.
- **A quick day's screen disagrees with itself.** At 50%, with that `link` just started, `test` "starts in 15m00s" and takes 1m, yet the build "Finishes in 30m59s". This is the open question in NOTES.md.
- **A build with nothing to do wipes out unsaved timings.** After a full build and then a bare `begin` and `end 0`, `s` has nothing to save, though the lines are still in the file.
- **A `done` with no `start` is lost if it's a run's first line and there's no `begin`.** With `b: a`, after `end 0`, `done a` and `start b`, `a` is waiting and "up next".
- **A failure of an unlisted task still gives "Finished",** if there's no `end`. The only sign is "1 event skipped".
- **A build with no `end` is forecast for ever,** still "Finishes in 20m00s" after 25 hours. With no `begin` either, a second build of three 10m tasks in a row is forecast at 10m.
- **A save without the events** left out a run's only timing because a later run was saved first, and said so. With the clock set back, it counted one run twice.
- **A second build.sh in the same folder ends the first one's run.** After `sh build.sh help` during a build, the screen says "Finished", and the task that's running is "not needed".
- **step.sh takes a recipe's redirected output.** `sh step.sh $@ echo hello > $@` leaves the target empty, puts `hello` in the log, and succeeds. README.md doesn't warn of it.

## 2027-01-06, a second review, at 6a59528
I ran the built program in tmux, and demo/build.sh with GNU make, on what the review above left out. Apart from what's below, these went right:
- **The terminal:** Ctrl-Z and `fg`, Ctrl-C, SIGTERM, SIGHUP, SIGQUIT, a terminal that's closed, and 300 keys at once.
- **Output:** scrolling through a line that's taller than the panel, one task's output after another's, and a log that's replaced or removed while it's open.
- **Files:** a history that's empty, has unknown or repeated keys, is the events file, or is in a missing folder. A pipe as the list, and as the events, which is refused.
- **Times:** saving and reading back the years 1 and 9999 and a leap second, and each length from 0s to 9.9s.
- **The pace:** the ticket's cases 2, 3 and 8, and case 6 at 50%, 101% and 400%, by the top of a screen of 40 columns.
- **Size:** 100,000 tasks with ten timings each. Starting, and saving 50,000 more, each took under a second.

### Bugs, worst first
**1. Through the wrapper, a clean rebuild calls tasks "not needed" that it then runs, so the finish is far too soon.** Copy build.sh and step.sh as README.md says, and watch with `-j 1`. The list is `a:`, `b: a`, `c: b`, `test: c`, and the Makefile is:

    test: c
    	sh step.sh $@ sleep 1
    b: a
    c: b
    a b c:
    	sh step.sh $@ sh -c "sleep 5; touch $@"
    clean:
    	rm -f a b c

Run `sh build.sh -s test`, press `s`, and run `sh build.sh -s clean test`.
- *Right:* "Finishes in 16s", with `b` and `c` waiting. SPEC.md says that the finish is never sooner than the longest remaining chain, and README.md that a `begin` names the tasks that the run means to do. With `make clean` as a separate command, it does say 16s.
- *Seen:* the events have `begin test`. It says "Finishes in 6s", with no guess or warning, and the chain is `a → test`. `b` and `c` are "not needed" and count as done until each starts. The build took 16s.

**2. The same happens when the wrapper's dry run fails but the build succeeds,** as with a header that's a by-product of another task. The list is `gen:`, `a: gen`, `b: a`, and the Makefile is:

    b: a
    a: gen gen.h
    a b:
    	sh step.sh $@ sleep 5
    gen:
    	sh step.sh $@ sh -c "sleep 2; touch gen.h"

Run `sh build.sh -s`, press `s`, remove gen.h, and build again. `make -n` stops here with "No rule to make target 'gen.h'".
- *Right:* `a` and `b` are waiting, and a second into the build it "Finishes in 11s", by the same rule. At the least, something says that the dry run failed.
- *Seen:* `begin gen`, and "Finishes in 1s", with `a` and `b` "not needed". Neither the wrapper nor the screen warns. The build took 12s and exited with 0.

**3. A history that goes missing is forgotten, though README.md says that it's kept (minor).** The list is `a:`, `b: a`, each has a history of 30m, and `a` has just started. Remove or rename forecast-history.json while watching, as `git clean -x` would.
- *Right:* still "Finishes in 1h00m", with a warning. README.md says of "events or a history that are missing or can't be read" that "a watcher keeps what it has read". NOTES.md says that if the history can't be read, the screen says so.
- *Seen:* "Finishes in 59s (2 tasks are guesses)", and nothing about the history. A test in src/history_file.tests expects it to be forgotten, so it may be README.md that's wrong.

### For the owner to decide
I saw each of these, and each could hurt a user. README.md or NOTES.md allows all but the last.
- **One saved timing outweighs all that this run has shown.** Only `lint` has a history, of 1s. Fifty of 100 other tasks are done, in 60s each, on two workers. It says "Finishes in 26s (50 tasks are guesses)". With no history at all, it says 26m00s.
- **A recipe with two lines through step.sh is taken for a retry.** With a line of 5s and then a quick one, both as `sh step.sh $@ …`, 0s is saved and the first line's output is lost. The next build "Finishes at any moment". README.md doesn't warn of it.
- **The order of the list changes the finish, and make doesn't go by it.** With `long` (8s) listed before six tasks of 2s, but named last in `all:`, a 14s build on two workers "Finishes in 10s". The `begin` has make's order, and README.md doesn't say that the order matters.
- **A recipe that changes folder loses its task.** `cd sub && sh ../step.sh $@ …` writes to sub/events.log. The task is "up next" while it runs, and ends up "not needed".
- **A shell loop makes a running build "Finished".** `for t in a b; do sh step.sh $$t …; done` gives `begin $t`, so it says that before the first task starts. It does warn that `$t` isn't listed.
- **A line that's cut short swallows the next build's `begin`.** The old run goes on, with its killed task still "running". The only sign is "1 event skipped".
- **A task that hasn't started shows an earlier run's output,** such as an error that has since been fixed. The title says "waiting", but nothing says that the output is old.
