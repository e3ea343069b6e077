# Build Finish Forecast

Is there time for lunch? This program watches a parallel build from a terminal, and predicts when it will finish from how long its tasks took before. It marks with ◆ the chain of tasks that's holding the build up. It only watches, and runs nothing itself.

```text
 Finishes in 23s, at 12:19:07
 ████████████████████████░░░░░░░░░░░░░░░░░░░░░░░░░░░░░░░░░░░░░░░░░░░░░░░░░░ 11s
 5 waiting  3 running  5 done  0 failed  0 blocked                    3 workers
 ◆ Longest chain 23s: optimizer → link → unit-tests → package
 ──────────────────────────────────────────────────────────────────────────────
   Task                 State ▼ Progress           Time     Estimate   Overrun
   stdlib               running ━━━━━━━━━━━━━━·    7.5s           8s
   parser               running ━━━━━━━━━━━━━══    4.5s           4s     +0.5s
   checker              running ━━━━━━━━━━━━━··    3.5s           4s
 ◆ optimizer            waiting up next                          12s
 ◆ link                 waiting starts in 12s                     2s
```

## Try it
You need Stet and make. From this folder, these commands build the program, start a pretend build of about half a minute, and watch it:

```sh
stet build
sh demo/build.sh -s -j3 &
tmp/main demo/tasks.txt demo/events.log -j 3 --logs demo/logs
```

The first time, no task has a history, so every estimate is marked as a guess. When the build has finished, press `s` to save its timings and `q` to quit. Then run the last two commands again, and the forecast will go by those timings.

| Key | What it does |
|-|-|
| Up, Down, Page Up, Page Down, Home, End | Select a task, or scroll its output. |
| Enter | Open the selected task's output. Esc goes back. |
| `o` | Sort by how far each task has overrun its estimate, or by state again. |
| `s` | Save this run's timings. Nothing is saved unless you press it before the next run begins. |
| `q` | Quit. |

## Watch your own build
The program reads a list of your tasks, and follows a file to which your build adds a line whenever a task starts or finishes. With make, two small scripts write that file for you. For another build tool, see [The files](#the-files).

**1. Copy demo/build.sh and demo/step.sh to your Makefile's folder.**

**2. Run each task's command through step.sh,** with the task's name first. It reports the task in events.log, and keeps its output in the folder logs.

```make
app: main.o util.o
	sh step.sh $@ $(CC) $^ -o $@

%.o: %.c
	sh step.sh $@ $(CC) -c $< -o $@
```

**3. Check your recipes before the first build.** The first two of these can spoil the build itself.
- **Don't write the target on the same line as `$(MAKE)`.** build.sh begins with a dry run, and make runs such a line even then. So with `$(MAKE) x.o y.o && touch $@`, the build succeeds without making either x.o or y.o. The same can happen to a line that begins with `+` or makes an included file. Give the `touch` a line of its own, with no `+`.
- **Don't redirect the output of step.sh.** It takes the command's output for the log, so `sh step.sh $@ generate > $@` leaves the target empty. Write `sh step.sh $@ sh -c 'generate > $@'` instead.
- **Use step.sh just once for each task.** A second line through it counts as a retry, so only that line's time and output are kept. Join the commands with `sh -c`.
- **Don't change folder before step.sh.** With `cd sub && sh ../step.sh …`, the task's events go to sub/events.log, where the screen doesn't see them. Put the `cd` inside `sh -c` too.
- **Don't empty events.log in your Makefile.** That would wipe out the line that begins the run.

**4. List the tasks in tasks.txt,** each with its prerequisites.

```text
main.o:
util.o:
app: main.o util.o
```

The order matters. When several tasks are ready, the one that's listed first is expected to start first, whatever order make really takes. So list them in the order in which make runs them.

**5. Build with build.sh in place of make.** It takes the same arguments, and exits with make's status.

```sh
sh build.sh -j8 app
```

Run only one build.sh at a time in a folder. A second one, even `sh build.sh help`, ends the first one's run on the screen.

**6. Watch from another terminal in that folder,** with the same number of workers. Use a copy of the tmp/main that you built, which is called `forecast` here.

```sh
./forecast tasks.txt events.log -j 8
```

## The files
The whole command is `forecast TASKS EVENTS -j WORKERS [--logs DIR] [--history FILE]`.

**TASKS** is the list of tasks, as in step 4. A name can't have spaces, and a line that begins with `#` is a comment. If the file changes, as when you switch branches, the screen follows it.

**EVENTS** is the file that the build adds lines to. Each begins with a time, in Unix seconds or RFC 3339.

```text
1799215200 begin main.o app
1799215200.25 start main.o
2027-01-06T06:00:09Z failed main.o
1799215209 end 2
```

- **`start`, `done` and `failed`** report on one task. A task that's already up to date may have a `done` with no `start`. step.sh writes these lines for any command, with or without make.
- **`begin`** starts a new run, as emptying the file does. It names the tasks that the run means to do, and with no names it means all of them. Any other task is "not needed" and counts as done, unless the build reports it after all. build.sh takes the names from its dry run, `make -n`.
- **`end`** gives the build's exit status, from 0 to 255. A task that's still running is then "cut off", and counts as failed. One that's still waiting is "not needed" if the status is 0, and otherwise it's "not run" and counts as blocked. build.sh writes this line even after Ctrl-C.

**DIR** holds each task's output, in NAME.log. It's `logs` by default.

**FILE** is the history, where timings are saved. It's `forecast-history.json` by default. A history that's missing counts as empty, even if it's removed while you watch, so every estimate then becomes a guess.

## Slow days and quick ones
The forecast follows this run's pace, and says so, as in "Forecast at 200% of the usual times". The pace is the total time of the tasks that are done and timed, as a percentage of their total estimates, leaving out guesses. It's kept between 50% and 400%. It's 100%, which changes nothing, unless there are at least three such tasks and their estimates total at least a minute.

On a slow day, each task is expected to take its estimate at that pace. On a quick day, the time left and each "starts in" are scaled by the pace, but the finish is never sooner than the longest chain. The screen says so when that chain sets the finish.

The pace changes only the finish and each "starts in". The chain and the estimates stay in the usual times, and a save stores the times that tasks really took.

## When the forecast can be wrong
- **The build stops without an `end`,** as after `kill -9`. The rest of it is then forecast until the next run begins.
- **The build writes no `begin`.** Every task is then expected to run. If the last build also wrote no `end` and the file wasn't emptied, its tasks still count as done, so the finish is far too soon.
- **The dry run can't tell what will run.** That's so if an argument contains `clean`, if the dry run fails, if a name in it has a `$` as in a shell loop, or if make would really run a task in the dry run. build.sh then says why, and writes a `begin` with no names. The finish may be too late, since it includes tasks that are up to date.
- **A target cleans under another name,** as in `sh build.sh wipe test`. The finish is then too soon, so run that target as a command of its own.
- **Your `date` has no `%N`.** The scripts then write whole seconds, so the forecast for many short tasks can be far off.

## What's proved
`stet prove` proves these rules for any tasks, history, number of workers and reports from the build, with times of up to 36,000 years. They're about how the forecast is worked out, so it's still only as good as its timings. A chain is a series of unfinished tasks, each waiting for the one before, and its length is what's left of their estimates.

- **The finish is never sooner than the longest chain.** On a slow day, it's never sooner than any chain at that pace either.
- **Every task is counted once,** as waiting, running, done, failed or blocked. Once a run has its `end`, no task is waiting or running, and no time is left.
- **An estimate is a guess exactly when its task has no timing from another run.** Any other estimate is the median of the task's last five such timings.
- **The marked chain is a real one, and no chain is longer.** If several tie, it's one that begins with the most overdue task.
- **The finish comes from a schedule that the workers could keep.** No waiting task starts before its prerequisites end, or takes a worker that isn't free, and no worker is idle while a task is ready.
- **The finish follows the pace.** The pace is the percentage that's described above. A slow day's schedule has each estimate at that pace, and a quick day's time left is the usual one scaled, unless the longest chain is longer.
- **A run is judged a success exactly when nothing went wrong.** That means that no listed task's latest report is a failure, none was cut off, and any exit status is 0.
- **A task's saved timing takes the place of any other from the same run.** Its last nine timings from other runs are kept.

That every task comes after its prerequisites is checked each time that the list is loaded.

## What's only tested
`stet test --scripts` runs the tests. Many of them try randomly drawn builds as well as examples.

- **Reading the files is only tested.** That includes which lines begin and end a run, which timings are this run's, and noticing that a file has changed. The whole forecast is compared with a slow, plain one in src/model.tests.
- **The schedule's choices are only tested.** Those are which ready task goes first, whether one that takes no time waits for a worker, and how other ties between chains go.
- **The screen and the keys are only tested.** The tests in src/view_tests read the screen back and compare it with the forecast. They also check that it doesn't matter when you began to watch, or which earlier runs are in the file.
- **Saving a whole run is only tested.** That includes which tasks are saved, crashes and power cuts, and several copies of the program that save at once.
- **The two scripts are only tested,** with a real make, in test/wrapper.py and test/wrapper_drawn.py. On drawn Makefiles, a build has to do just the work that make alone would.
- **Large builds are only tested.** test/run.py runs the built program on 100,000 tasks, and on a million lines of events.

NOTES.md has the rules that must always hold, and the finer points.
