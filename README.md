# Build Finish Forecast

Is there time for lunch? This watches a parallel build from a terminal, predicts its finish from earlier runs, and marks with ◆ the chain of tasks that's holding it up. It only watches, and runs nothing.

     Finishes in 23s, at 12:19:07
     ████████████████████████░░░░░░░░░░░░░░░░░░░░░░░░░░░░░░░░░░░░░░░░░░░░░░░░░░ 11s
     5 waiting  3 running  5 done  0 failed  0 blocked                    3 workers
     ◆ Longest chain 23s: optimizer → link → unit-tests → package
     ──────────────────────────────────────────────────────────────────────────────
       Task                 State ▼ Progress           Time     Estimate   Overrun
       stdlib               running ━━━━━━━━━━━━━━·    7.5s           8s
       parser               running ━━━━━━━━━━━━━══    4.5s           4s     +0.5s
       checker              running ━━━━━━━━━━━━━··    3.5s           4s
     ◆ optimizer            waiting up next                          12s
     ◆ link                 waiting starts in 12s                     2s

## Try it
Build it with `stet build`. Then start a pretend build, and watch it:

    sh demo/build.sh -s -j3 &
    tmp/main demo/tasks.txt demo/events.log -j 3 --logs demo/logs

The first time, every estimate is a guess. Press `s` when it has finished, and run the build again. For a partial build, add a target such as `parser`. To see one that's stopped, run it in another terminal and press Ctrl-C there.

| Key | What it does |
|-|-|
| Up, Down, Page Up, Page Down, Home, End | Select a task, or scroll its output |
| Enter | Open the selected task's output. Esc goes back |
| `o` | Sort by overrun, or by state again |
| `s` | Save this run's timings. Nothing is saved unless you press it |
| `q` | Quit |

## Slow days and quick ones
The forecast follows this run's pace, and says so, as in "Forecast at 200% of the usual times". The pace is the total time of the tasks that are done and timed, as a percentage of their total estimates, leaving out guesses. It's kept between 50% and 400%, and it's 100% unless there are at least three such tasks and their estimates total at least a minute.

On a slow day, each task is expected to take its estimate at that pace, less any time that it has run, and the finish and each "starts in" come from playing that out. On a quick day, the time left and each "starts in" are scaled by the pace, but the finish is never sooner than the longest chain. Where that chain is longer than the scaled time left, the screen says "Pace is 50% of the usual times, but the longest chain sets the finish".

The chain's line, the order of rows, and each row's estimate, overrun and bar stay in the usual times, and a save stores the times that tasks really took.

## Watch your own build
The command is `tmp/main TASKS EVENTS -j WORKERS [--logs DIR] [--history FILE]`.

**TASKS** has a line for each task, with its prerequisites. A name can't have spaces, and a line that begins with `#` is a comment. If the file changes, as when you switch branches, the screen follows it.

    main.o:
    util.o:
    app: main.o util.o

**EVENTS** is a file that the build adds lines to. A time is in Unix seconds or RFC 3339. A task has `start`, and then `done` or `failed`. For one that's already up to date, leave it out of the `begin`, or write `done` with no `start`.

    1799215200 begin main.o app
    1799215200.25 start main.o
    2027-01-06T06:00:09Z failed main.o
    1799215209 end 2

- **`TIME begin [NAME...]`** begins a new run, as emptying the file does. Earlier lines no longer count, so press `s` first if you want their timings. The names are the tasks that the run means to do, and none means all. Any other task says "not needed" and counts as done, unless the build reports it after all. It takes no time, but whatever needs it waits for its prerequisites.
- **`TIME end STATUS`** gives the build's exit status, from 0 to 255. A task that's still running is "cut off", and counts as failed. One that would still be waiting is "not needed" if the status is 0, and otherwise "not run", which counts as blocked. The headline says whether the build finished, failed or was stopped. A later `done` or `failed` still counts, and a later `start` begins a new run of every task.

A task's output is read from `DIR/NAME.log`, where DIR is `logs` by default. demo/step.sh writes both the events and the output for any command. Timings are kept in FILE, which is `forecast-history.json` by default.

### With make
Copy demo/build.sh and demo/step.sh to your Makefile's folder, and run each task through step.sh:

    %.o: %.c
    	sh step.sh $@ $(CC) -c $< -o $@

Then give build.sh the arguments that you'd give make, and watch from that folder:

    sh build.sh -j8 app
    path/to/main tasks.txt events.log -j 8    # in another terminal

It writes `begin` with the names that follow `step.sh` in a dry run (`make -n`), runs the build, and writes `end`, even after Ctrl-C. It exits with make's status. It works in its own folder, so keep both scripts where the recipes run. If your Makefile empties events.log, take that out, since it would wipe out the `begin`.

A dry run can't always tell what will run. So the `begin` has no names if any argument contains `clean`, if the dry run fails, or if a name that it gives has a `$`, as in a shell loop. The wrapper then says why on standard error, and builds.

The same goes for a task that make would run even in a dry run, because its recipe begins with `+`, has `$(MAKE)` or makes an included file. step.sh stops the dry run there, so the task runs just once, after the `begin`. A sub-make that isn't itself a task still gives its tasks' names.

## Limits
- **The forecast is wrong for a build that stops early with no `end`,** because it doesn't write one or is killed before it can, as by `kill -9`. The rest is then forecast until the next run begins.
- **It's also wrong for a build that writes no `begin`.** Every task is expected to run until it's reported. And if the last build wrote no `end` and the events aren't emptied, its tasks still count as done, so the finish is far too soon.
- **When the wrapper's `begin` has no names, the forecast may be too late,** since it includes tasks that are up to date. And the forecast for a target that cleans under another name, as in `sh build.sh wipe test`, is still too soon. Run that target as a command of its own.
- **If a recipe begins with `+`, has `$(MAKE)` or makes an included file, its other commands may still run in the dry run.** If one of them writes the target, as in `$(MAKE) x.o y.o && touch $@`, the real build takes that to be up to date and skips its tasks. So give that command a line of its own, with no `+`.
- **step.sh needs `ps eww` to stop the dry run.** Without that it only fails there, so a `; touch $@` after it still runs. It knows the dry run by an environment variable, so such a recipe mustn't call it through `env -i` or `sudo`.
- **Where `date` has no `%N`, the scripts write whole seconds.** A short task is then timed at 0s or 1s, so the forecast for many of them can be far off. Elsewhere, tasks are timed to the millisecond.
- **A save without the events trusts the build's clock.** If they're missing or can't be read, a timing in the history that started no earlier than yours may be a retry that another copy saved, so yours is left out, and the screen says so. That also leaves it out when a later run was saved first. If the clock went back, a run can still count twice.

## What's proved
These hold for any list of tasks, history, number of workers and reports from the build, with times of up to 36,000 years. They're about the forecast, which is only as good as the timings that it's given.

Reading the files and drawing the screen are only tested. So is working out from the events which lines begin and end a run, which tasks a `begin` left out, which attempts belong to this run, and which of them is a task's latest.

**The finish**

What's left of a task is its estimate less the time that it has run, so nothing is left of an overdue one. A chain is a series of unfinished tasks, each waiting for the one before. It passes through tasks that aren't needed, but not through one that has started or is reported done.
- At any pace, the time left is never less than what's left of any chain.
- The usual time left is when the last task ends, in a schedule where each task takes just what's left of it, and no waiting task starts before its prerequisites end. It's never more than one worker would take to do it all.
- That schedule never uses more workers than the build has, unless the build is already running too many tasks, and then nothing else runs beside them. It never leaves a worker idle while a task is ready. Which ready task goes first is only tested, as is whether a task that takes no time waits for a worker.
- Above 100%, the time left and each task's start come from a second schedule, of which all that holds too. There, what's left of a task is its estimate at the pace, less the time that it has run, and never less than nothing. The time left is never less than what's left of any chain at that pace.
- At 100% and below, the time left is the usual time left, scaled by the pace, or the longest chain if that's longer. So it's from half the usual time left to all of it, and at 100% it's just that. The wait for each task's start is scaled too, but no chain holds it back.
- The longest chain is judged to set the finish exactly when, on a quick day, the time left isn't the scaled one.
- The pace is as described above, to the nearest whole percent, with a half going up.
- The marked chain is a real one, shown without the tasks that aren't needed. Its length is right, and no chain is longer. It goes all the way back to a task that waits for nothing, and it's empty only if nothing is left to run.
- If several chains are longest, it's one whose first task is the most overdue. How other ties go is only tested.

**The tasks**
- Every task is counted once. Until the run ends, it's in the state that the build reported.
- A task that hasn't been reported is not needed if the `begin` left it out. Otherwise it's blocked if it needs a failed or blocked task, even through tasks that aren't needed, and else it's waiting. Which task a blocked one names is only tested.
- Once a run has ended, no task is waiting or running, and no time is left. A running task is cut off, counts as failed and blocks others. One that would be waiting counts as done if the status is 0, and otherwise as blocked.
- A run is judged a success exactly when no listed task's latest report is a failure and, if it has ended, its status is 0 and no task was cut off.
- An estimate is a guess exactly when its task has no saved timing from another run.
- Any other estimate is the median of its task's last five saved timings from other runs. A guess is the median of those estimates, or with none of them the median of the tasks that are done and timed, or else 30 seconds.

**Saving**

These are proved of adding one timing to one task's history. That a save does so for each task that's done and timed, and for no other, is only tested. So are writing the file, telling that the events are gone, and that a whole save keeps the pace.
- The timing takes the place of any other from this run. A new one goes last, and leaves at most ten.
- The task's timings from other runs are kept, or at least the last nine. So the five that make its estimate stay as they were.
- A timing is left out exactly when the events are gone and the history holds what may be a retry: a timing that started no earlier, and isn't an attempt that this copy has read. The task's history then stays as it was.

That every task comes after its prerequisites is checked when the list is loaded.

## What's only tested
- **Reading and following the files.** On drawn builds, with and without `begin` and `end`, and on slow days and quick ones, the whole forecast is compared with a slow, plain one in src/model.tests, from the lines of events to each task's start. On a drawn slow day, the finish has to hold still while the running tasks keep to the pace.
- **That the screen shows the forecast.** On drawn builds, the finish, the pace and what its line says of the finish, the five counts, the chain, and each row's state, estimate, ◆ and guess mark are read back from a wide screen. Screens of 40 columns and up are compared with a wide one, apart from the chain's line and each row's time, overrun and words such as "starts in", which may be cut short or left out. The bars' lengths, the keys, and that the pace leaves the order of rows alone have examples. Drawn output, with each kind of escape sequence, has to leave just its text.
- **That it doesn't matter when you began to watch.** The screen of someone who watched all along is compared with a newcomer's, through split writes, new builds, lists that change or go bad, and saves by other copies. That leaves out events or a history that are missing or can't be read, where a watcher keeps what it has read. The selection and an open output have to keep to their tasks through drawn lists. Other drawn tests change any byte of a file, or remove it straight after a write.
- **That earlier runs make no difference.** The screen and the saved history of a drawn run are compared with and without drawn runs before it, also after the list changes.
- **Writing the history,** with crashes, power cuts, and several copies that save at once while a task is tried again, or that save in any order after some have lost the events.
- **Noticing that the list has changed.** After drawn changes to its file, even ones that keep its size and time, the list has to be what a fresh copy reads, or else be reported. A file that stays the same has to stop being read.
- **Size.** test/run.py runs the built program on a build of 100,000 tasks, and changes its list. It also gives it a slow day of that size, a `begin` of 100,000 names, and a million lines of earlier runs. That those take about a second and don't stay in memory was measured by hand.
- **The wrapper.** test/wrapper.py runs demo/build.sh with a real make, on builds that are partial, fail or are interrupted. On drawn Makefiles, the `begin` has to name just the tasks that run, or else have no names and a reason. The build has to do just the work that make alone would, all of it after the `begin`, and each line's time has to agree with the real clock.
