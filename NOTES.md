# Notes

## Rules that always hold
1. The predicted finish is never sooner than the longest remaining chain of estimates, including chains through tasks that aren't needed, whatever the pace. So a build with workers to spare gets no sooner finish from a quick day. On a slow day, nor is it sooner than any remaining chain at that pace.
2. Every task is counted once, as waiting, running, done, failed or blocked. Once a run has ended, none is waiting or running.
3. A task with no history is marked as a guess.
4. The marked chain is a real chain of prerequisites, less the tasks that aren't needed, and goes back to a task that waits for nothing. No remaining chain is longer, and none as long begins with a more overdue task.
5. The forecast never starts a task unless a worker is free, and never leaves one idle while a task is ready. If the build is already running more tasks than it has workers, they all go on.
6. While my files are readable and valid, what I see doesn't depend on when I began to watch, even if the list has changed, or on how the build's writes were split.
7. Saving never damages my history, and never overwrites a file that isn't one. Saving a run twice counts it once, by each task's latest timing, even with its events gone, unless the build's clock went back.
8. Apart from line numbers, what I see and save of a run is the same whether or not earlier runs are in its file.
9. No pace changes the chain's line, the marked tasks, the order of rows, or a row's estimate, overrun or bar.
10. Saving a run doesn't change its pace.
11. Through the wrapper, no task runs before its `begin`.

## Other rules
### The forecast
- Of two times in the middle, a median is the longer. None of this run's attempts counts in an estimate, even once it's saved and the task has been tried again.
- A guess is the median of the other tasks' estimates. If none has a history, it's the median of the tasks that are done in this run, and before that 30 seconds.
- When there are too few workers the work takes longer than the marked chain, and the screen says by how much, in the usual times.
- A task is overdue by how far it has run past its estimate or guess, or else by zero. Of the chains that tie under rule 4, the marked one is that whose last task is listed first, and then the one that goes back through the prerequisites that are named first.
- Until its `end`, a build is expected to go on after a failure, as with `make -k`. The forecast covers all that can still run, and says that the build has failed.
- A task that's past its estimate, or on a slow day past its estimate at that pace, is expected to end at any moment. So the finish slips for as long as it runs.
- A build that starts a task before its prerequisites are done is believed. A task that has started waits for nothing, so a chain can begin at it but can't pass through it.
- In the order of the list, a prerequisite counts as listed before the first task that needs it.
- Tasks that are expected to end at the same moment end one at a time, in the order of the list, and each one's worker takes a task before the next ends.
- A task that isn't needed takes no time, but whatever needs it waits for its prerequisites, or is blocked by them. It's passed as soon as they end, before any worker takes a task. In a tie between chains, they count as named in its place.

### The pace
- It's rounded to the nearest whole percent, with a half going up.
- What's left of a running task is its estimate less the time that it has run. A slow day scales the estimate first, and a quick day scales what's left.
- The pace has a line of its own, below the headline's bar, which wraps. It names the longest chain only if that's strictly longer than the scaled time left, before either is rounded for the screen.
- On a slow day, tasks may be expected to start in another order than usual, and the waiting rows keep the usual order, so their "starts in" needn't rise down the list.

### The list of tasks
- It's refused at the start if it's empty, or has a cycle, a task that's listed twice or a prerequisite that isn't listed.
- A changed file counts as it stands, even if it's half written. A list that comes from a pipe is read just once.
- A changed list isn't a new build. Every line of this run's events counts against it, on the screen and in a save, even one that was skipped before or whose file has gone. So this run's lines are held in memory, and those of earlier runs aren't.
- If it goes missing, can't be read or would be refused, the screen says why until it's good again, and follows the build by the last good list. A reason of over 240 bytes, such as a long cycle, is cut short.
- A file that can't be loaded, or the lack of a terminal, exits with 1, and a wrong option with 2.

### Events
- A line counts once its line break is written. Blank lines and comments are ignored. Any other line that can't be used, such as one about an unlisted task, is skipped, and the screen counts it.
- A line that isn't UTF-8 is skipped, even if it's a comment. The exception is a `begin`, in whose names such bytes are read as `�`.
- A task's latest line decides its state, so until the run's `end`, a `start` after a finish is a retry, which is timed afresh. A repeated finish changes nothing.
- Tasks are timed to the millisecond. A finish has no timing if its start is missing or later than it. A task whose start is in the future has used none of its estimate.
- After an `end`, a `done` or `failed` still counts, a second `end` changes nothing, and a `start` begins a new run of every task.
- Without an `end`, once nothing is waiting or running, the run is shown as over at its latest event, which may be its `begin`.
- A run has started once it has a `begin`. One that names only unlisted tasks needs none of the listed ones. The screen gives the first unlisted name, cut short at 240 bytes.
- A line with a bad time or the wrong number of words never begins or ends a run. A status is digits alone, and a second `end` with a bad one is skipped like any other.
- A finish belongs to the run that its line is in, so a task that outlives its build into the next run is done or failed there, with no timing.
- A file is read 8 MB at a time, so an earlier run can show for a moment on the way to the last. A save reads to the end first.
- If the file is missing or can't be read, the screen says so, keeps what it has and tries again. A file that's removed or moved is first read to its end, so it's held open between reads.
- A file that's rewritten begins a new run, like one that's emptied. That's noticed at once, except in a file of over 8 MB whose last 4 KB are as they were, where it can take half a second for each 8 MB. The same goes for a task's output.

### The screen
- A run that's over has failed if a listed task's latest report is a failure. Otherwise it was stopped if its status isn't 0 or a task was cut off.
- A wait is shown rounded up. Times of day are local.
- Warnings are in this order: the events, the list, the history, unlisted names and skipped lines.
- By state, the order is running, failed, waiting, blocked and done, with tasks that aren't needed last. Running and waiting tasks have the first to start on top. Those that are done have the last to end on top, and untimed ones below. By overrun, it's time spent less estimate, the largest first, with untimed tasks last.
- "not needed", "cut off" and "not run" stand in place of the state, in its color, in a row and above a task's output. A stopped build is red, like a failed one.
- A task that would be waiting is blocked if it needs one that has failed, was cut off or is blocked. Its row names the first of those, looking through those that aren't needed, and never one that says "not run". A task that needs only tasks that weren't run says "not run" too.
- Below 76 columns the list leaves out Time, and below 68 Overrun, or below 52 if it's sorted by that. The headline, the counts and warnings wrap, but the chain's line and words such as "starts in" may be cut short. Below 40 columns there's little or no room for names.
- The selection goes with its task as rows move. It stays in its row if that's the top one, or when its task changes state. If a shorter list doesn't have that row, it goes to the last.
- When the list changes, the selection and an open output keep to their tasks by name. If either's task is dropped, the top row is selected, and a dropped task's output closes.
- Output is shown as plain text, without colors or other escape sequences, and a carriage return replaces its line. Other control characters, such as a backspace, are shown as `?`.
- An open output is held whole in memory, which takes about 580 MB for a file of 500 MB.
- Slashes in a task's name lead to subfolders of the logs, apart from leading ones, which are dropped. A name can't lead out of that folder, so one with a `..` among its parts has no output.

### Saving
- Only tasks that are done and timed are saved, and a build needn't have finished. The last ten timings of each task are kept, even for tasks that are no longer listed.
- A save waits up to two seconds for another copy's. It then adds what the list and the events say at that moment to what the file holds, so a build that has begun meanwhile is the one that's saved.
- While the events are missing or can't be read, a save leaves a task's history alone if it holds a timing that started no earlier than the one being saved, and isn't an attempt that this copy has read. That may be a retry that another copy saved, though it could be from a later run. The other tasks are saved, and the message says how many were left out. A timing that's already in the history doesn't count as left out.
- The history is read again whenever its file changes, as when another copy saves. If it can't be read then, the screen says so, keeps what it has and tries again. One that isn't a history is tried again when it next changes.
- A failed save is shown until the next try.

### The demo's wrapper
- It runs make in its own folder, wherever it's called from.
- If its dry run lists no tasks, its `begin` has no names, so every task is waiting until the `end` that soon follows. It says nothing of that.
- It gives one reason for a `begin` with no names, even if several hold. With `clean` in an argument, there's no dry run at all.
- A dry run that reaches a task is stopped by SIGTERM, so make ends its other recipes too, and removes the targets that they had begun to write. The task then runs just once, in the real build. A sub-make that isn't itself a task still gives its tasks' names.
- Stopping the dry run takes `ps eww`. Without that, step.sh only fails there, so a `; touch $@` after it still runs. It knows the dry run by an environment variable, so such a recipe mustn't call it through `env -i` or `sudo`.
- A hangup or SIGTERM is treated like Ctrl-C. If a signal reaches only the wrapper, it still waits for make. If it's interrupted in the dry run, it writes nothing.
