# Notes

## Open questions
There are none.

## Rules that always hold
1. The predicted finish is never sooner than the longest remaining chain of estimates.
2. Every task is counted once, as waiting, running, done, failed or blocked.
3. A task with no history is marked as a guess.
4. The highlighted chain is a real chain of prerequisites, no remaining chain is longer, and none as long begins with a more overdue task.
5. The forecast never uses more workers than the build has, and never leaves one idle while a task is ready.
6. While my files are readable and valid, what I see doesn't depend on when I began to watch, even if the list has changed, or on how the build's writes were split.
7. Saving never damages my history, and saving a run twice counts it once, even with its events gone, unless the build's clock went back.

## Other rules
### Estimates
- An estimate is the median of a task's last five saved timings, or the longer of two in the middle. This run's own timings don't count, even once they're saved, and even if the task has been tried again since.
- A guess is the median of the other tasks' estimates. If none has a history, it's the median of the tasks that are done in this run, and before that 30 seconds.
- The chain that's holding the build up is the longest remaining chain of estimates. When there are too few workers the finish is later than that chain, and the screen says by how much.
- Of several longest chains, the marked one is that whose first task is running furthest past its estimate or guess, which is zero if it isn't overdue. If they still tie, it's the one whose last task is listed first, and then the one that goes back through the prerequisites that are named first.
- A build is expected to go on after a failure, as with `make -k`. The forecast covers all that can still run, and says that the build has failed.
- An overdue task is expected to end at any moment, so the finish slips for as long as it runs.
- A build that starts a task before its prerequisites are done is believed. A task that has started waits for nothing, so a chain can begin at it but can't pass through it.
- A free worker is expected to take the ready task that's listed first, where a prerequisite counts as listed before the first task that needs it.
- Tasks that are expected to end at the same moment end one at a time, in the order of the list, and each one's worker takes a task before the next ends.
- If more tasks are running than there are workers, they all go on, and nothing is expected to start until a worker is free.
- A wait is shown rounded up. Times of day are local.

### The list of tasks
- It's refused at the start if it's empty, or has a cycle, a task that's listed twice or a prerequisite that isn't listed.
- It's read again whenever its file changes, and counts as it stands, even if it's half written. A list that comes from a pipe is read just once.
- A changed list isn't a new build. Every line of this build's events counts against it, on the screen and in a save, even one that was skipped before or whose file has gone. So the events are held whole in memory.
- If it goes missing, can't be read or would be refused, the screen says why until it's good again, and follows the build by the last good list. A reason of over 240 bytes, such as a long cycle, is cut short.
- A file that can't be loaded, or the lack of a terminal, exits with 1, and a wrong option with 2.

### Events
- A line counts once its line break is written. Blank lines and comments are ignored. Any other line that can't be used is skipped, and the screen counts it.
- A task's latest line decides its state, so a `start` after a finish is a retry, which is timed afresh. A repeated finish changes nothing.
- A finish has no timing if its start is missing or later than it. A task whose start is in the future has used none of its estimate.
- A task that's never reported stays waiting, and one whose build was killed stays running.
- If the file is missing or can't be read, the screen says so, keeps what it has and tries again. A file that's removed or moved is first read to its end, so it's held open between reads.
- A build has to empty the file. Otherwise its lines are taken for retries in the build before it.
- If the file is emptied or rewritten, that's a new build, and timings that weren't saved are gone. That's noticed at once, except in a file of over 8 MB whose last 4 KB are as they were, where it can take half a second for each 8 MB. The same goes for a task's output.

### The screen
- By state, the order is running, failed, waiting, blocked and done. By overrun, it's time spent less estimate, the largest first, with untimed tasks last.
- Below 76 columns the list leaves out Time, and below 68 Overrun, or below 52 if it's sorted by that. The headline, the counts and warnings wrap. Below 40 columns there's little or no room for names.
- The selection goes with its task as rows move. It stays in its row if that's the top one, or when its task changes state. If a shorter list doesn't have that row, it goes to the last.
- When the list changes, the selection and an open output keep to their tasks by name. If either's task is dropped, the top row is selected, and a dropped task's output closes.
- Output is shown as plain text, without colors or other escape sequences, and a carriage return replaces its line. Other control characters, such as a backspace, are shown as `?`.
- An open output is held whole in memory, which takes about 580 MB for a file of 500 MB.
- Slashes in a task's name lead to subfolders of the logs, apart from leading ones, which are dropped. A name can't lead out of that folder, so one with a `..` among its parts has no output.

### Saving
- Only tasks that are done and timed are saved, and a build needn't have finished. The last ten timings of each task are kept, even for tasks that are no longer listed.
- If a task is done again after a save, the next save puts its new timing in place of this run's earlier one.
- A save waits up to two seconds for another copy's. It then adds what the list and the events say at that moment to what the file holds, so a build that has begun meanwhile is the one that's saved.
- While the events are missing or can't be read, a save leaves a task's history alone if it holds a timing that started no earlier than the one being saved, and isn't an attempt that this copy has read. The other tasks are saved, and the message says how many were left out. A timing that's already in the history doesn't count as left out.
- A file that isn't a history is never overwritten.
- The history is read again whenever its file changes, as when another copy saves. If it can't be read then, the screen says so, keeps what it has and tries again. One that isn't a history is tried again when it next changes.
- A failed save is shown until the next try.
