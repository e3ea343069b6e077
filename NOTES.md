# Notes

## Open questions
SPEC.md is a brief, so these are decisions that the owner may want to change.

- **Which chain is "holding it up"?** The longest remaining chain of estimates. When there are too few workers the finish is later than that chain, and the screen says by how much.
- **Does a build go on after a failure?** The forecast assumes so, as with `make -k`. It covers all that can still run, and says that the build has failed.
- **How long will an overdue task take?** Nobody knows, so it's expected to end at any moment, and the finish slips for as long as it runs.
- **What if the build starts a task before its prerequisites are done?** The build is believed. A task that has started waits for nothing, so a chain can begin at it but can't pass through it.

## Rules that always hold
1. The predicted finish is never sooner than the longest remaining chain of estimates.
2. Every task is counted once, as waiting, running, done, failed or blocked.
3. A task with no history is marked as a guess.
4. The highlighted chain is a real chain of prerequisites, and no remaining chain is longer.
5. The forecast never uses more workers than the build has, and never leaves one idle while a task is ready.
6. What I see depends on what the build wrote, and not on when I began to watch or how its writes were split.
7. Saving never damages my history, and saving a run twice counts it once.
