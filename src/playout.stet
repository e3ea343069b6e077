// The remaining work, played out to its end. A forecast has one of these in the usual times, and on
// a slow day another at that pace.
import ./chains { Work, chains_fit, is_feasible, no_chain_is_longer }
import ./plan { Plan, Task }
import ./schedule {
  Schedule, Workers, all_work, fits_the_work, keeps_to_workers, leaves_none_idle, play_out,
}

pub data Playout { work: List<Work>, schedule: Schedule, time_left: Duration }

pub spec fn is_played_out(playout: Playout, tasks: [Task], workers: Int) -> Bool {
  (work, starts, ends) = (playout.work, playout.schedule.starts, playout.schedule.ends)
  fits_the_work(playout.schedule, work)
    // **Never more workers than the build has.**
    and keeps_to_workers(starts, ends, work, workers)
    // **None idle while a task is ready,** and no task starts before it's ready.
    and leaves_none_idle(starts, ends, tasks, work, workers)
    and is_feasible(tasks, work, ends)
    // The finish is when the last task ends.
    and (every end in ends { end <= playout.time_left })
    and (ends.has(playout.time_left) or (tasks.is_empty() and playout.time_left == 0s))
    // That's no later than one worker would take to do it all.
    and playout.time_left.micros() <= all_work(work)
}

pub fn Playout.of(plan: Plan, take work: List<Work>, workers: Workers) -> Playout {
  require work.size == plan.tasks.size

  claim result.work == old work, is_played_out(result, plan.tasks, workers)
  claim no_chain_is_longer(plan.tasks, result.work, result.time_left), result.time_left >= 0s

  schedule = play_out(plan, work, workers)
  time_left = schedule.ends.max() else 0s
  proof chains_fit(plan.tasks, work, schedule.ends, time_left)
  Playout { work, schedule, time_left }
}
