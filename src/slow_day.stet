// The remaining work, played out again with the longer times of a slow day.
import ./chains { Work, chains_fit, is_feasible, no_chain_is_longer, remains }
import ./plan { Plan, Task }
import ./schedule {
  Schedule, Workers, all_work, fits_the_work, keeps_to_workers, leaves_none_idle, play_out,
}

pub data SlowDay { work: List<Work>, schedule: Schedule, time_left: Duration }

// Whether the same tasks remain, in the same states, and no less is left of any.
pub spec fn is_slowed(work: [Work], usual: [Work]) -> Bool {
  work.size == usual.size and every id, task in work {
    task.state == usual[id].state
      and task.is_relay == usual[id].is_relay
      and task.left >= usual[id].left
  }
}

// Whether the schedule keeps all the rules that the usual one does, and ends with the time left.
pub spec fn is_played_out(day: SlowDay, tasks: [Task], workers: Int) -> Bool {
  fits_the_work(day.schedule, day.work)
    and keeps_to_workers(day.schedule.starts, day.schedule.ends, day.work, workers)
    and leaves_none_idle(day.schedule.starts, day.schedule.ends, tasks, day.work, workers)
    and is_feasible(tasks, day.work, day.schedule.ends)
    and (every end in day.schedule.ends { end <= day.time_left })
    and (day.schedule.ends.has(day.time_left) or (tasks.is_empty() and day.time_left == 0s))
    and day.time_left.micros() <= all_work(day.work)
}

pub fn SlowDay.of(plan: Plan, take work: List<Work>, workers: Workers) -> SlowDay {
  require work.size == plan.tasks.size

  claim result.work == old work, is_played_out(result, plan.tasks, workers)
  claim no_chain_is_longer(plan.tasks, result.work, result.time_left), result.time_left >= 0s

  schedule = play_out(plan, work, workers)
  time_left = schedule.ends.max() else 0s
  proof chains_fit(plan.tasks, work, schedule.ends, time_left)
  SlowDay { work, schedule, time_left }
}

// A schedule that has time for the slower work has time for the usual work.
pub proof fn usual_chains_fit(day: SlowDay, tasks: [Task], usual: [Work], workers: Int) {
  require is_played_out(day, tasks, workers), is_slowed(day.work, usual), day.time_left >= 0s

  claim no_chain_is_longer(tasks, usual, day.time_left)

  chains_fit(tasks, usual, day.schedule.ends, day.time_left)
}
