// The remaining work, played out again with the longer times of a slow day.
import ./chains { Work, chains_fit, no_chain_is_longer }
import ./plan { Task }
import ./playout { Playout, is_played_out }

// Whether the same tasks remain, in the same states, and no less is left of any.
pub spec fn is_slowed(work: [Work], usual: [Work]) -> Bool {
  work.size == usual.size and every id, task in work {
    task.state == usual[id].state
      and task.is_relay == usual[id].is_relay
      and task.left >= usual[id].left
  }
}

// A schedule that has time for the slower work has time for the usual work.
pub proof fn usual_chains_fit(day: Playout, tasks: [Task], usual: [Work], workers: Int) {
  require is_played_out(day, tasks, workers), is_slowed(day.work, usual), day.time_left >= 0s

  claim no_chain_is_longer(tasks, usual, day.time_left)

  chains_fit(tasks, usual, day.schedule.ends, day.time_left)
}
