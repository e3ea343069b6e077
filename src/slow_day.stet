// What's left of each task on a slow day, when it takes its estimate at this run's pace.
import ./chains { Work, chains_fit, no_chain_is_longer }
import ./estimates { Estimate }
import ./journal { Journal, Report }
import ./pace { Pace, at_pace, scaled }
import ./plan { Task }
import ./playout { Playout, is_played_out }
import ./states { State }
import ./usual_work { is_as_reported, is_right_work, time_run, work_left }

// In microseconds, what's left of a task that takes its estimate at this pace.
spec fn left_at_pace(
  state: State,
  estimate: Estimate,
  report: Report,
  pace: Int,
  now: Moment,
) -> Int {
  if state is not :waiting | :running { return 0 }
  max(scaled(estimate.time, pace) - time_run(state, report, now).micros(), 0)
}

// Whether the same tasks remain, in the same states, and no less is left of any.
spec fn is_slowed(work: [Work], usual: [Work]) -> Bool {
  work.size == usual.size and every id, task in work {
    task.state == usual[id].state
      and task.is_relay == usual[id].is_relay
      and task.left >= usual[id].left
  }
}

pub spec fn is_slow_work(
  work: [Work],
  usual: [Work],
  estimates: [Estimate],
  reports: [Report],
  pace: Int,
  now: Moment,
) -> Bool {
  is_slowed(work, usual)
    and work.size == estimates.size == reports.size
    and every id, task in work {
      task.left.micros() == left_at_pace(task.state, estimates[id], reports[id], pace, now)
    }
}

pub fn slow_work_of(
  usual: [Work],
  estimates: [Estimate],
  journal: Journal,
  pace: Pace,
  now: Moment,
) -> List<Work> {
  proved require estimates.size == usual.size, journal.reports.size == usual.size, pace >= 100
  proved require every id, task in usual {
    is_as_reported(task.state, journal.reports[id], journal)
      and is_right_work(task, estimates[id], journal.reports[id], now)
  }

  claim is_slow_work(result, usual, estimates, journal.reports, pace, now)

  List.filled_by(usual.size, id => {
    if usual[id].is_relay { return usual[id] }
    work_left(
      usual[id].state,
      at_pace(estimates[id].time, pace),
      journal.time_spent(id, now) else 0s,
    )
  })
}

// A schedule that has time for the slower work has time for the usual work.
pub proof fn usual_chains_fit(day: Playout, tasks: [Task], usual: [Work], workers: Int) {
  require is_played_out(day, tasks, workers), is_slowed(day.work, usual), day.time_left >= 0s

  claim no_chain_is_longer(tasks, usual, day.time_left)

  chains_fit(tasks, usual, day.schedule.ends, day.time_left)
}
