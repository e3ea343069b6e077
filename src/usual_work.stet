// What's left of each task, in the usual times.
import ./chains { Work, remains }
import ./estimates { Estimate }
import ./journal { Journal, Report }
import ./plan { Plan, Task }
import ./states { Standing, State }

pub spec fn time_run(state: State, report: Report, now: Moment) -> Duration {
  if state is :running and report is :running(start) and start < now { now - start } else { 0s }
}

// What's left of a task is its estimate, less the time for which it has been running. Any time
// beyond that is overdue.
pub spec fn is_right_work(work: Work, estimate: Estimate, report: Report, now: Moment) -> Bool {
  spent = time_run(work.state, report, now)
  work.overdue == max(spent - estimate.time, 0s)
    and work.left
      == if work.state is :waiting | :running { max(estimate.time - spent, 0s) } else { 0s }
}

// A task that isn't needed passes on its prerequisites, so that chains go through it.
spec fn passes_on(task: Task, standing: Standing, work: [Work]) -> Bool {
  standing is :not_needed and any need in task.needs { remains(work, need) }
}

pub spec fn is_usual_work(
  work: [Work],
  tasks: [Task],
  standings: [Standing],
  estimates: [Estimate],
  reports: [Report],
  now: Moment,
) -> Bool {
  work.size == tasks.size == standings.size == estimates.size == reports.size
    and every id, task in tasks {
      work[id].state == standings[id].state
        and is_right_work(work[id], estimates[id], reports[id], now)
        and work[id].is_relay == passes_on(task, standings[id], work)
    }
}

// Whether a task that's waiting or running has been reported so, in a run that hasn't ended.
pub spec fn is_as_reported(state: State, report: Report, journal: Journal) -> Bool {
  (if state is :waiting { report is :unreported and journal.end is none })
    and if state is :running { report is :running(_) and journal.end is none }
}

pub fn usual_work_of(
  plan: Plan,
  journal: Journal,
  standings: [Standing],
  estimates: [Estimate],
  now: Moment,
) -> List<Work> {
  proved require standings.size == plan.tasks.size, estimates.size == plan.tasks.size
  proved require journal.reports.size == plan.tasks.size
  proved require every id, standing in standings {
    is_as_reported(standing.state, journal.reports[id], journal)
  }

  claim is_usual_work(result, plan.tasks, standings, estimates, journal.reports, now)

  var work = List<Work>()
  for id, task in plan.tasks {
    invariant work.size == id
    invariant every done in 0..id {
      work[done].state == standings[done].state
        and is_right_work(work[done], estimates[done], journal.reports[done], now)
        and work[done].is_relay == passes_on(plan.tasks[done], standings[done], work)
    }

    if standings[id] is :not_needed and task.needs.any(need => work[need].is_pending()) {
      work.push(Work { state: :done, left: 0s, is_relay: true })
    } else {
      work.push(
        work_left(standings[id].state, estimates[id].time, journal.time_spent(id, now) else 0s)
      )
    }
  }

  work
}

// A task that's overdue is expected to end at any moment.
pub fn work_left(state: State, expected: Duration, spent: Duration) -> Work {
  if not state.is_remaining() { return Work { state, left: 0s } }
  Work { state, left: max(expected - spent, 0s), overdue: max(spent - expected, 0s) }
}
