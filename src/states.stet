// The state of each task, and how many tasks are in each state.
import ./journal { Journal, Report }
import ./plan { Plan }

pub type State = waiting | running | done | failed | blocked

// Whether a task in this state is expected to take any more time.
pub fn State.is_remaining(self) -> Bool { self is :waiting | :running }

// What a task's row says, and the state that it's counted in.
pub table Standing | label: Str   | state: State {
  waiting          | "waiting"    | :waiting
  running          | "running"    | :running
  done             | "done"       | :done
  not_needed       | "not needed" | :done
  failed           | "failed"     | :failed
  cut_off          | "cut off"    | :failed
  blocked          | "blocked"    | :blocked
  not_run          | "not run"    | :blocked
}

// Whether such a task keeps those that need it from starting. One that wasn't run would still be
// waiting but for the end, so it doesn't.
pub fn Standing.is_dead_end(self) -> Bool { self is :failed | :cut_off | :blocked }

pub spec fn is_right_standing(
  standings: [Standing],
  journal: Journal,
  id: Size,
  needs: [Size],
) -> Bool {
  require id < standings.size, id < journal.reports.size

  (report, status) = (journal.reports[id], journal.end?.status)
  needs_a_failure = any need in needs {
    need < standings.size and standings[need] is :failed | :cut_off | :blocked
  }

  would_wait = report is :unreported and not needs_a_failure
  match standings[id] {
    :waiting => would_wait and status is none
    :not_needed => would_wait and status is some(0)
    :not_run => would_wait and status is some(1..=255)
    :blocked => report is :unreported and needs_a_failure
    :running => report is :running(_) and status is none
    :cut_off => report is :running(_) and status is not none
    :done => report is :done(_)
    :failed => report is :failed(_)
  }
}

pub fn standings_of(plan: Plan, journal: Journal) -> List<Standing> {
  require journal.reports.size == plan.tasks.size

  claim result.size == plan.tasks.size
  claim every id, task in plan.tasks { is_right_standing(result, journal, id, task.needs) }

  var standings = List<Standing>()
  for id, task in plan.tasks {
    is_blocked = task.needs.any(need => standings[need].is_dead_end())
    standings.push(standing_of(journal.reports[id], is_blocked, journal.end?.status))
  }

  standings
}

// `status` is none until the run ends.
table standing_of(report: Report, is_blocked: Bool, status: u8?) -> Standing {
  :done(_)    | _     | _       => :done
  :failed(_)  | _     | _       => :failed
  :running(_) | _     | none    => :running
  :running(_) | _     | some(_) => :cut_off
  :unreported | true  | _       => :blocked
  :unreported | false | none    => :waiting
  :unreported | false | some(0) => :not_needed
  :unreported | false | some(_) => :not_run
}

pub data Counts { waiting: Size, running: Size, done: Size, failed: Size, blocked: Size }

pub fn Counts.of(states: [State]) -> Counts {
  claim every state: State { result.get(state) == states.count_of(state) }

  // **Counted once.** No task is left out, and none is counted twice.
  claim result.waiting + result.running + result.done + result.failed + result.blocked
    == states.size

  var counts = Counts { waiting: 0, running: 0, done: 0, failed: 0, blocked: 0 }
  for state in states {
    match state {
      :waiting => counts.waiting += 1
      :running => counts.running += 1
      :done => counts.done += 1
      :failed => counts.failed += 1
      :blocked => counts.blocked += 1
    }
  }

  counts
}

pub fn Counts.get(self, state: State) -> Size {
  match state {
    :waiting => @waiting
    :running => @running
    :done => @done
    :failed => @failed
    :blocked => @blocked
  }
}
