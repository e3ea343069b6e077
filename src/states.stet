// The state of each task, and how many tasks are in each state.
import ./journal { Journal, Report }
import ./plan { Plan, Task, TaskId }

pub type State = waiting | running | done | failed | blocked

// Whether a task in this state is expected to take any more time.
pub fn State.is_remaining(self) -> Bool { self is :waiting | :running }

// What a task's row says, and the state that it's counted in.
pub table Standing | label: Str   | state: State {
  waiting          | "waiting"    | :waiting
  running          | "running"    | :running
  done             | "done"       | :done
  not_needed       | "not needed" | :done
  failed           | "failed"     | :failed
  cut_off          | "cut off"    | :failed
  blocked          | "blocked"    | :blocked
  not_run          | "not run"    | :blocked
}

// The forecast's claims go by that table, so this says what each count is made of.
claim every standing: Standing {
  match standing.state {
    :waiting => standing is :waiting
    :running => standing is :running
    :done => standing is :done | :not_needed
    :failed => standing is :failed | :cut_off
    :blocked => standing is :blocked | :not_run
  }
}

// Whether such a task keeps those that need it from starting. One that wasn't run would still be
// waiting but for the end, so it doesn't.
fn Standing.is_dead_end(self) -> Bool { self is :failed | :cut_off | :blocked }

// Whether a task needs one that failed or is blocked, directly or through tasks that aren't needed.
// `blockers` has the answers for its prerequisites.
spec fn needs_a_failure(needs: [TaskId], standings: [Standing], blockers: [TaskId?]) -> Bool {
  any need in needs {
    standings.get(need) is some(:failed | :cut_off | :blocked)
      or (standings.get(need) is some(:not_needed) and blockers.get(need) is some(some(_)))
  }
}

spec fn is_right_standing(
  standing: Standing,
  journal: Journal,
  id: Size,
  is_blocked: Bool,
) -> Bool {
  require id < journal.reports.size

  (report, status) = (journal.reports[id], journal.end?.status)
  is_due = report is :unreported and journal.is_needed(id)
  would_wait = is_due and not is_blocked
  match standing {
    :waiting => would_wait and status is none
    :not_needed => (report is :unreported and not is_due) or (would_wait and status is some(0))
    :not_run => would_wait and status is some(1..=255)
    :blocked => is_due and is_blocked
    :running => report is :running(_) and status is none
    :cut_off => report is :running(_) and status is not none
    :done => report is :done(_)
    :failed => report is :failed(_)
  }
}

pub spec fn are_right_standings(
  standings: [Standing],
  blockers: [TaskId?],
  tasks: [Task],
  journal: Journal,
) -> Bool {
  standings.size == tasks.size
    and blockers.size == tasks.size
    and journal.reports.size >= tasks.size
    and every id, task in tasks {
      is_blocked = blockers[id] is not none
      is_blocked == needs_a_failure(task.needs, standings, blockers)
        and is_right_standing(standings[id], journal, id, is_blocked)
    }
}

// Also returns each task's blocker. That's the first failed or blocked task that it needs, looking
// through those that aren't needed.
pub fn standings_of(plan: Plan, journal: Journal) -> (List<Standing>, List<TaskId?>) {
  require journal.reports.size == plan.tasks.size

  claim are_right_standings(result.0, result.1, plan.tasks, journal)

  var standings = List<Standing>(), blockers = List<TaskId?>()
  for id, task in plan.tasks {
    blocker = first_blocker(task.needs, standings, blockers)
    (report, status) = (journal.reports[id], journal.end?.status)
    standings.push(standing_of(report, journal.is_needed(id), blocker is not none, status))
    blockers.push(blocker)
  }

  (standings, blockers)
}

fn first_blocker(needs: [TaskId], standings: [Standing], blockers: [TaskId?]) -> TaskId? {
  for need in needs {
    if standings[need].is_dead_end() { return need }
    if standings[need] is :not_needed and blockers[need] is some(blocker) { return blocker }
  }

  none
}

// `status` is none until the run ends.
table standing_of(report: Report, is_needed: Bool, is_blocked: Bool, status: u8?) -> Standing {
  :done(_)    | _     | _     | _       => :done
  :failed(_)  | _     | _     | _       => :failed
  :running(_) | _     | _     | none    => :running
  :running(_) | _     | _     | some(_) => :cut_off
  :unreported | false | _     | _       => :not_needed
  :unreported | true  | true  | _       => :blocked
  :unreported | true  | false | none    => :waiting
  :unreported | true  | false | some(0) => :not_needed
  :unreported | true  | false | some(_) => :not_run
}

pub data Counts { waiting: Size, running: Size, done: Size, failed: Size, blocked: Size }

pub fn Counts.of(states: [State]) -> Counts {
  claim every state: State { result.get(state) == states.count_of(state) }

  // **Counted once.** No task is left out, and none is counted twice.
  claim result.waiting + result.running + result.done + result.failed + result.blocked
    == states.size

  var counts = Counts { waiting: 0, running: 0, done: 0, failed: 0, blocked: 0 }
  for state in states {
    match state {
      :waiting => counts.waiting += 1
      :running => counts.running += 1
      :done => counts.done += 1
      :failed => counts.failed += 1
      :blocked => counts.blocked += 1
    }
  }

  counts
}

pub fn Counts.get(self, state: State) -> Size {
  match state {
    :waiting => @waiting
    :running => @running
    :done => @done
    :failed => @failed
    :blocked => @blocked
  }
}
