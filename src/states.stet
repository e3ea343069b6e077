// The state of each task, and how many tasks are in each state.
import ./journal { Report }
import ./plan { Plan }

pub type State = waiting | running | done | failed | blocked

// Whether a task in this state is expected to take any more time.
pub fn State.is_remaining(self) -> Bool { self is :waiting | :running }

// Whether a task in this state keeps those that need it from starting.
pub fn State.is_dead_end(self) -> Bool { self is :failed | :blocked }

pub spec fn is_right_state(state: State, report: Report, needs: [Size], states: [State]) -> Bool {
  needs_a_failure = any need in needs { need < states.size and states[need] is :failed | :blocked }

  match state {
    :waiting => report is :unreported and not needs_a_failure
    :blocked => report is :unreported and needs_a_failure
    :running => report is :running(_)
    :done => report is :done(_)
    :failed => report is :failed(_)
  }
}

pub fn states_of(plan: Plan, reports: [Report]) -> List<State> {
  require reports.size == plan.tasks.size

  claim result.size == plan.tasks.size
  claim every id, task in plan.tasks { is_right_state(result[id], reports[id], task.needs, result) }

  var states = List<State>()
  for id, task in plan.tasks {
    states.push(match reports[id] {
      :running(_) => :running
      :done(_) => :done
      :failed(_) => :failed
      :unreported if task.needs.any(need => states[need].is_dead_end()) => :blocked
      :unreported => :waiting
    })
  }

  states
}

pub data Counts { waiting: Size, running: Size, done: Size, failed: Size, blocked: Size }

pub fn Counts.of(states: [State]) -> Counts {
  claim every state: State { result.get(state) == states.count_of(state) }

  // **Counted once.** No task is left out, and none is counted twice.
  claim result.waiting + result.running + result.done + result.failed + result.blocked
    == states.size

  var counts = Counts { waiting: 0, running: 0, done: 0, failed: 0, blocked: 0 }
  for state in states {
    match state {
      :waiting => counts.waiting += 1
      :running => counts.running += 1
      :done => counts.done += 1
      :failed => counts.failed += 1
      :blocked => counts.blocked += 1
    }
  }

  counts
}

pub fn Counts.get(self, state: State) -> Size {
  match state {
    :waiting => @waiting
    :running => @running
    :done => @done
    :failed => @failed
    :blocked => @blocked
  }
}
