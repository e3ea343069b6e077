// Chains of remaining tasks, in which each has to wait for the one before it.
import ./estimates { Length, longest_micros }
import ./plan { Plan, Task, TaskId }
import ./states { State }

// What's left of one task, and how far it's running past its estimate.
//
// A relay is a task that isn't needed, but has prerequisites that remain. It stays in the work so
// that others wait through it. Giving them its prerequisites could square the size of the plan.
pub data Work { state: State, left: Length, overdue: Length = 0s, is_relay: Bool = false }
  where (overdue == 0s or state is :running) and (not is_relay or (state is :done and left == 0s))

// Whether those that need this task have to wait for it.
pub fn Work.is_pending(self) -> Bool { @state.is_remaining() or @is_relay }

// Whether this task waits for those that it needs.
pub fn Work.can_wait(self) -> Bool { @state is :waiting or @is_relay }

pub spec fn remains(work: [Work], id: Int) -> Bool {
  0 <= id < work.size and (work[id].state is :waiting | :running or work[id].is_relay)
}

pub spec fn waits_for(tasks: [Task], work: [Work], id: Int, need: Size) -> Bool {
  0 <= id < tasks.size
    and id < work.size
    and (work[id].state is :waiting or work[id].is_relay)
    and tasks[id].needs.has(need)
    and remains(work, need)
}

spec fn is_chain(tasks: [Task], work: [Work], chain: [TaskId]) -> Bool {
  (every id in chain { remains(work, id) })
    and every at in 1..chain.size { waits_for(tasks, work, chain[at], chain[at - 1]) }
}

// Whether a chain goes back to a task that waits for nothing. An overdue task adds nothing to a
// chain's length, but it's the one that the others are waiting for.
spec fn has_its_head(tasks: [Task], work: [Work], chain: [TaskId]) -> Bool {
  if chain.is_empty() {
    every id in 0..work.size { not remains(work, id) }
  } else {
    every need: Size { not waits_for(tasks, work, chain[0], need) }
  }
}

// In microseconds.
pub spec fn total_left(work: [Work], ids: [TaskId]) -> Int {
  claim result >= 0

  ids.sum(id => if id < work.size { work[id].left.micros() } else { 0 })
}

// A length stops where a Duration does.
spec fn length_of(work: [Work], chain: [TaskId]) -> Int {
  min(total_left(work, chain), longest_micros)
}

// Whether a remaining task has time for its work, after all that it waits for. `ends` says how long
// from now each task ends.
pub spec fn has_time(tasks: [Task], work: [Work], ends: [Duration], id: Int) -> Bool {
  require 0 <= id < tasks.size, work.size == tasks.size, ends.size == tasks.size

  ends[id] >= work[id].left and every need in tasks[id].needs {
    if waits_for(tasks, work, id, need) { ends[id] >= ends[need] + work[id].left }
  }
}

pub spec fn is_feasible(tasks: [Task], work: [Work], ends: [Duration]) -> Bool {
  work.size == tasks.size and ends.size == tasks.size and every id in 0..tasks.size {
    if remains(work, id) { has_time(tasks, work, ends, id) }
  }
}

pub spec fn no_chain_is_longer(tasks: [Task], work: [Work], limit: Duration) -> Bool {
  every chain: List<TaskId> {
    if is_chain(tasks, work, chain) { length_of(work, chain) <= limit.micros() }
  }
}

// Whether no chain that's as long as this one begins with a more overdue task. Lengths that have
// reached their limit can't be told apart.
spec fn begins_most_overdue(tasks: [Task], work: [Work], chain: [TaskId]) -> Bool {
  require is_chain(tasks, work, chain)

  chain.is_empty() or every other: List<TaskId> {
    if other.size > 0
        and is_chain(tasks, work, other)
        and length_of(work, other) == length_of(work, chain) < longest_micros {
      work[other[0]].overdue <= work[chain[0]].overdue
    }
  }
}

// However the work is arranged, it can't all end before the longest chain does.
pub proof fn chains_fit(tasks: [Task], work: [Work], ends: [Duration], limit: Duration) {
  require is_feasible(tasks, work, ends), limit >= 0s
  require every id in 0..tasks.size {
    if remains(work, id) { ends[id] <= limit }
  }

  claim no_chain_is_longer(tasks, work, limit)

  prove every chain: List<TaskId> {
    if is_chain(tasks, work, chain) { length_of(work, chain) <= limit.micros() }
  } by {
    if chain.size > 0 { chain_fits(tasks, work, ends, chain) }
  }
}

proof fn chain_fits(tasks: [Task], work: [Work], ends: [Duration], chain: [TaskId]) {
  require is_feasible(tasks, work, ends), is_chain(tasks, work, chain), chain.size > 0
  decreases chain.size

  claim length_of(work, chain) <= ends[chain[chain.size - 1]].micros()

  if chain.size > 1 { chain_fits(tasks, work, ends, chain[..chain.size - 1]) }
}

// Its tasks include any relays that it goes through.
pub data Chain { tasks: List<TaskId>, length: Duration }

// Whether it's a real chain with the right length, none is longer, and none as long begins with a
// more overdue task.
pub spec fn is_longest_chain(chain: Chain, tasks: [Task], work: [Work]) -> Bool {
  is_chain(tasks, work, chain.tasks)
    and has_its_head(tasks, work, chain.tasks)
    and chain.length.micros() == length_of(work, chain.tasks)
    and no_chain_is_longer(tasks, work, chain.length)
    and begins_most_overdue(tasks, work, chain.tasks)
}

pub fn longest_chain(plan: Plan, work: [Work]) -> Chain {
  require work.size == plan.tasks.size

  claim is_longest_chain(result, plan.tasks, work)

  (ends, lags) = earliest_ends(plan, work)
  all = List.filled_by(work.size, id => Size(id))
  latest = latest_of(all, work, ends, lags)
  proof chains_fit(plan.tasks, work, ends, if latest is some(id) { ends[id] } else { 0s })

  last = latest else return Chain { tasks: [], length: 0s }
  prove every other: List<TaskId> {
    if other.size > 0
        and is_chain(plan.tasks, work, other)
        and length_of(work, other) == ends[last].micros() < longest_micros {
      work[other[0]].overdue <= lags[last]
    }
  } by {
    chain_fits(plan.tasks, work, ends, other)
    head_fits(plan.tasks, work, ends, lags, other)
    spec end = other[other.size - 1]
    prove remains(work, end) and all[end] == end

    // The other chain ends no sooner than `last`, so it lost on its lag, or tied.
    prove outranks(ends, lags, last, end)
  }

  Chain { tasks: chain_to(plan, work, ends, lags, last), length: ends[last] }
}

// A task's lag is how overdue the first task is, in the chain that would be marked of those that
// end with it. This says whether one task's chain is marked in preference to another's, or they
// tie.
spec fn outranks(ends: [Duration], lags: [Duration], id: Size, other: Size) -> Bool {
  require id < ends.size, other < ends.size, lags.size == ends.size

  ends[id] > ends[other] or (ends[id] == ends[other] and lags[id] >= lags[other])
}

// Whether a task ends as soon as it can, given when the others do, and has the lag of the one that
// holds it up.
spec fn is_prompt(
  tasks: [Task],
  work: [Work],
  ends: [Duration],
  lags: [Duration],
  id: Int,
) -> Bool {
  require 0 <= id < tasks.size, work.size == tasks.size, ends.size == tasks.size
  require lags.size == tasks.size

  if any need in tasks[id].needs { waits_for(tasks, work, id, need) } {
    any need in tasks[id].needs {
      waits_for(tasks, work, id, need)
        and ends[id] == ends[need] + work[id].left
        and lags[id] == lags[need]
        and every other in tasks[id].needs {
          if waits_for(tasks, work, id, other) { outranks(ends, lags, need, other) }
        }
    }
  } else {
    ends[id] == work[id].left and lags[id] == work[id].overdue
  }
}

spec fn all_prompt(tasks: [Task], work: [Work], ends: [Duration], lags: [Duration]) -> Bool {
  is_feasible(tasks, work, ends)
    and lags.size == tasks.size
    and every id in 0..tasks.size { lags[id] >= 0s and is_prompt(tasks, work, ends, lags, id) }
}

// A chain that holds up its last task begins no more overdue than that task's lag.
proof fn head_fits(
  tasks: [Task],
  work: [Work],
  ends: [Duration],
  lags: [Duration],
  chain: [TaskId],
) {
  require all_prompt(tasks, work, ends, lags), is_chain(tasks, work, chain), chain.size > 0
  decreases chain.size

  claim if length_of(work, chain) == ends[chain[chain.size - 1]].micros() < longest_micros {
    work[chain[0]].overdue <= lags[chain[chain.size - 1]]
  }

  if chain.size > 1 {
    chain_fits(tasks, work, ends, chain[..chain.size - 1])
    head_fits(tasks, work, ends, lags, chain[..chain.size - 1])
  }
}

// How long from now each remaining task would end, if there were a worker for every one, and each
// task's lag.
fn earliest_ends(plan: Plan, work: [Work]) -> (List<Duration>, List<Duration>) {
  require work.size == plan.tasks.size

  claim all_prompt(plan.tasks, work, result.0, result.1)

  var ends = List.filled(work.size, 0s), lags = List.filled(work.size, 0s)
  for id in 0..work.size {
    invariant every done in 0..id { is_prompt(plan.tasks, work, ends, lags, done) }

    (start, lag) = match slowest_need(plan, work, ends, lags, id) {
      some(need) => (ends[need], lags[need])
      none => (0s, work[id].overdue)
    }

    ends[id] = start + work[id].left
    lags[id] = lag
  }

  (ends, lags)
}

fn chain_to(
  plan: Plan,
  work: [Work],
  ends: [Duration],
  lags: [Duration],
  last: TaskId,
) -> List<TaskId> {
  proved require all_prompt(plan.tasks, work, ends, lags), remains(work, last)

  claim is_chain(plan.tasks, work, result), has_its_head(plan.tasks, work, result)
  claim length_of(work, result) == ends[last].micros()
  claim result.size > 0 and work[result[0]].overdue == lags[last]

  var backward: List<TaskId> = [last], first = last
  while slowest_need(plan, work, ends, lags, first) is some(need) {
    invariant backward.last() == some(first), lags[first] == lags[last]
    invariant every at in 1..backward.size {
      waits_for(plan.tasks, work, backward[at - 1], backward[at])
    }

    invariant ends[last].micros() == min(
      total_left(work, backward) - work[first].left.micros() + ends[first].micros(),
      longest_micros,
    )

    backward.push(need)
    first = need
  }

  backward.reversed()
}

// Of the tasks that this one waits for, returns the one that holds it up.
fn slowest_need(
  plan: Plan,
  work: [Work],
  ends: [Duration],
  lags: [Duration],
  id: TaskId,
) -> TaskId? {
  proved require id < plan.tasks.size, work.size == plan.tasks.size
  proved require ends.size == work.size, lags.size == work.size

  claim if result is some(slowest) { slowest < id and waits_for(plan.tasks, work, id, slowest) }
  claim every need in plan.tasks[id].needs {
    if waits_for(plan.tasks, work, id, need) {
      result is some(slowest) and outranks(ends, lags, slowest, need)
    }
  }

  if work[id].can_wait() { latest_of(plan.tasks[id].needs, work, ends, lags) } else { none }
}

// Of those that remain, returns the one that ends last, and of several the one with the most lag.
fn latest_of(ids: [TaskId], work: [Work], ends: [Duration], lags: [Duration]) -> TaskId? {
  proved require ends.size == work.size, lags.size == work.size

  claim if result is some(latest) { ids.has(latest) and remains(work, latest) }
  claim every id in ids {
    if remains(work, id) { result is some(latest) and outranks(ends, lags, latest, id) }
  }

  ids.filter(id => work[id].is_pending()).max_by(id => (ends[id], lags[id]))
}
