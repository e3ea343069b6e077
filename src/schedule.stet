// Plays out the remaining work on a number of workers.
part proofs/schedule, proofs/total_work, proofs/workers

import ./chains { Work, has_time, is_feasible, remains, waits_for }
import ./plan { Plan, Task, TaskId }

pub type Workers = Int where it >= 1

// How long from now each remaining task starts and ends. One that's already running starts at zero.
pub data Schedule { starts: List<Duration>, ends: List<Duration> }

// Whether each remaining task has just the time that's left of it, and the others have none.
pub spec fn fits_the_work(schedule: Schedule, work: [Work]) -> Bool {
  schedule.starts.size == work.size and schedule.ends.size == work.size and every id, task in work {
    (start, end) = (schedule.starts[id], schedule.ends[id])
    match task.state {
      :waiting => start >= 0s and end == start + task.left
      :running => start == 0s and end == task.left
      :done if task.is_relay => start >= 0s and end == start
      :done | :failed | :blocked => start == 0s and end == 0s
    }
  }
}

pub spec fn is_busy(starts: [Duration], ends: [Duration], id: Int, at: Duration) -> Bool {
  0 <= id < starts.size and id < ends.size and starts[id] <= at < ends[id]
}

pub spec fn busy_count(starts: [Duration], ends: [Duration], at: Duration) -> Int {
  range_list(0, starts.size).count(id => is_busy(starts, ends, id, at))
}

// The build may already be running too many tasks, but then nothing else runs beside them.
pub spec fn keeps_to_workers(
  starts: [Duration],
  ends: [Duration],
  work: [Work],
  workers: Int,
) -> Bool {
  opaque
  every at: Duration {
    every id in 0..work.size {
      if work[id].state is :waiting and is_busy(starts, ends, id, at) {
        busy_count(starts, ends, at) <= workers
      }
    }
  }
}

// Whether all that a task waits for has ended by then.
pub spec fn is_ready(tasks: [Task], work: [Work], ends: [Duration], id: Int, at: Duration) -> Bool {
  0 <= id < tasks.size and every need in tasks[id].needs {
    if remains(work, need) and need < ends.size { ends[need] <= at }
  }
}

// A task that's ready starts later only for as long as every worker is busy.
pub spec fn leaves_none_idle(
  starts: [Duration],
  ends: [Duration],
  tasks: [Task],
  work: [Work],
  workers: Int,
) -> Bool {
  every id, start in starts {
    every at: Duration {
      if 0s <= at < start and is_ready(tasks, work, ends, id, at) {
        busy_count(starts, ends, at) >= workers
      }
    }
  }
}

// How long one worker would take to do it all, in microseconds.
pub spec fn all_work(work: [Work]) -> Int {
  range_list(0, work.size).sum(id => if remains(work, id) { work[id].left.micros() } else { 0 })
}

// Where a task has got to in the playback. One that's held is waiting for that many prerequisites.
type Stage = held(Int) | ready | running | over

type Playback {
  now: Duration,
  stages: List<Stage>,
  // A task that hasn't started has zero for both.
  starts: List<Duration>,
  ends: List<Duration>,
  // A task that's ready is queued for a worker, unless it's a relay, which needs none.
  ready: Heap<TaskId>,
  relays: List<TaskId>,
  running: Heap<TaskId>,
}

// A free worker takes the ready task that comes first in the plan, whatever order the build takes.
pub fn play_out(plan: Plan, work: [Work], workers: Workers) -> Schedule {
  require work.size == plan.tasks.size

  claim fits_the_work(result, work)
  claim is_feasible(plan.tasks, work, result.ends)
  claim keeps_to_workers(result.starts, result.ends, work, workers)
  claim leaves_none_idle(result.starts, result.ends, plan.tasks, work, workers)
  claim every end in result.ends { end.micros() <= all_work(work) }

  var playback = Playback.new(plan, work)
  proof begins_within_workers(playback, work, workers)
  proof begins_within_started_work(playback, work)
  while playback.relays.size > 0 or playback.ready.size > 0 or playback.running.size > 0 {
    // The queues agree with the stages, and each task that has started had nothing to wait for.
    invariant is_sound(playback, plan.tasks, work)

    // Each claim above holds of the schedule so far, and the lemmas below carry it over one step.
    invariant is_placed(playback, work)
    invariant keeps_to_workers(playback.starts, playback.ends, work, workers)
    invariant ends_in_order(playback)
    invariant was_never_idle(playback, plan.tasks, work, workers)
    invariant is_within_started_work(playback, work)

    spec before = playback
    if playback.relays.size > 0 {
      id = playback.pass_next(plan, work)
      proof pass_takes_no_worker(before, playback, work, workers, id)
      proof pass_leaves_none_idle(before, playback, plan.tasks, work, workers, id)
      proof pass_adds_no_work(before, playback, work, id)
    } else if playback.ready.size > 0 and playback.running.size < workers {
      id = playback.start_next(plan, work)
      proof start_keeps_to_workers(before, playback, work, workers, id)
      proof start_leaves_none_idle(before, playback, plan.tasks, work, workers, id)
      proof start_adds_its_work(before, playback, plan.tasks, work, id)
    } else {
      id = playback.finish_next(plan, work)
      proof finish_keeps_to_workers(before, playback, work, workers, id)
      proof finish_leaves_none_idle(before, playback, plan.tasks, work, workers, id)
      proof finish_adds_no_work(before, playback, work, id)
    }
  }

  proof all_are_over(playback, plan, work, work.size)
  prove started_work(playback.stages, work) == all_work(work)
  Schedule { starts: playback.starts, ends: playback.ends }
}

fn Playback.new(plan: Plan, work: [Work]) -> Playback {
  proved require work.size == plan.tasks.size

  claim is_sound(result, plan.tasks, work), is_placed(result, work), result.now == 0s
  claim ends_in_order(result)

  stages = List.filled_by(work.size, id => first_stage(plan.tasks[id], work, id))
  ends: List<Duration> = work.map(task => if task.state is :running { task.left } else { 0s })

  var ready = Heap<TaskId>(), relays = List<TaskId>(), running = Heap<TaskId>()
  for id, stage in stages {
    invariant are_queued(ready.items(), relays, stages[..id], work)
    invariant running.size == stages[..id].count_of(:running)
    invariant is_queued_by_end(running.items(), ends)

    if stage is :ready { queue_ready(edit ready, edit relays, work, id) }
    if stage is :running { queue_by_end(edit running, ends, id) }
  }

  Playback { now: 0s, stages, starts: List.filled(work.size, 0s), ends, ready, relays, running }
}

fn first_stage(task: Task, work: [Work], id: TaskId) -> Stage {
  if work[id].state is :running { return :running }
  if not work[id].can_wait() { return :over }
  Stage.waiting_for(task.needs.count(need => work[need].is_pending()))
}

fn Stage.waiting_for(count: Int) -> Stage {
  if count == 0 { :ready } else { :held(count) }
}

fn queue_ready(edit ready: Heap<TaskId>, edit relays: List<TaskId>, work: [Work], id: TaskId) {
  if work[id].is_relay { relays.push(id) } else { ready.push(id, (a, b) => a < b) }
}

fn ends_first(ends: [Duration], a: TaskId, b: TaskId) -> Bool { (ends[a], a) < (ends[b], b) }

fn queue_by_end(edit queue: Heap<TaskId>, ends: [Duration], id: TaskId) {
  proved require is_queued_by_end(queue.items(), ends), id < ends.size

  claim is_queued_by_end(queue.items(), ends)
  claim is_permutation(queue.items(), old queue.items() + [id])

  queue.push(id, (a, b) => ends_first(ends, a, b))
}

fn take_first_to_end(edit queue: Heap<TaskId>, ends: [Duration]) -> TaskId {
  proved require is_queued_by_end(queue.items(), ends), queue.size > 0

  claim is_queued_by_end(queue.items(), ends), result < ends.size
  claim is_permutation(queue.items() + [result], old queue.items())
  claim every id in old queue.items() { ends[id] >= ends[result] }

  id = queue.pop((a, b) => ends_first(ends, a, b)) else panic("a task is running")
  id
}

// Returns the relay that has been passed.
fn Playback.pass_next(edit self, plan: Plan, work: [Work]) -> TaskId {
  proved require is_sound(self, plan.tasks, work), is_placed(self, work), @relays.size > 0
  proved require ends_in_order(self)

  claim is_sound(self, plan.tasks, work), is_placed(self, work), ends_in_order(self)
  claim has_passed(old self, self, work, result)

  id = @relays.pop() else panic("a relay is ready")
  @starts[id] = @now
  @ends[id] = @now
  @mark_over(plan, work, id)
  id
}

// Returns the task that has started.
fn Playback.start_next(edit self, plan: Plan, work: [Work]) -> TaskId {
  proved require is_sound(self, plan.tasks, work), is_placed(self, work), @ready.size > 0
  proved require ends_in_order(self)

  claim is_sound(self, plan.tasks, work), is_placed(self, work), ends_in_order(self)
  claim has_started(old self, self, work, result)

  id = @ready.pop((a, b) => a < b) else panic("a task is ready")
  @stages[id] = :running
  @starts[id] = @now
  @ends[id] = @now + work[id].left
  queue_by_end(edit @running, @ends, id)
  id
}

// Returns the task that has ended.
fn Playback.finish_next(edit self, plan: Plan, work: [Work]) -> TaskId {
  proved require is_sound(self, plan.tasks, work), is_placed(self, work), @running.size > 0
  proved require ends_in_order(self)

  claim is_sound(self, plan.tasks, work), is_placed(self, work), ends_in_order(self)
  claim has_finished(old self, self, result)

  id = take_first_to_end(edit @running, @ends)
  @now = max(@now, @ends[id])
  @mark_over(plan, work, id)
  id
}

fn Playback.mark_over(edit self, plan: Plan, work: [Work], id: TaskId) {
  proved require work.size == plan.tasks.size, @stages.size == work.size
  proved require id < work.size, @stages[id] is not :over
  proved require are_queued(@ready.items(), @relays, @stages.with_item_at(id, :over), work)

  claim are_queued(@ready.items(), @relays, @stages, work), @stages.size == work.size
  claim @stages.count_of(:running) == (old @stages).with_item_at(id, :over).count_of(:running)
  claim @stages[id] is :over
  claim every other, task in plan.tasks {
    times = task.needs.count_of(id)
    unmet(task.needs, @stages) == unmet(task.needs, old @stages) - times
      and (other == id or is_released(old @stages[other], @stages[other], times))
  }

  spec before = @stages
  @stages[id] = :over
  prove every other in 0..work.size {
    unmet(plan.tasks[other].needs, @stages)
      == unmet(plan.tasks[other].needs, before) - plan.dependents[id].count_of(other)
  } by {
    one_need_is_met(plan.tasks[other].needs, before, id)
  }

  spec between = @stages
  release(edit @stages, edit @ready, edit @relays, work, plan.dependents[id])
  prove every other in 0..work.size {
    unmet(plan.tasks[other].needs, @stages) == unmet(plan.tasks[other].needs, between)
  }
}

// Tells each of these tasks that one of its prerequisites is over.
fn release(
  edit stages: [Stage],
  edit ready: Heap<TaskId>,
  edit relays: List<TaskId>,
  work: [Work],
  dependents: [TaskId],
) {
  proved require are_queued(ready.items(), relays, stages, work)

  claim are_queued(ready.items(), relays, stages, work)
  claim stages.count_of(:running) == (old stages).count_of(:running)
  claim every id in 0..stages.size {
    is_released(old stages[id], stages[id], dependents.count_of(id))
  }

  for next in dependents {
    invariant are_queued(ready.items(), relays, stages, work)
    invariant stages.count_of(:running) == (old stages).count_of(:running)

    :held(count) = stages[next] else continue
    stages[next] = Stage.waiting_for(count - 1)
    if stages[next] is :ready { queue_ready(edit ready, edit relays, work, next) }
  }
}
