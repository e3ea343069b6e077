// Plays out the remaining work on a number of workers.
part proofs/schedule

import ./chains { Work, has_time, is_feasible, remains, waits_for }
import ./plan { Plan, Task, TaskId }

pub type Workers = Int where it >= 1

// Where a task has got to in the playback. One that's held is waiting for that many prerequisites.
type Stage = held(Int) | ready | running | over

type Playback {
  now: Duration,
  stages: List<Stage>,
  ends: List<Duration>,
  ready: Heap<TaskId>,
  running: Heap<TaskId>,
}

// Returns how long from now each remaining task ends. A free worker takes the ready task that comes
// first in the plan, as make does.
pub fn play_out(plan: Plan, work: [Work], workers: Workers) -> List<Duration> {
  require work.size == plan.tasks.size

  claim is_feasible(plan.tasks, work, result)
  claim every end in result { end >= 0s }

  var playback = Playback.new(plan, work)
  while playback.ready.size > 0 or playback.running.size > 0 {
    // The queues agree with the stages, and each task that has started had nothing to wait for.
    invariant is_sound(playback, plan.tasks, work)

    if playback.ready.size > 0 and playback.running.size < workers {
      playback.start_next(plan, work)
    } else {
      playback.finish_next(plan, work)
    }
  }

  proof all_are_over(playback, plan, work, work.size)
  playback.ends
}

fn Playback.new(plan: Plan, work: [Work]) -> Playback {
  proved require work.size == plan.tasks.size

  claim is_sound(result, plan.tasks, work)

  stages = List.filled_by(work.size, id => first_stage(plan.tasks[id], work, id))
  ends: List<Duration> = work.map(task => task.left)

  var ready = Heap<TaskId>(), running = Heap<TaskId>()
  for id, stage in stages {
    invariant holds_just(ready.items(), stages[..id], :ready)

    if stage is :ready { ready.push(id, (a, b) => a < b) }
    if stage is :running { running.push(id, (a, b) => ends_first(ends, a, b)) }
  }

  Playback { now: 0s, stages, ends, ready, running }
}

fn first_stage(task: Task, work: [Work], id: TaskId) -> Stage {
  match work[id].state {
    :waiting => Stage.waiting_for(task.needs.count(need => work[need].state.is_remaining()))
    :running => :running
    :done | :failed | :blocked => :over
  }
}

fn Stage.waiting_for(count: Int) -> Stage {
  if count == 0 { :ready } else { :held(count) }
}

fn ends_first(ends: [Duration], a: TaskId, b: TaskId) -> Bool { (ends[a], a) < (ends[b], b) }

fn Playback.start_next(edit self, plan: Plan, work: [Work]) {
  proved require is_sound(self, plan.tasks, work), @ready.size > 0

  claim is_sound(self, plan.tasks, work)

  id = @ready.pop((a, b) => a < b) else panic("a task is ready")
  @stages[id] = :running
  @ends[id] = @now + work[id].left
  @running.push(id, (a, b) => ends_first(@ends, a, b))
}

fn Playback.finish_next(edit self, plan: Plan, work: [Work]) {
  proved require is_sound(self, plan.tasks, work), @running.size > 0

  claim is_sound(self, plan.tasks, work)

  id = @running.pop((a, b) => ends_first(@ends, a, b)) else panic("a task is running")
  spec before = @stages
  @stages[id] = :over
  prove every other in 0..work.size {
    unmet(plan.tasks[other].needs, @stages)
      == unmet(plan.tasks[other].needs, before) - plan.dependents[id].count_of(other)
  } by {
    one_need_is_met(plan.tasks[other].needs, before, id)
  }

  @now = max(@now, @ends[id])
  spec between = @stages
  release(edit @stages, edit @ready, plan.dependents[id])
  prove every other in 0..work.size {
    unmet(plan.tasks[other].needs, @stages) == unmet(plan.tasks[other].needs, between)
  }
}

// Tells each of these tasks that one of its prerequisites is over.
fn release(edit stages: [Stage], edit ready: Heap<TaskId>, dependents: [TaskId]) {
  proved require holds_just(ready.items(), stages, :ready)

  claim holds_just(ready.items(), stages, :ready)
  claim every id in 0..stages.size {
    is_released(old stages[id], stages[id], dependents.count_of(id))
  }

  for next in dependents {
    invariant holds_just(ready.items(), stages, :ready)

    :held(count) = stages[next] else continue
    stages[next] = Stage.waiting_for(count - 1)
    if stages[next] is :ready { ready.push(next, (a, b) => a < b) }
  }
}
