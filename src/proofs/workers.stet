// Why a playback keeps to its number of workers, and leaves none idle while a task is ready.
part of schedule

// Whether each task's start and end agree with its stage.
spec fn is_placed(playback: Playback, work: [Work]) -> Bool {
  opaque
  playback.stages.size == work.size
    and playback.starts.size == work.size
    and playback.ends.size == work.size
    and playback.now >= 0s
    and playback.running.size == playback.stages.count_of(:running)
    and every id in 0..work.size {
      (start, end, stage) = (playback.starts[id], playback.ends[id], playback.stages[id])
      if stage is :held(_) | :ready or not remains(work, id) {
        start == 0s and end == 0s
      } else {
        0s <= start <= playback.now
          and end == start + work[id].left
          and (work[id].state is not :running or start == 0s)
          and (stage is :running or end <= playback.now)
      }
    }
}

spec fn has_started(before: Playback, after: Playback, work: [Work], id: Int) -> Bool {
  is_placed(before, work)
    and is_placed(after, work)
    and 0 <= id < work.size
    and before.stages[id] is :ready
    and after.now == before.now
    and after.stages == before.stages.with_item_at(id, :running)
    and after.starts == before.starts.with_item_at(id, before.now)
    and after.ends == before.ends.with_item_at(id, before.now + work[id].left)
}

// From now on, only a task that's running can be busy.
proof fn busy_ones_are_running(playback: Playback, work: [Work], at: Duration) {
  require is_placed(playback, work), at >= playback.now

  claim busy_count(playback.starts, playback.ends, at) <= playback.running.size
}

// At first only the tasks that the build has started are busy.
proof fn begins_within_workers(playback: Playback, work: [Work], workers: Int) {
  require is_placed(playback, work)
  require every id, task in work {
    if task.state is :waiting { id < playback.ends.size and playback.ends[id] == 0s }
  }

  claim keeps_to_workers(playback.starts, playback.ends, work, workers)
}

// A finish moves no task's start or end.
proof fn finish_keeps_to_workers(
  before: Playback,
  after: Playback,
  work: [Work],
  workers: Int,
  id: Int,
) {
  require has_finished(before, after, id),
    keeps_to_workers(before.starts, before.ends, work, workers)

  claim keeps_to_workers(after.starts, after.ends, work, workers)
}

proof fn start_keeps_to_workers(
  before: Playback,
  after: Playback,
  work: [Work],
  workers: Int,
  id: Int,
) {
  require has_started(before, after, work, id), before.running.size < workers
  require keeps_to_workers(before.starts, before.ends, work, workers)

  claim keeps_to_workers(after.starts, after.ends, work, workers)

  prove every at: Duration {
    if at < before.now {
      busy_count(after.starts, after.ends, at) == busy_count(before.starts, before.ends, at)
    } else {
      busy_count(after.starts, after.ends, at) <= workers
    }
  } by {
    if at >= before.now { busy_ones_are_running(after, work, at) }
  }
}

spec fn comes_first(ends: [Duration], a: TaskId, b: TaskId) -> Bool {
  (first, second) = (ends.get(a) else 0s, ends.get(b) else 0s)
  first < second or (first == second and a < b)
}

spec fn is_queued_by_end(queue: [TaskId], ends: [Duration]) -> Bool {
  (every id in queue { id < ends.size }) and is_heap(queue, (a, b) => comes_first(ends, a, b))
}

// Whether the next task to end is at the front of its queue, and none has been passed over.
spec fn ends_in_order(playback: Playback) -> Bool {
  is_queued_by_end(playback.running.items(), playback.ends) and every id, stage in playback.stages {
    if stage is :running {
      id < playback.ends.size and playback.ends[id] >= playback.now
    }
  }
}

spec fn has_finished(before: Playback, after: Playback, id: Int) -> Bool {
  after.starts == before.starts
    and after.ends == before.ends
    and after.stages.size == before.stages.size
    and before.ends.size == before.stages.size
    and 0 <= id < before.stages.size
    and before.stages[id] is :running
    and after.stages[id] is :over
    and after.now == before.ends[id]
    and after.now >= before.now
    and every other, stage in before.stages {
      match stage {
        :held(_) => after.stages[other] is :held(_) | :ready
        :running =>
          before.ends[other] >= after.now and (other == id or after.stages[other] is :running)
        :ready | :over => after.stages[other] == stage
      }
    }
}

spec fn has_passed(before: Playback, after: Playback, work: [Work], id: Int) -> Bool {
  is_placed(before, work)
    and is_placed(after, work)
    and 0 <= id < work.size
    and work[id].is_relay
    and before.stages[id] is :ready
    and after.stages[id] is :over
    and after.now == before.now
    and after.starts == before.starts.with_item_at(id, before.now)
    and after.ends == before.ends.with_item_at(id, before.now)
    and every other, stage in before.stages {
      match stage {
        :held(_) => after.stages[other] is :held(_) | :ready
        :ready | :running | :over => other == id or after.stages[other] == stage
      }
    }
}

// A relay ends as it starts, so there's no moment at which it's busy.
proof fn pass_takes_no_worker(
  before: Playback,
  after: Playback,
  work: [Work],
  workers: Int,
  id: Int,
) {
  require has_passed(before, after, work, id)
  require keeps_to_workers(before.starts, before.ends, work, workers)

  claim keeps_to_workers(after.starts, after.ends, work, workers)

  prove every at: Duration {
    busy_count(after.starts, after.ends, at) == busy_count(before.starts, before.ends, at)
  }
}

// Whether every worker was busy for as long as this task was ready, before `until`.
spec fn had_to_wait(
  playback: Playback,
  tasks: [Task],
  work: [Work],
  workers: Int,
  id: Int,
  until: Duration,
) -> Bool {
  every at: Duration {
    if 0s <= at < until and is_ready(tasks, work, playback.ends, id, at) {
      busy_count(playback.starts, playback.ends, at) >= workers
    }
  }
}

// How long a task has gone without a worker. One that's held hasn't wanted one yet.
spec fn waited_until(playback: Playback, id: Int) -> Duration {
  match playback.stages.get(id) {
    some(:ready) => playback.now
    some(:running | :over) => playback.starts.get(id) else 0s
    else => 0s
  }
}

spec fn was_never_idle(playback: Playback, tasks: [Task], work: [Work], workers: Int) -> Bool {
  opaque
  every id in 0..work.size {
    had_to_wait(playback, tasks, work, workers, id, waited_until(playback, id))
  }
}

proof fn start_leaves_none_idle(
  before: Playback,
  after: Playback,
  tasks: [Task],
  work: [Work],
  workers: Int,
  id: Int,
) {
  require has_started(before, after, work, id), is_sound(before, tasks, work)
  require was_never_idle(before, tasks, work, workers)

  claim was_never_idle(after, tasks, work, workers)

  prove every other in 0..work.size {
    had_to_wait(after, tasks, work, workers, other, waited_until(after, other))
  } by {
    prove had_to_wait(before, tasks, work, workers, other, waited_until(before, other))
    prove every at: Duration {
      if 0s <= at < waited_until(after, other) and is_ready(tasks, work, after.ends, other, at) {
        busy_count(after.starts, after.ends, at) >= workers
      }
    }
  }
}

proof fn pass_leaves_none_idle(
  before: Playback,
  after: Playback,
  tasks: [Task],
  work: [Work],
  workers: Int,
  id: Int,
) {
  require has_passed(before, after, work, id)
  require is_sound(before, tasks, work), is_sound(after, tasks, work)
  require was_never_idle(before, tasks, work, workers)

  claim was_never_idle(after, tasks, work, workers)

  prove every at: Duration {
    busy_count(after.starts, after.ends, at) == busy_count(before.starts, before.ends, at)
  }

  prove every other in 0..work.size {
    had_to_wait(after, tasks, work, workers, other, waited_until(after, other))
  } by {
    if before.stages[other] is :held(_) and after.stages[other] is :ready {
      // It was waiting for the relay.
      prove is_in_step(before, tasks, work, other) and is_in_step(after, tasks, work, other)
      prove tasks[other].needs.has(id)
    }
  }
}

// Until the next of them ends, every task that's running is busy.
proof fn running_ones_are_busy(
  before: Playback,
  after: Playback,
  work: [Work],
  id: Int,
  at: Duration,
) {
  require has_finished(before, after, id), is_placed(before, work), before.now <= at < after.now

  claim busy_count(before.starts, before.ends, at) >= before.running.size
}

proof fn finish_leaves_none_idle(
  before: Playback,
  after: Playback,
  tasks: [Task],
  work: [Work],
  workers: Int,
  id: Int,
) {
  require has_finished(before, after, id), is_placed(before, work)
  require is_sound(before, tasks, work), is_sound(after, tasks, work)
  require before.relays.size == 0, before.ready.size == 0 or before.running.size >= workers
  require was_never_idle(before, tasks, work, workers)

  claim was_never_idle(after, tasks, work, workers)

  prove every other in 0..work.size {
    had_to_wait(after, tasks, work, workers, other, waited_until(after, other))
  } by {
    if before.stages[other] is :ready {
      // It got no worker, so they're all taken, and they stay busy until the first task ends.
      prove every at: Duration {
        if before.now <= at < after.now { busy_count(before.starts, before.ends, at) >= workers }
      } by {
        running_ones_are_busy(before, after, work, id, at)
      }
    } else if before.stages[other] is :held(_) and after.stages[other] is :ready {
      // It was waiting for the task that has just ended.
      prove unmet(tasks[other].needs, before.stages) > 0
    }
  }
}
