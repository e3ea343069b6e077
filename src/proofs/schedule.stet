// Why a playback runs every task, and none before its prerequisites have ended.
part of schedule

spec fn is_released(before: Stage, after: Stage, times: Int) -> Bool {
  :held(count) = before else return after == before
  if 0 < count <= times { after is :ready } else { after is :held(left) and left == count - times }
}

// Whether a queue has each task in that stage once, and no others.
spec fn holds_just(queue: [TaskId], stages: [Stage], stage: Stage) -> Bool {
  every id: TaskId {
    queue.count_of(id) == if id < stages.size and stages[id] == stage { 1 } else { 0 }
  }
}

// Whether each task that's ready is in one of the two queues, and only relays are in theirs.
spec fn are_queued(ready: [TaskId], relays: [TaskId], stages: [Stage], work: [Work]) -> Bool {
  every id: TaskId {
    is_due = id < stages.size and stages[id] is :ready
    is_relay = id < work.size and work[id].is_relay
    ready.count_of(id) == (if is_due and not is_relay { 1 } else { 0 })
      and relays.count_of(id) == (if is_due and is_relay { 1 } else { 0 })
  }
}

spec fn unmet(needs: [TaskId], stages: [Stage]) -> Int {
  needs.count(need => need < stages.size and stages[need] is not :over)
}

spec fn is_sound(playback: Playback, tasks: [Task], work: [Work]) -> Bool {
  work.size == tasks.size
    and playback.stages.size == tasks.size
    and playback.ends.size == tasks.size
    and playback.now >= 0s
    and (every end in playback.ends { end >= 0s })
    and are_queued(playback.ready.items(), playback.relays, playback.stages, work)
    and holds_just(playback.running.items(), playback.stages, :running)
    and every id in 0..tasks.size { is_in_step(playback, tasks, work, id) }
}

spec fn is_in_step(playback: Playback, tasks: [Task], work: [Work], id: Int) -> Bool {
  require 0 <= id < tasks.size, work.size == tasks.size
  require playback.stages.size == tasks.size, playback.ends.size == tasks.size

  is_waiting = work[id].state is :waiting or work[id].is_relay
  count = unmet(tasks[id].needs, playback.stages)
  is_timed = (count == 0 or not is_waiting) and has_time(tasks, work, playback.ends, id)
  match playback.stages[id] {
    :held(left) => is_waiting and left == count and count > 0
    :ready => is_waiting and count == 0
    :running => remains(work, id) and is_timed
    :over => if remains(work, id) { is_timed and playback.ends[id] <= playback.now }
  }
}

// The first task that isn't over has nothing to wait for, so it would be in a queue.
proof fn all_are_over(playback: Playback, plan: Plan, work: [Work], count: Int) {
  require is_sound(playback, plan.tasks, work), 0 <= count <= work.size
  require playback.ready.size == 0, playback.relays.size == 0, playback.running.size == 0
  decreases count

  claim every id in 0..count { playback.stages[id] is :over }

  if count > 0 { all_are_over(playback, plan, work, count - 1) }
}

proof fn one_need_is_met(needs: [TaskId], stages: [Stage], id: TaskId) {
  require id < stages.size, stages[id] is not :over

  claim unmet(needs, stages.with_item_at(id, :over)) == unmet(needs, stages) - needs.count_of(id)
}
