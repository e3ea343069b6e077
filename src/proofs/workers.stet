// Why a playback keeps to its number of workers.
part of schedule

// Whether each task's start and end agree with its stage.
spec fn is_placed(playback: Playback, work: [Work]) -> Bool {
  playback.stages.size == work.size
    and playback.starts.size == work.size
    and playback.ends.size == work.size
    and playback.now >= 0s
    and playback.running.size == playback.stages.count_of(:running)
    and every id in 0..work.size {
      (start, end, stage) = (playback.starts[id], playback.ends[id], playback.stages[id])
      if stage is :held(_) | :ready or not remains(work, id) {
        start == 0s and end == 0s
      } else {
        0s <= start <= playback.now
          and end == start + work[id].left
          and (work[id].state is :waiting or start == 0s)
          and (stage is :running or end <= playback.now)
      }
    }
}

spec fn has_started(before: Playback, after: Playback, work: [Work], id: Int) -> Bool {
  is_placed(before, work)
    and is_placed(after, work)
    and 0 <= id < work.size
    and before.stages[id] is :ready
    and after.now == before.now
    and after.stages == before.stages.with_item_at(id, :running)
    and after.starts == before.starts.with_item_at(id, before.now)
    and after.ends == before.ends.with_item_at(id, before.now + work[id].left)
}

proof fn count_by_position(stages: [Stage], count: Int) {
  require 0 <= count <= stages.size
  decreases count

  claim range_list(0, count).count(id => stages[id] is :running)
    == stages[..count].count_of(:running)

  if count > 0 { count_by_position(stages, count - 1) }
}

// From now on, only a task that's running can be busy.
proof fn busy_ones_are_running(playback: Playback, work: [Work], at: Duration) {
  require is_placed(playback, work), at >= playback.now

  claim busy_count(playback.starts, playback.ends, at) <= playback.running.size

  count_by_position(playback.stages, work.size)
}

// A start changes nothing that came before it.
proof fn past_is_unchanged(before: Playback, after: Playback, work: [Work], id: Int, at: Duration) {
  require has_started(before, after, work, id), at < before.now

  claim busy_count(after.starts, after.ends, at) == busy_count(before.starts, before.ends, at)
}

proof fn start_keeps_to_workers(
  before: Playback,
  after: Playback,
  work: [Work],
  workers: Int,
  id: Int,
) {
  require has_started(before, after, work, id), before.running.size < workers
  require keeps_to_workers(before.starts, before.ends, work, workers)

  claim keeps_to_workers(after.starts, after.ends, work, workers)

  prove every at: Duration {
    if at < before.now {
      busy_count(after.starts, after.ends, at) == busy_count(before.starts, before.ends, at)
    } else {
      busy_count(after.starts, after.ends, at) <= workers
    }
  } by {
    if at < before.now {
      past_is_unchanged(before, after, work, id, at)
    } else {
      busy_ones_are_running(after, work, at)
    }
  }
}
