// Why a playback never takes longer than one worker would.
part of schedule

spec fn started_time(stages: [Stage], work: [Work], id: Int) -> Int {
  has_begun = remains(work, id) and id < stages.size and stages[id] is :running | :over
  if has_begun { work[id].left.micros() } else { 0 }
}

spec fn started_work(stages: [Stage], work: [Work]) -> Int {
  range_list(0, work.size).sum(id => started_time(stages, work, id))
}

spec fn is_within_started_work(playback: Playback, work: [Work]) -> Bool {
  opaque
  limit = started_work(playback.stages, work)
  playback.now.micros() <= limit and every end in playback.ends { end.micros() <= limit }
}

proof fn begins_within_started_work(playback: Playback, work: [Work]) {
  require is_placed(playback, work), playback.now == 0s

  claim is_within_started_work(playback, work)
}

proof fn start_adds_its_work(
  before: Playback,
  after: Playback,
  tasks: [Task],
  work: [Work],
  id: Int,
) {
  require has_started(before, after, work, id), is_sound(before, tasks, work)
  require is_within_started_work(before, work)

  claim is_within_started_work(after, work)

  prove started_work(after.stages, work)
    == started_work(before.stages, work) + work[id].left.micros()
}

proof fn finish_adds_no_work(before: Playback, after: Playback, work: [Work], id: Int) {
  require has_finished(before, after, id), is_within_started_work(before, work)

  claim is_within_started_work(after, work)
}

proof fn pass_adds_no_work(before: Playback, after: Playback, work: [Work], id: Int) {
  require has_passed(before, after, work, id), is_within_started_work(before, work)

  claim is_within_started_work(after, work)
}
