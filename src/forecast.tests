import ./journal { Timing }
import ./model {
  Build, DrawnDay, DrawnEvent, DrawnFile, DrawnStep, DrawnTask, FewWorkers, Line, Outlook, Tick,
}
import ./samples { history_of }

// a takes 10 s, b 20 s and c 15 s. Nothing is known of link, so it's guessed to take 15 s.
fn forecast_at(seconds: Int, events: Str, workers: Workers = 2) -> Forecast {
  plan = Plan.parse("a:\nb: a\nc:\nlink: b c")
  history = history_of([("a", 10s), ("b", 20s), ("c", 15s)])
  var journal = Journal.new(plan)
  journal.add(plan, events)
  Forecast.of(plan, history, journal, workers, Moment.from_seconds(seconds))
}

test "before the start, the whole build is ahead" {
  expect forecast_at(100, "").time_left == 45s
  expect forecast_at(100, "", workers: 1).time_left == 60s
  expect forecast_at(100, "", workers: 1).chain == Chain { tasks: [0, 1, 3], length: 45s }
}

test "the finish holds still while the build keeps to its estimates" {
  expect forecast_at(each(100, 104, 110), "100 start a\n100 start c\n").finish().seconds() == 145
}

test "the finish slips while a task on the chain is overdue" {
  expect forecast_at(117, "100 start a\n100 start c\n").finish().seconds() == 152
}

test "a start in the future leaves the whole estimate" {
  expect forecast_at(100, "253402300799 start a\n").time_left == 45s
}

test "after a failure, only what can still run is left" {
  forecast = forecast_at(105, "100 start a\n100 start c\n103 failed a\n")
  expect forecast.time_left == 10s and forecast.chain.tasks == [2]
  expect forecast.counts == Counts { waiting: 0, running: 1, done: 0, failed: 1, blocked: 2 }
}

test "nothing is left at the end" {
  forecast = forecast_at(200, "1 done a\n1 done b\n1 done c\n1 done link\n")
  expect forecast.time_left == 0s and forecast.chain.tasks.is_empty()
}

fn expect_plain_forecast(build: Build, events: Str, now: Moment) {
  plan = build.plan()
  var journal = Journal.new(plan)
  journal.add(plan, events)
  forecast = Forecast.of(plan, build.history(), journal, build.workers, now)

  expected = build.outlooks(now)
  (pace, paced) = (build.pace(expected), build.paced_outlooks(now))
  for id, outlook in expected {
    expect forecast.standings[id] == build.standing(id)
    expect forecast.blockers[id] == build.blocker(id)
    expect outlook == Outlook {
      state: forecast.states[id],
      estimate: forecast.estimates[id].time,
      is_guess: forecast.estimates[id].is_guess,
      left: forecast.usual.work[id].left,
      start: forecast.usual.schedule.starts[id],
    }

    expect forecast.until_start(id) == paced[id].start
  }

  expect forecast.pace == pace and forecast.usual.time_left == model.time_left(expected)
  expect forecast.finish() == now + build.wait(now)
  expect forecast.chain.length
    == List.filled_by(expected.size, id => build.chain_to(expected, id)).max()
  expect forecast.marked == build.marked_chain(now)
}

test "the forecast agrees with a plain one" (
  tasks: List<DrawnTask>,
  events: List<DrawnEvent>,
  workers: FewWorkers,
  ticks: Tick,
) {
  // Every beginning of the file is tried, since most of a build is still ahead in the short ones.
  for count in 0..=min(events.size, 12) {
    build = Build.of(tasks, events[..count], workers)
    expect_plain_forecast(build, model.events_text(build.lines), model.moment(ticks))
  }
}

test "it agrees with a plain one as runs begin and end" (
  tasks: List<DrawnTask>,
  file: DrawnFile,
  workers: FewWorkers,
  ticks: Tick,
) {
  var build = Build.of(tasks, [], workers), events = ""
  for step in file.steps() {
    events.add(build.take_step(step))
    expect_plain_forecast(build, events, model.moment(ticks))
  }
}

test "it agrees with a plain one on slow days and quick ones" (
  day: DrawnDay,
  steps: List<DrawnStep>,
  workers: FewWorkers,
  ticks: Tick,
) {
  var build = day.build(workers)
  var events = model.events_text(build.lines)
  expect_plain_forecast(build, events, model.moment(ticks))
  for step in steps.first_items(6) {
    events.add(build.take_step(step))
    expect_plain_forecast(build, events, model.moment(ticks))
  }
}

test "the finish holds still while a slow day keeps to its pace" (
  day: DrawnDay,
  workers: FewWorkers,
) {
  var build = day.build(workers)
  plan = build.plan()
  var journal = Journal.new(plan), now = model.moment(200)
  journal.add(plan, model.events_text(build.lines))
  first = Forecast.of(plan, build.history(), journal, workers, now)
  if first.pace <= 100 { return }

  // Whatever is up next starts, and is watched until the first of those is due to end.
  started = List
    .filled_by(plan.tasks.size, id => Size(id))
    .filter(id => first.states[id] is :waiting and first.until_start(id) == 0s)
  journal.add(plan, model.events_text(started.map(task => Line { task, action: :start, at: now })))
  due = started.map(id => first.estimates[id].time * first.pace / 100).min() else panic("one waits")
  later = Forecast.of(plan, build.history(), journal, workers, now + due * each(1, 2, 3) / 4)
  expect later.finish() == first.finish()
}

test "saving a run doesn't change its pace, however often its tasks are tried again" (
  day: DrawnDay,
  events: List<DrawnEvent>,
  older: [Tick; 10],
  is_whole: Bool,
) {
  // One task's history is full, so that a save has to drop some of it.
  var build = day.build(2)
  for took in older {
    build.saved[0].push(Timing { start: model.moment(-1), took: 30s + 1s * took })
  }

  (plan, now) = (build.plan(), model.moment(12))
  var history = build.history(), journal = Journal.new(plan)
  for lines in [build.lines] + events.first_items(6).map(event => build.lines_of(event)) {
    journal.add(plan, model.events_text(lines))
    _ = history.add_run(plan, journal, is_whole)
    expect Forecast.of(plan, History.parse(history.to_json()), journal, 2, now).pace
      == Forecast.of(plan, build.history(), journal, 2, now).pace
  }
}

// These take so little time that running tasks are often overdue, and chains often tie.
type Brief = Int where 0 <= it <= 2

test "the marked chain agrees with a plain search, when many tasks are overdue" (
  drawn: List<(List<u8>, Brief, Tick?)>,
  left_out: u16,
) {
  tasks = drawn.map(((picks, took, _)) => {
    DrawnTask { picks, saved: [(0, Tick(took))], has_history: true }
  })

  var build = Build.of(tasks, [], 2)
  for id, (_, _, start) in drawn.first_items(build.tasks.size) {
    if start is some(at) {
      build.lines.extend(build.lines_of(:line(u8(id), :start, at)))
    }
  }

  (plan, now) = (build.plan(), model.moment(12))
  var journal = Journal.new(plan)
  journal.add(plan, model.events_text(build.lines))
  expect Forecast.of(plan, build.history(), journal, 2, now).chain.tasks == build.marked_chain(now)

  // The same again, with some of the tasks not needed.
  starts = copy build.lines
  begin = build.take_step(:mark(:begin(0, left_out)))
  build.lines = starts
  expect_plain_forecast(build, begin + model.events_text(build.lines), now)
}
