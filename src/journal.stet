// What the build has reported of its latest run, in its file of events.
import json { Json }
import time
import ./event { Action, Event, Kind, Problem, decode_line }
import ./plan { Plan, TaskId }

pub data Timing { start: Moment, took: time.Milliseconds } where took >= 0s
pub Timing is Json { took as "took_ms" }

// The latest news of one task. A finish has no timing if its start wasn't seen. The run's end
// leaves a report as it is, since a task that's cut off may yet finish.
pub type Report = unreported | running(since: Moment) | done(Timing?) | failed(Timing?)

fn Report.after(self, action: Action, at: Moment) -> Report {
  // If the clock was set back, there's no telling how long the task took.
  timing = if self is :running(start) and start <= at {
    some(Timing { start, took: at - start })
  } else {
    none
  }

  match action {
    :start => :running(at)
    :done => if self is :done(_) { self } else { :done(timing) }
    :failed => if self is :failed(_) { self } else { :failed(timing) }
  }
}

pub data SkippedLine { number: Int, problem: Problem }

// The times of the earliest and the latest event.
pub data Span { first: Moment, last: Moment }

// When a run began, and the number of the line that said so.
pub data Begin { at: Moment, line: Int }

// When a run ended, and the build's exit status.
pub data End { at: Moment, status: u8 }

pub type Journal {
  // There's one for each task of the plan.
  pub readonly reports: List<Report>,
  // For each task, the timing of every attempt that was done. Any of them may have been saved, so
  // they're how this run is told from the others in a history.
  pub readonly timings: List<List<Timing>>,
  pub readonly begin: Begin? = none,
  pub readonly end: End? = none,
  pub readonly span: Span? = none,
  pub readonly skipped_count: Int = 0,
  pub readonly last_skipped: SkippedLine? = none,
  // The names in this run's `begin` that aren't in the plan.
  pub readonly unlisted: Set<Text> = Set(),
  // Those that are. This is none if it has no names at all, which means every task.
  named: Set<TaskId>? = none,
  // The tasks that have a report. A file may hold many small runs of a large plan, so a new run
  // clears just these.
  reported: List<TaskId> = [],
  line_count: Int = 0,
  unfinished_line: List<u8> = [],
  // This run's whole lines. The file may be gone by the time that there's another plan.
  lines: List<u8> = [],
}
  claim @timings.size == @reports.size
  claim every id, report in @reports {
    if report is :done(some(timing)) { @timings[id].has(timing) }
  }
  claim every id, report in @reports {
    if report is :unreported { @timings[id].is_empty() } else { @reported.has(id) }
  }

pub fn Journal.new(plan: Plan) -> Journal {
  claim result.reports.size == plan.tasks.size
  claim every timings in result.timings { timings.is_empty() }

  Journal {
    reports: List.filled(plan.tasks.size, Report.unreported),
    timings: List.filled(plan.tasks.size, List<Timing>()),
  }
}

// Whether this run means to do the task.
pub fn Journal.is_needed(self, id: TaskId) -> Bool { @named?.has(id) else true }

pub fn Journal.first_unlisted(self) -> Str? {
  for name in @unlisted { return name }
  none
}

// The build may be on a machine whose clock is ahead, so a start can be later than `now`.
pub fn Journal.time_spent(self, id: TaskId, now: Moment) -> Duration? {
  match @reports[id] {
    :unreported => none
    :running(start) => {
      end = @end else return max(now - start, 0s)
      if start <= end.at { end.at - start } else { none }
    }
    :done(timing) | :failed(timing) => (try timing).took
  }
}

// What the same lines say of another plan's tasks.
pub fn Journal.against(self, plan: Plan) -> Journal {
  var journal = Journal.new(plan)
  if @begin is some(begin) {
    // If the first line is a `start`, it began the run only because of an `end` that wasn't kept.
    journal.line_count = begin.line - 1
    journal.begin_run(begin)
  }

  journal.add(plan, @lines)
  journal.add(plan, @unfinished_line)
  journal
}

// Takes the next bytes of the file. A line counts only once it has ended, since half of one could
// name a different task.
pub fn Journal.add(edit self, plan: Plan, bytes: [u8]) {
  // **No attempt is forgotten,** whatever the build reports after it, until a new run begins.
  claim @timings.size == old @timings.size
  claim (@begin is some(begin) and begin.line > old @line_count)
    or every id, timings in old @timings { timings.is_prefix_of(@timings[id]) }

  var rest = bytes
  while rest.find('\n') is some(end) {
    @unfinished_line.extend(rest[..end + 1])
    line = replace(edit @unfinished_line, [])
    rest = rest[end + 1..]
    @line_count += 1
    @add_line(plan, line) catch problem {
      @skipped_count += 1
      @last_skipped = SkippedLine { number: @line_count, problem }
    }

    @lines.extend(line)
  }

  @unfinished_line.extend(rest)
}

fn Journal.add_line(edit self, plan: Plan, line: [u8]) {
  text = decode_line(line)
  event = Event.parse(text) else return
  if @is_new_run(event.kind) { @begin_run(Begin { at: event.at, line: @line_count }) }
  @apply(plan, event)
}

// A `start` after the end begins a new run too, even if its task isn't listed.
fn Journal.is_new_run(self, kind: Kind) -> Bool {
  kind is :begin(_) or (kind is :report(:start, _) and @end is not none)
}

// Adds an event to the run that it belongs to.
fn Journal.apply(edit self, plan: Plan, event: Event) {
  claim @timings.size == old @timings.size, @begin == old @begin, @line_count == old @line_count
  claim every id, timings in old @timings { timings.is_prefix_of(@timings[id]) }

  match event.kind {
    :begin(names) => if not names.is_empty() { @need_only(plan, names) }
    :end(_) if @end is not none => return
    :end(status) => @end = End { at: event.at, status }
    :report(action, name) => {
      id = plan.find(name) else fail Problem.unknown_task
      @record(id, @reports[id].after(action, event.at))
    }
  }

  @widen_span(event.at)
}

// Nothing is kept of the run before, apart from how many lines it had.
fn Journal.begin_run(edit self, begin: Begin) {
  // **No task keeps anything of an earlier run.**
  claim @reports.size == old @reports.size
  claim every id, report in @reports { report is :unreported and @timings[id].is_empty() }
  claim @begin == some(begin) and @end is none and @line_count == old @line_count

  for id in @reported { (@reports[id], @timings[id]) = (:unreported, []) }

  self = Journal {
    reports: replace(edit @reports, []),
    timings: replace(edit @timings, []),
    begin,
    span: Span { first: begin.at, last: begin.at },
    line_count: @line_count,
  }
}

fn Journal.need_only(edit self, plan: Plan, names: [Str]) {
  var named = Set<TaskId>()
  for name in names {
    if plan.find(name) is some(id) { named.add(id) } else { @unlisted.add(name) }
  }

  @named = named
}

fn Journal.widen_span(edit self, at: Moment) {
  span = @span else Span { first: at, last: at }
  @span = Span { first: min(span.first, at), last: max(span.last, at) }
}

fn Journal.record(edit self, id: TaskId, report: Report) {
  proved require report is not :unreported

  if @reports[id] is :unreported { @reported.push(id) }
  if report is :done(some(timing)) and report != @reports[id] { @timings[id].push(timing) }
  @reports[id] = report
}
