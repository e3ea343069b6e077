// Drawn builds, and a slow, plain forecast for them. It's written from NOTES.md, and must share no
// code with the real one.
import ./history { History }
import ./journal { Timing }
import ./plan { Plan, Task }
import ./states { Standing, State }

// Each pick chooses one of the tasks above this one. The timings are drawn from the same few times
// as the events, so that some of them are this run's.
pub data DrawnTask { picks: List<u8>, saved: List<(Tick, Tick)>, has_history: Bool }

pub type Action = start | done | failed

// An attempt is a start and then a finish, which two lone lines would seldom make.
pub type DrawnEvent = line(task: u8, Action, Tick) | attempt(task: u8, start: Tick, took: Tick)

// A begin names the tasks whose bits are clear in `left_out`, and some of those may not be listed.
pub type DrawnMark = begin(Tick, left_out: u16?) | good_end(Tick) | end(Tick, status: u8)
pub type DrawnStep = event(DrawnEvent) | mark(DrawnMark)

// There are few of these, so that ties are common.
pub type Tick = Int where 0 <= it <= 12
pub type FewWorkers = Int where 1 <= it <= 4

pub data Line { task: Size, action: Action, at: Moment }

// `lines` and the fields after `workers` are of the latest run.
pub data Build {
  tasks: List<Task>,
  saved: List<List<Timing>>,
  lines: List<Line>,
  workers: Int,
  began: Moment? = none,
  names: List<Size> = [],
  ended: Moment? = none,
  status: Int = 0,
}

// A tick isn't a whole number of seconds, so that the screen has to round.
pub const tick = 1250ms

pub fn moment(ticks: Int) -> Moment { Moment.epoch() + tick * ticks }

// A build has from four to twelve tasks, since smaller ones seldom wait for a worker.
pub fn Build.of(drawn: [DrawnTask], events: [DrawnEvent], workers: FewWorkers) -> Build {
  var build = Build { tasks: [], saved: [], lines: [], workers }
  for id in 0..drawn.size.clamp(4, 12) {
    task = drawn.get(id) else DrawnTask { picks: [], saved: [], has_history: false }
    needs = if id == 0 { [] } else { task.picks.first_items(2).map(pick => Size(pick % id)) }
    build.tasks.push(Task { name: "t{id}", needs })
    saved = task.saved.map(((start, took)) => Timing { start: moment(start), took: tick * took })
    build.saved.push(if task.has_history { saved } else { [] })
  }

  for event in events { build.lines.extend(build.lines_of(event)) }
  build
}

// A build that's far enough along to have a pace, which drawn events would seldom make. Its first
// three tasks are done, and each of them usually takes about 20 to 30 seconds.
pub data DrawnDay { tasks: List<DrawnTask>, done: [(Tick, Tick); 3], slowness: Tick }

pub fn DrawnDay.build(self, workers: FewWorkers) -> Build {
  var build = Build.of(@tasks, [], workers)
  for id, (usual, took) in @done {
    build.saved[id] = [Timing { start: moment(-100), took: tick * (15 + usual) }]
    build.lines.push(Line { task: id, action: :start, at: moment(0) })
    build.lines.push(Line { task: id, action: :done, at: moment(took + @slowness * @slowness) })
  }

  build
}

pub fn Build.lines_of(self, event: DrawnEvent) -> List<Line> {
  match event {
    :line(task, action, at) => [Line { task: task % @tasks.size, action, at: moment(at) }]
    :attempt(task, start, took) => [
      Line { task: task % @tasks.size, action: :start, at: moment(start) },
      Line { task: task % @tasks.size, action: :done, at: moment(start + took) },
    ]
  }
}

// Returns what the step adds to the file.
pub fn Build.take_step(edit self, step: DrawnStep) -> Text {
  match step {
    :event(event) => {
      lines = @lines_of(event)
      if @ended is not none and lines[0].action is :start { @begin(lines[0].at, []) }
      @lines.extend(lines)
      events_text(lines)
    }
    :mark(:begin(at, left_out)) => {
      bits = left_out else 0xffff
      @begin(moment(at), List.filled_by(12, id => Size(id)).filter(id => ((bits >> id) & 1) == 0))
      "{moment(at)} begin{@names.map(id => " t{id}").join("")}\n"
    }
    :mark(:good_end(at)) => @take_step(:mark(:end(at, 0)))
    :mark(:end(at, status)) => {
      if @ended is none { (@ended, @status) = (moment(at), status) }
      "{moment(at)} end {status}\n"
    }
  }
}

fn Build.begin(edit self, at: Moment, take names: List<Size>) {
  self = Build { tasks: @tasks, saved: @saved, lines: [], workers: @workers, began: at, names }
}

// A partial run that gets some way, which lone steps would seldom make, and then anything at all.
pub data DrawnFile { at: Tick, left_out: u16, events: List<DrawnEvent>, rest: List<DrawnStep> }

pub fn DrawnFile.steps(self) -> List<DrawnStep> {
  var steps: List<DrawnStep> = [:mark(:begin(@at, @left_out))]
  for event in @events.first_items(5) { steps.push(:event(event)) }
  steps + @rest.first_items(5)
}

pub fn Build.list(self) -> Text {
  @tasks.map(task => "{task.name}:{task.needs.map(need => " t{need}").join("")}\n").join("")
}

// Another branch's list. It has some of a drawn build's names, in other places.
pub data DrawnList { tasks: List<DrawnTask>, shift: u8, is_reversed: Bool }

pub fn DrawnList.text(self) -> Text {
  tasks = Build.of(@tasks, [], 1).tasks
  names = List.filled_by(tasks.size, id => "t{id + @shift % 4}")
  var lines = List.filled_by(tasks.size, id => {
    "{names[id]}: {tasks[id].needs.map(need => names[need]).join(" ")}\n"
  })

  if @is_reversed { lines.reverse() }
  lines.join("")
}

pub fn Build.plan(self) -> Plan {
  Plan.parse(@list()) catch e { panic("{e}") }
}

pub fn Build.history(self) -> History {
  var history = History.new()
  for id, task in @tasks { history.timings[task.name] = @saved[id] }
  history
}

pub fn events_text(lines: [Line]) -> Text {
  lines.map(line => "{F64(line.at.ms()) / 1000.0} {line.action} t{line.task}\n").join("")
}

// What the model expects of one task.
pub data Outlook {
  state: State,
  estimate: Duration,
  is_guess: Bool,
  left: Duration,
  start: Duration = 0s,
}

// Each task is expected to take that percentage of its estimate.
pub fn Build.outlooks(self, now: Moment, percent: Int = 100) -> List<Outlook> {
  ids = List.filled_by(@tasks.size, id => Size(id))
  usual = ids.map(id => {
    earlier = @saved[id].filter(timing => not @attempts(id).has(some(timing)))
    middle(earlier.last_items(5).map(timing => timing.took))
  })

  so_far = ids.filter(id => @state(id) is :done).filter_map(id => (try @attempts(id).last())?.took)
  guess = middle(usual.filter_map(time => time)) else middle(so_far) else 30s

  var outlooks = ids.map(id => {
    (state, estimate) = (@state(id), usual[id] else guess)
    whole = estimate * percent / 100
    left = match (state, @lines_about(id).last()) {
      (:waiting, _) => whole
      (:running, some(line)) => (line.at + whole - now).clamp(0s, whole)
      else => 0s
    }

    Outlook { state, estimate, is_guess: usual[id] is none, left }
  })

  @set_starts(edit outlooks)

  // A task that isn't needed is passed as soon as its prerequisites end.
  for id in ids.filter(id => @is_left_out(id)) {
    outlooks[id].start = time_left(@needs(id).map(need => outlooks[need]))
  }

  outlooks
}

fn middle(times: [Duration]) -> Duration? { times.sorted().get(times.size / 2) }

fn Build.lines_about(self, id: Size) -> List<Line> { @lines.filter(line => line.task == id) }

fn Build.is_left_out(self, id: Size) -> Bool {
  not @names.is_empty() and not @names.has(id) and @lines_about(id).is_empty()
}

// A task's prerequisites, with those of each one that isn't needed in its place.
fn Build.needs(self, id: Size) -> List<Size> {
  @tasks[id].needs.flat_map(need => if @is_left_out(need) { @needs(need) } else { [need] })
}

pub fn Build.blocker(self, id: Size) -> Size? {
  @needs(id).first_where(need => @standing(need) is :failed | :cut_off | :blocked)
}

pub fn Build.standing(self, id: Size) -> Standing {
  match @lines_about(id).last()?.action {
    some(:start) => if @ended is none { :running } else { :cut_off }
    some(:done) => :done
    some(:failed) => :failed
    none if @is_left_out(id) => :not_needed
    none if @blocker(id) is not none => :blocked
    none if @ended is none => :waiting
    none => if @status == 0 { :not_needed } else { :not_run }
  }
}

fn Build.state(self, id: Size) -> State {
  match @standing(id) {
    :waiting => :waiting
    :running => :running
    :done | :not_needed => :done
    :failed | :cut_off => :failed
    :blocked | :not_run => :blocked
  }
}

// How the headline begins, once nothing is left.
pub fn Build.verdict(self) -> Str {
  standings = List.filled_by(@tasks.size, id => @standing(id))
  if standings.has(:failed) { return "Failed. It ended at" }
  if @status != 0 or standings.has(:cut_off) { "Stopped at" } else { "Finished at" }
}

// Has an item for each time that the task became done, with its timing if there is one.
fn Build.attempts(self, id: Size) -> List<Timing?> {
  lines = @lines_about(id)
  var attempts = List<Timing?>()
  for at, line in lines {
    if line.action is not :done { continue }
    match lines.get(at - 1) {
      some(Line { action: :done, .. }) => {}
      some(Line { action: :start, at: start, .. }) if start <= line.at => {
        attempts.push(Timing { start, took: line.at - start })
      }
      else => attempts.push(none)
    }
  }

  attempts
}

fn Build.set_starts(self, edit outlooks: [Outlook]) {
  ids = List.filled_by(@tasks.size, id => Size(id))
  var waiting = ids.filter(id => outlooks[id].state is :waiting)
  var running = ids.filter(id => outlooks[id].state is :running), now = 0s
  while not waiting.is_empty() {
    ready = waiting.filter(id => {
      @needs(id).all(need => not waiting.has(need) and not running.has(need))
    })

    if running.size < @workers and ready.min() is some(next) {
      outlooks[next].start = now
      waiting.retain(id => id != next)
      running.push(next)
    } else {
      ends = running.map(id => (outlooks[id].start + outlooks[id].left, id))
      (end, first) = ends.min() else panic("something is running")
      now = end
      running.retain(id => id != first)
    }
  }
}

pub fn time_left(outlooks: [Outlook]) -> Duration {
  outlooks.map(task => task.start + task.left).max() else 0s
}

// This counts up from 50%, for as long as the tasks took at least half a percent more.
pub fn Build.pace(self, outlooks: [Outlook]) -> Int {
  var count = 0, took = 0s, usual = 0s
  for id, outlook in outlooks {
    if outlook.state is not :done or outlook.is_guess { continue }
    some(some(timing)) = @attempts(id).last() else continue
    (count, took, usual) = (count + 1, took + timing.took, usual + outlook.estimate)
  }

  if count < 3 or usual < 60s { return 100 }
  var percent = 50
  while percent < 400 and took * 1000 >= usual * (percent * 10 + 5) { percent += 1 }
  percent
}

// A slow day is played out afresh, and any other is the usual one scaled.
pub fn Build.paced_outlooks(self, now: Moment) -> List<Outlook> {
  usual = @outlooks(now)
  pace = @pace(usual)
  if pace > 100 { return @outlooks(now, pace) }
  usual.map(task => Outlook {
    ..task,
    start: task.start * pace / 100,
    left: task.left * pace / 100,
  })
}

// The time left at this run's pace, unless some chain of estimates is longer.
pub fn Build.wait(self, now: Moment) -> Duration {
  outlooks = @outlooks(now)
  var wait = time_left(@paced_outlooks(now))
  for id in 0..outlooks.size { wait = max(wait, @chain_to(outlooks, id)) }
  wait
}

// The length of the longest remaining chain that ends with this task.
pub fn Build.chain_to(self, outlooks: [Outlook], id: Size) -> Duration {
  if outlooks[id].state is not :waiting { return outlooks[id].left }
  outlooks[id].left + (@needs(id).map(need => @chain_to(outlooks, need)).max() else 0s)
}

// Every remaining chain that ends with this task and begins with one that waits for nothing, in the
// order of the prerequisites.
fn Build.chains_to(self, outlooks: [Outlook], id: Size) -> List<List<Size>> {
  if outlooks[id].state is not :waiting | :running { return [] }
  needs = if outlooks[id].state is :waiting { @needs(id) } else { [] }
  before = needs.flat_map(need => @chains_to(outlooks, need))
  if before.is_empty() { [[id]] } else { before.map(chain => chain + [id]) }
}

// Of the longest chains, those whose first task is the most overdue, and of those the first.
pub fn Build.marked_chain(self, now: Moment) -> List<Size> {
  outlooks = @outlooks(now)
  chains = List.filled_by(@tasks.size, id => Size(id)).flat_map(id => @chains_to(outlooks, id))
  ranked = chains.sorted_by(chain => {
    overdue = match @lines_about(chain[0]).last() {
      some(start) => max(now - start.at - outlooks[chain[0]].estimate, 0s)
      none => 0s
    }

    (-chain.sum(id => outlooks[id].left.ms()), -overdue)
  })

  ranked.first() else []
}

// Reads a length as the screen shows it, such as 2.5s or 1m05s.
pub fn read_length(word: Str) -> Duration {
  var total = 0s, rest = word
  for (letter, unit) in [(u8('h'), 1h), (u8('m'), 1m), (u8('s'), 1s)] {
    (number, some(after)) = rest.cut(letter) else continue
    (whole, tenths) = number.cut('.')
    total += unit * (whole.to_int() else panic("{word} isn't a length"))
    total += unit / 10 * (tenths?.to_int() else 0)
    rest = after
  }

  expect rest.is_empty()
  total
}
