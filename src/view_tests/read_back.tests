// Reads the screens of drawn builds back, and compares them with the slow model and each other.
import system { FakeDisk }
import unix
import ../app { App }
import ../model {
  Build, DrawnDay, DrawnEvent, DrawnFile, DrawnMark, DrawnStep, DrawnTask, FewWorkers, Outlook,
  Tick, read_length,
}
import ../states { State }
import ../view { notice_time }
import ./screen { Screen, down }

with Fs, Disk, FileInfo, FileControl = FakeDisk.new()

type Width = Int where 40 <= it <= 100

type Key = down | up | end | sort

table key_bytes(key: Key) -> Str {
  :down => down
  :up   => "\x1b[A"
  :end  => "\x1b[F"
  :sort => "o"
}

// Whether a wait is shown as no less than it is, and as less than a second more.
fn is_rounded_up(shown: Duration, time: Duration) -> Bool { time <= shown < time + 1s }

fn is_rounded_down(shown: Duration, time: Duration) -> Bool {
  shown <= time < shown + if time < 10s { 100ms } else { 1s }
}

fn read_clock(word: Str) -> Duration {
  [hours, minutes, seconds] = word.split(':').list() else panic("{word} isn't a time of day")
  read_length("{hours}h{minutes}m{seconds}s")
}

fn expect_headline(line: Str, app: App, has_started: Bool) {
  forecast = app.forecast
  (sentence, note) = line.cut_text(" (")
  guesses = List.filled_by(forecast.states.size, id => id).count(id => {
    forecast.states[id] is :waiting | :running and forecast.estimates[id].is_guess
  })

  expect note?.words().first()?.to_int() == if guesses == 0 { none } else { some(guesses) }
  expect sentence.starts_with("Failed.") == forecast.states.has(:failed)

  is_over = not forecast.states.any(state => state is :waiting | :running)
  words = sentence.replace(",", "").replace("Failed. The rest ends", "Finishes")
  match words.words().list() {
    ["Not", "started.", "It", "should", "take", wait] => {
      expect not has_started and is_rounded_up(read_length(wait), forecast.time_left)
    }
    ["Finishes", "in", wait, "at", clock] => {
      expect has_started and forecast.time_left > 0s
      expect is_rounded_up(read_length(wait), forecast.time_left)
      expect is_rounded_up(read_clock(clock), forecast.now + forecast.time_left - Moment.epoch())
    }
    ["Finishes", "at", "any", "moment"] => expect not is_over and forecast.time_left == 0s
    ["Finished", "at", _] | ["Failed.", "It", "ended", "at", _] => expect is_over
    else => panic("unknown headline: {line}")
  }
}

fn expect_chain(lines: [Text], app: App) {
  chain = app.forecast.chain
  line = lines.first_where(each => each.starts_with("◆ Longest chain")) else {
    expect chain.tasks.is_empty()
    return
  }

  (heading, names) = line.cut(':')
  expect is_rounded_up(read_length(heading.words().list()[3]), chain.length)

  queueing = app.forecast.usual.time_left - chain.length
  match heading.words().get(4) {
    some(word) => expect is_rounded_down(read_length(word.trim_prefix("(+")), queueing)
    none => expect queueing < 1s
  }

  expect names?.trim()
    == app.forecast.marked.map(id => app.list.plan.tasks[id].name).join(" → ")[..]
}

// Returns the task whose row this is.
fn expect_row(line: Str, app: App, paced: [Outlook]) -> Size {
  forecast = app.forecast
  words = line.trim_prefix("◆").trim_chars(" ").replace("┃", "").words().map(word => copy word)
  id = app.list.plan.find(words[0]) else panic("unknown row: {line}")
  expect line.starts_with("◆") == forecast.marked.has(id)
  expect words[1..].join("_").starts_with("{forecast.standings[id].name}_")
  expect words.has("guess") == forecast.estimates[id].is_guess
  expect words[2].chars.all(char => char is '━' | '═' | '·') == (forecast.states[id] is :running)

  estimate = words.last_where(word => not word.starts_with("+")) else panic("it has a state")
  expect is_rounded_down(read_length(estimate), forecast.estimates[id].time)
  if forecast.states[id] is :waiting {
    start = if words[2] == "up" { 0s } else { read_length(words[4]) }
    expect is_rounded_up(start, paced[id].start)
  }

  id
}

fn Screen.expect_ending(edit self, build: Build, end: Moment) {
  headline = @lines()[0]
  rest = headline.strip_prefix("{build.verdict()} ") else panic("wrong headline: {headline}")
  (clock, status) = rest.cut_text(", with status ")
  expect is_rounded_up(read_clock(clock), end - Moment.epoch())
  expect status?.to_int() == if build.status == 0 { none } else { some(build.status) }

  is_green = @frame().runs()[..2].any(row => row.any(run => run.style.color == :green))
  expect is_green == (build.verdict() == "Finished at")

  from = build.began else build.lines.map(line => line.at).min() else end
  expect is_rounded_down(read_length(@elapsed()), max(end - from, 0s))
}

// Reads the screen back, as a person would.
fn Screen.expect_forecast(edit self, build: Build) {
  lines = @lines()
  expect @app.forecast.now == @now
  outlooks = build.outlooks(@now)
  expect @app.forecast.time_left == build.wait(@now)
  if build.ended is some(end) {
    @expect_ending(build, end)
  } else {
    expect_headline(lines[0], @app, build.began is not none or not build.lines.is_empty())
  }

  expect_chain(lines, @app)

  counts = [State.waiting, :running, :done, :failed, :blocked].map(state => {
    "{@app.forecast.states.count(each => each == state)} {state}"
  })

  pace = build.pace(outlooks)
  has_pace = pace != 100 and outlooks.any(outlook => outlook.state is :waiting | :running)
  paced = build.paced_outlooks(@now)

  // Whatever the pace's line says of the finish is true.
  (time_left, at_pace) = (@app.forecast.time_left, model.time_left(paced))
  match @pace_line() {
    none => expect not has_pace
    some(:pace(shown)) => expect has_pace and shown == pace and time_left == at_pace
    some(:chain(shown)) => {
      expect has_pace and shown == pace and time_left == @app.forecast.chain.length > at_pace
    }
  }

  count_line = lines[if has_pace { 3 } else { 2 }]
  expect count_line.starts_with(counts.join("  "))
    and count_line.contains(" {build.workers} worker")

  (_, room) = @split_at_list()
  shown = room.filter(line => not line.is_blank()).map(line => expect_row(line, @app, paced))
  expect Set.of(shown).size == shown.size
  expect shown.size == min(build.tasks.size, room.size)
}

// What can't be done without: the words above the list, apart from the chain's line, and for each
// row its ◆, name, state, bar and estimate.
fn Screen.essentials(edit self) -> List<Text> {
  (above, rows) = @split_at_list()
  sentences = above.filter(line => not ["█", "░", "◆", "─"].any(mark => line.contains(mark)))
  var found: List<Text> = [sentences.join(" ").words().list().join(" ")]
  for line in rows[..@app.list.plan.tasks.size] {
    words = line.trim_prefix("◆").words().list()
    has_bar = words[2].chars.all(char => char is '━' | '═' | '·')
    estimate = words.last_where(word => not word.starts_with("+")) else panic("it has a state")
    label_end = if words[1] is "not" | "cut" { 3 } else { 2 }
    named = words[..label_end]
    found.push("{(line.starts_with("◆"), named, has_bar, words.has("guess"), estimate)}")
  }

  found
}

test "the screen shows what the forecast holds" (
  tasks: List<DrawnTask>,
  steps: List<(DrawnEvent, Key?)>,
  workers: FewWorkers,
  ticks: Tick,
  is_small: Bool,
) {
  var build = Build.of(tasks, [], workers)
  size = if is_small { (100, 11) } else { (120, 20) }
  var screen = Screen.of_drawn(build, now: model.moment(ticks), size: size)
  screen.expect_forecast(build)
  for (event, key) in steps.first_items(8) {
    lines = build.lines_of(event)
    build.lines.extend(lines)
    screen.add_events(model.events_text(lines), wait: 1s)
    if key is some(pressed) { screen.press(key_bytes(pressed)) }
    screen.expect_forecast(build)
  }
}

test "the screen shows the forecast as runs begin and end" (
  tasks: List<DrawnTask>,
  file: DrawnFile,
  has_begin: Bool,
  workers: FewWorkers,
) {
  var build = Build.of(tasks, [], workers)
  var screen = Screen.of_drawn(build)
  for step in file.steps()[if has_begin { 0 } else { 1 }..] {
    screen.add_events(build.take_step(step), wait: 1s)
    screen.expect_forecast(build)
  }
}

test "the screen shows the forecast on slow days and quick ones, before and after a save" (
  day: DrawnDay,
  steps: List<DrawnStep>,
  workers: FewWorkers,
  width: Width,
) {
  var build = day.build(workers)
  var screen = Screen.of_drawn(build, model.events_text(build.lines))
  screen.expect_forecast(build)
  for step in steps.first_items(3) {
    screen.add_events(build.take_step(step), wait: 1s)
    screen.expect_forecast(build)
  }

  screen.press("s")
  screen.wait(notice_time)
  screen.expect_forecast(build)

  screen.session.resize((200, 30))
  wide = screen.essentials()
  screen.session.resize((width, 30))
  expect screen.essentials() == wide
}

test "from 40 columns up, a screen says all that matters on a wide one" (
  tasks: List<DrawnTask>,
  events: List<DrawnEvent>,
  workers: FewWorkers,
  width: Width,
  is_by_overrun: Bool,
  mark: DrawnMark,
) {
  var build = Build.of(tasks, events, workers)
  var screen = Screen.of_drawn(
    build,
    "{model.events_text(build.lines)}oops\n",
    now: model.moment(6),
    size: (200, 30),
  )
  if is_by_overrun { screen.press("o") }
  wide = screen.essentials()
  screen.session.resize((width, 30))
  expect screen.essentials() == wide

  screen.add_events(build.take_step(:mark(mark)))
  narrow = screen.essentials()
  screen.session.resize((200, 30))
  expect screen.essentials() == narrow
}
