// Runs the view with no terminal, on a fake disk, and reads its screen.
import io
import system { FakeDisk }
import unix
import zone { Zone }
import extra/term_ui as ui
import extra/tui
import ../app { App, Setup }
import ../history { History }
import ../history_file { HistoryFile }
import ../model { Build }
import ../plan_file { PlanFile }
import ../samples { history_of }
import ../view { refresh_period }

with Fs, Disk, FileInfo, FileControl = FakeDisk.new()

pub data Screen { app: App, session: ui.Session, now: Moment }

// Every example begins to be watched at this moment, which is 00:30:00.
const example_time = Moment.from_seconds(1800)

// A list of tasks and their usual times, on a screen of so many columns and rows.
pub data Example {
  list: Text,
  usual: List<(Text, Duration)> = [],
  workers: Int = 2,
  size: (Int, Int) = (80, 14),
}

// Nothing is known of link, so it's guessed to take 15s.
pub const compiler = Example {
  list: "parser:\ncore: parser\ndocs:\nlink: core docs",
  usual: [("parser", 10s), ("core", 20s), ("docs", 15s)],
}

pub fn Example.write(self, events: Str) { write_files(@list, history_of(@usual), events) }

fn write_files(list: Str, history: History, events: Str) {
  run_as_written()
  Fs.write_file("tasks", list)
  Fs.write_file("history", history.to_json())
  Fs.write_file("events", events)
}

pub fn Screen.of(example: Example, events: Str = "") -> Screen {
  example.write(events)
  Screen.watch(example.workers, example_time, example.size)
}

// A drawn build is on the model's clock, which begins at second 0.
pub fn Screen.of_drawn(
  build: Build,
  events: Str = "",
  now: Moment = Moment.epoch(),
  size: (Int, Int) = (100, 22),
) -> Screen {
  write_files(build.list(), build.history(), events)
  Screen.watch(build.workers, now, size)
}

// Watches the files that are already there, as another copy of the program would.
pub fn Screen.watch(
  workers: Int = 2,
  now: Moment = example_time,
  size: (Int, Int) = (80, 14),
  list: Path = "tasks",
  events: Path = "events",
) -> Screen {
  setup = Setup { workers, zone: Zone.new_utc(), events_file: events, logs_folder: "logs" }
  var screen = Screen {
    app: App.new(setup, PlanFile.open(list), HistoryFile.open("history"), now),
    session: ui.Session.new(size),
    now,
  }

  _ = screen.frame()
  screen
}

// Time, files and keys

// Moves the clock on, and lets the screen refresh.
pub fn Screen.wait(edit self, time: Duration) {
  @now += time
  @session.advance(max(time, refresh_period))
  _ = @frame()
}

// Lets the screen refresh, with the clock held still.
pub fn Screen.poll(edit self) { @wait(0s) }

// The screen reads these lines after the wait, if one is given, and otherwise at once.
pub fn Screen.add_events(edit self, events: Str, wait: Duration = 0s) {
  io.append_lines("events", events)
  @wait(wait)
}

// The screen reads this at once.
pub fn Screen.change_list(edit self, list: Str) {
  Fs.write_file("tasks", list)
  @poll()
}

pub const down = "\x1b[B"

pub fn Screen.press(edit self, keys: Str) {
  @session.send_keys(keys)
  _ = @frame()
}

// Reading the screen

pub fn Screen.frame(edit self) -> tui.Frame {
  @session.render((edit provider) => with ui.View = edit provider { view.show(edit @app, @now) })
}

pub fn Screen.lines(edit self) -> List<Text> {
  @frame().text().lines().map(line => copy line.trim())
}

pub fn Screen.shows(edit self, text: Str) -> Bool { @frame().text().contains(text) }

pub fn Screen.elapsed(edit self) -> Text { @lines()[1].words().last() else panic("there's a bar") }

// What the screen says sets the finish, with the pace's number.
pub type PaceLine = pace(Int) | chain(Int)

// This is none if the screen says nothing of the pace.
pub fn Screen.pace_line(edit self) -> PaceLine? {
  lines = @lines()
  line = try lines.first_where(each => each.contains("Forecast") or each.contains("%"))
  (before, after) = line.cut_text("% of the usual times")
  if before.strip_prefix("Forecast at ")?.to_int() is some(pace) and after == "" {
    return PaceLine.pace(pace)
  }

  pace = before.strip_prefix("Pace is ")?.to_int() else panic("unknown pace: {line}")
  expect after == ", but the longest chain sets the finish"
  PaceLine.chain(pace)
}

// The pace, of a screen that mustn't say that the chain sets its finish.
pub fn Screen.pace(edit self) -> Int? {
  :pace(pace) = try @pace_line() else panic("the chain sets the finish")
  pace
}

// Returns the lines above the list's heading, and those below it but for the last, which is help.
pub fn Screen.split_at_list(edit self) -> (List<Text>, List<Text>) {
  lines = @lines()
  heading = lines.find_where(line => line.starts_with("Task")) else panic("there's no list")
  (copy lines[..heading], copy lines[heading + 1..lines.size - 1])
}

// Returns the lines between the chain's and the rule above the list.
pub fn Screen.warnings(edit self) -> List<Text> {
  (above, _) = @split_at_list()
  chain = above.find_where(line => line.starts_with("◆")) else panic("there's no chain")
  copy above[chain + 1..above.size - 1]
}

// Returns the rows of the list, with single spaces between their words.
pub fn Screen.rows(edit self) -> List<Text> {
  (_, below) = @split_at_list()
  below.first_items(@app.list.plan.tasks.size).map(line => line.words().list().join(" "))
}

// Returns what follows a task's name in its row, with single spaces between the words.
pub fn Screen.row_of(edit self, name: Str) -> Text {
  for line in @lines() {
    words = line.trim_prefix("◆").words().list()
    if words.first() == name { return words[1..].join(" ") }
  }

  panic("{name} has no row")
}

pub fn Screen.names(self) -> List<Text> { @app.rows.tasks.map(id => @app.list.plan.tasks[id].name) }

pub fn Screen.selection(edit self) -> Text { ui.highlighted_text(@frame()) }

pub fn saved_times(name: Str) -> List<Duration> {
  history_file.load("history").of_task(name).map(timing => timing.took)
}
