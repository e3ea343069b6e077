// A list of tasks that changes while it's watched.
import io
import system { FakeDisk }
import unix
import ../model { Build, DrawnEvent, DrawnList, DrawnTask, Tick }
import ../states { State }
import ../view { refresh_period }
import ./screen { Example, Screen, down, saved_times }

with Fs, Disk, FileInfo, FileControl = FakeDisk.new()

// The user moves down so many rows and may press Enter. Then the files change, and the screen hears
// of that at its next refresh, or else in a save.
data Move { rows: Tick, is_enter: Bool, list: DrawnList?, event: DrawnEvent?, is_saved: Bool }

// The next build has `new` in place of `old`.
fn switch_branches() -> Screen {
  var screen =
    Screen.of(Example { list: "a:\nold:", usual: [("a", 60s), ("old", 600s), ("new", 300s)] })
  expect screen.lines()[0] == "Not started. It should take 10m00s"
  Fs.write_file("events", "1640 start a\n1700 done a\n1700 start new\n")
  screen.change_list("a:\nnew: a")
  screen
}

fn Screen.state_of(self, name: Str) -> State? {
  @app.forecast.states[try @app.list.plan.find(name)]
}

test "a new build is forecast from its new list" {
  var screen = switch_branches()
  expect screen.lines()[0] == "Finishes in 3m20s, at 00:33:20"
  expect screen.shows("0 waiting  1 running  1 done")
  expect screen.lines()[3] == "◆ Longest chain 3m20s: new"
  expect screen.names() == ["new", "a"] and not screen.shows("skipped")
}

test "lines that were skipped count against a new list, even once their file has gone" {
  var screen =
    Screen.of(Example { list: "a:" }, "100 start a\n110 done a\n110 start b\n130 done b\n")
  expect screen.shows("2 events skipped")
  io.remove("events")
  screen.wait(1s)
  Fs.write_file("tasks", "b: a\na:")

  // A save doesn't wait for the screen to notice.
  if each(true, false) {
    screen.wait(1s)
    expect screen.shows("2 done") and not screen.shows("skipped")
  }

  screen.press("s")
  expect saved_times("a") == [10s] and saved_times("b") == [20s]
}

test "a failure of a task that isn't listed changes the headline only once it's listed" {
  events = "1780 start a\n1790 done a\n1795 failed gone\n"
  var screen = Screen.of(Example { list: "a:", size: (100, 14) }, events)
  expect screen.lines()[0] == "Finished at 00:29:50" and screen.shows("1 event skipped")
  screen.change_list("a:\ngone:")
  expect screen.lines()[0] == "Failed. It ended at 00:29:55" and not screen.shows("skipped")
}

test "a bad list is reported, and the build is followed by the last good one" {
  var screen = switch_branches()
  screen.change_list("a: new\nnew: a")
  expect screen.shows("tasks: these tasks need each other") and screen.shows("1 running")
  screen.add_events("1801 done new\n", wait: 1s)
  expect screen.lines()[0] == "Finished at 00:30:01" and screen.shows("2 done")
  expect screen.shows("need each other")
  screen.change_list("a:\nnew: a")
  expect screen.shows("2 done") and not screen.shows("need each other")
}

test "a long cycle leaves room for the build" {
  var screen = switch_branches()
  screen.change_list(List.filled_by(500, id => "t{id}: t{(id + 1) % 500}\n").join(""))
  expect screen.shows("need each other") and screen.shows("…")
  expect screen.selection().contains("new")
}

test "an open output keeps to its task, and closes if that's dropped" {
  var screen = switch_branches()
  Fs.write_file("logs/new.log", "one\n")
  screen.press("\r")
  screen.change_list("first:\na:\nnew: a")
  Fs.write_file("logs/new.log", "one\ntwo\n")
  screen.wait(1s)
  expect screen.shows("1 waiting") and screen.shows("new (running)") and screen.shows("│two")

  screen.change_list("first:\na:")
  expect screen.app.output is none and screen.app.rows.selected == 0
  expect screen.selection().contains("first")
  expect screen.shows("1 waiting  0 running  1 done") and screen.shows("1 event skipped")
}

test "an output that's scrolled stays where it is as the list changes" {
  var screen = switch_branches()
  Fs.write_file("logs/new.log", "first page\n{"page\n".repeat(50)}")
  screen.press("\r")
  screen.press("\x1b[H")
  screen.change_list(each("first:\nnew:", "oops"))
  expect screen.shows("first page")
}

test "the selection is on the last row if its task changes state and its own row is gone" {
  var screen = Screen.of(Example { list: "a:\nb:\nc:\nd:" })
  screen.press(down.repeat(3))
  io.append_lines("events", "1800 start d\n")
  screen.change_list("a:\nd:")
  expect screen.names() == ["d", "a"] and screen.app.rows.selected == 1
}

test "the top row is selected if an output's task is dropped, though another was selected" {
  var screen = Screen.of(Example { list: "a:\nb:\nc:" })
  screen.press("{down}\r")
  screen.add_events("1800 start b\n", wait: 1s)
  expect screen.shows("b (running)") and screen.names()[screen.app.rows.selected] == "a"
  screen.change_list("c:\na:")
  expect screen.app.output is none and screen.app.rows.selected == 0
}

test "the selection and an open output keep to their tasks, whatever the list becomes" (
  moves: List<Move>,
) {
  build = Build.of(List.filled(8, DrawnTask { picks: [], saved: [], has_history: false }), [], 2)
  var screen = Screen.of(Example { list: build.list() }), open: Text? = none
  for number in 0..16 { Fs.write_file("logs/t{number}.log", "from t{number}.") }
  for move in moves.first_items(6) {
    screen.press(down.repeat(move.rows))
    row = screen.app.rows.selected
    name = screen.names()[row]
    state = screen.state_of(name)
    if move.is_enter {
      screen.press("\r")
      open = if open is none { name } else { none }
    }

    if move.list is some(list) { Fs.write_file("tasks", list.text()) }
    if move.event is some(event) {
      io.append_lines("events", model.events_text(build.lines_of(event)))
    }

    if move.is_saved { screen.press("s") } else { screen.wait(refresh_period) }

    names = Screen.watch(now: screen.now).names()
    is_closed = open is some(task) and not names.has(task)
    if is_closed { open = none }
    expect screen.names() == names
    if is_closed or row == 0 or not names.has(name) {
      expect screen.app.rows.selected == 0
    } else if screen.state_of(name) == state {
      expect names[screen.app.rows.selected] == name
    } else {
      expect screen.app.rows.selected == min(row, names.size - 1)
    }

    expect screen.shows("Task") == (open is none)
    if open is some(task) {
      expect screen.shows("{task} (") and screen.shows("from {task}.")
    }
  }
}
