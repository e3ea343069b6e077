// Files that go missing, go bad or are written a piece at a time.
import io
import system { FakeDisk }
import unix
import ../model { Build, DrawnEvent, DrawnList, DrawnMark, DrawnTask, FewWorkers }
import ../view { notice_time, refresh_period }
import ./screen { Example, Screen, compiler, saved_times }

with Fs, Disk, FileInfo, FileControl = FakeDisk.new()

// The build's lines go into a buffer, and after each step it writes some more of that.
type Happening =
  | report(DrawnEvent)
  | mark(DrawnMark)
  | bad_line
  | long_comment
  | new_build(is_new_file: Bool)
  | new_list(DrawnList)
  | bad_list(is_missing: Bool)
  | save
  | another_copy_saves
  | sort

// It holds back up to `held_back` bytes. If `is_unseen`, the next step comes before the next poll.
data Turn { happening: Happening, held_back: u8, is_unseen: Bool }

// Someone who has just begun to watch with the last good list, and has sorted it the same way.
fn Screen.newcomer(self, build: Build) -> Screen {
  var screen = Screen.watch(build.workers, @now, (100, 22), "good")
  if @app.rows.order is :by_overrun { screen.press("o") }
  screen
}

test "the build stays on the screen without its file, and a new file is a new build" {
  var screen = Screen.of(compiler, "1790 done parser\n")
  io.remove("events")
  screen.wait(1s)
  expect screen.shows("Waiting for events to appear") and screen.shows("1 done")
  Fs.write_file("events", "1801 start docs\n")
  screen.wait(1s)
  expect screen.shows("3 waiting  1 running  0 done") and not screen.shows("Waiting for")
}

test "the last lines count, though the build removes its file straight after them" {
  var screen =
    Screen.of(compiler, "1790 done parser\n1790 done core\n1790 done docs\n1790 start link\n")
  io.append_lines("events", "1799 done link\n")
  io.remove("events")
  screen.wait(1s)
  expect screen.lines()[0] == "Finished at 00:29:59"
  screen.press("s")
  expect saved_times("link") == [9s]
}

test "a file that can't be read is reported, and tried again" {
  var screen = Screen.of(compiler)
  io.append_lines("events", "1800 start docs\n")
  Fs.denied = ["events"]
  screen.wait(1s)
  expect screen.shows("Can't read the events")
  Fs.denied = []
  screen.wait(1s)
  expect screen.shows("1 running") and not screen.shows("Can't read")
}

test "a history that can't be read is reported, and the last one is kept" {
  var screen = Screen.of(compiler)
  Fs.write_file("history", "shopping list")
  screen.wait(1s)
  expect screen.shows("Can't read the history") and screen.shows("It should take 45s")
  io.remove("history")
  screen.wait(1s)
  expect not screen.shows("Can't read") and screen.shows("4 tasks are guesses")
}

test "each file has its own warning, which goes when that file is put right" {
  example = Example { list: "a:\nb: a", usual: [("a", 10m), ("b", 5m)], size: (100, 20) }
  var screen = Screen.of(example, "1800 begin a b new\noops\n")
  io.remove("events")
  Fs.write_file("history", "shopping list")
  screen.change_list("a: b\nb: a")
  expect screen.lines()[0] == "Finishes in 15m00s, at 00:45:00"
  [events, list, history, unlisted, skipped] = screen.warnings() else panic("there should be five")
  expect events == "Waiting for events to appear"
  expect list.starts_with("Keeping the last good list. tasks: these tasks need each other")
  expect history.starts_with("Can't read the history: history isn't a history: ")
  expect unlisted == "1 name in begin isn't listed: new"
  expect skipped == "1 event skipped. Line 2: expected TIME start|done|failed NAME"

  screen.change_list(example.list)
  expect screen.warnings() == [events, history, unlisted, skipped]

  io.remove("history")
  screen.poll()
  expect screen.warnings() == [events, unlisted, skipped]
  expect screen.lines()[0] == "Finishes in 1m00s, at 00:31:00 (2 tasks are guesses)"
}

test "the screen is the same whenever you began to watch" (
  tasks: List<DrawnTask>,
  turns: List<Turn>,
  last_list: DrawnList,
  workers: FewWorkers,
) {
  var build = Build.of(tasks, [], workers)
  var watcher = Screen.of_drawn(build)
  Fs.write_file("good", build.list())
  var buffer = List<u8>(), written = 0, is_list_good = true

  // However few turns are drawn, the list changes.
  last_turn = Turn { happening: :new_list(last_list), held_back: 0, is_unseen: false }
  for turn in turns.first_items(16) + [last_turn] {
    match turn.happening {
      :report(event) => buffer.extend(model.events_text(build.lines_of(event)))
      :mark(mark) => buffer.extend(build.take_step(:mark(mark)))
      :bad_line => buffer.extend("1 start é\r\n")
      // This is the same in every build, so two of them can differ only a long way from the end.
      :long_comment => buffer.extend("{"#".repeat(4200)}\n")
      :new_build(is_new_file) => {
        (buffer, written) = ([], 0)
        if is_new_file { io.remove("events") }
        if is_new_file and not turn.is_unseen { watcher.wait(refresh_period) }
      }
      :new_list(list) => {
        for file in ["tasks", "good"] { Fs.write_file(file, list.text()) }
        is_list_good = true
      }
      :bad_list(is_missing) => {
        // A good list that nobody saw can't be kept.
        watcher.wait(refresh_period)
        if is_missing { io.remove("tasks") } else { Fs.write_file("tasks", "t0: t0") }
        is_list_good = false
      }
      :save => {
        watcher.press("s")
        watcher.wait(notice_time)
      }
      :another_copy_saves => {
        var other = watcher.newcomer(build)
        other.press("s")
      }
      :sort => watcher.press("o")
    }

    written = max(written, buffer.size - turn.held_back % 16)
    Fs.write_file("events", buffer[..written])
    if turn.is_unseen { continue }

    watcher.wait(refresh_period)
    var newcomer = watcher.newcomer(build)
    if is_list_good {
      expect watcher.lines() == newcomer.lines()
      expect watcher.frame().runs() == newcomer.frame().runs()
    } else {
      expect watcher.shows("tasks: ") and watcher.names() == newcomer.names()
      expect watcher.app.forecast == newcomer.app.forecast
    }
  }
}
