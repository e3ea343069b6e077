// A Session runs the view with no terminal.
import io
import system { FakeDisk }
import unix
import zone { Zone }
import extra/tui
import ./app { Setup }
import ./history { History }
import ./journal { Timing }
import ./plan { Plan }

with Fs, Disk, FileInfo, FileControl = FakeDisk.new()

type Screen { app: App, session: ui.Session, now: Moment }

// Watches a build with two workers, at 00:01:40. Nothing is known of link.
fn Screen.new(events: Str, workers: Int = 2) -> Screen {
  run_as_written()
  Fs.write_file("events", events)
  var history = History.new()
  for (name, took) in [("parser", 10s), ("core", 20s), ("docs", 15s)] {
    history.timings[name] = [Timing { start: Moment.epoch(), took }]
  }

  setup = Setup { workers, zone: Zone.new_utc(), events_file: "events" }
  plan = Plan.parse("parser:\ncore: parser\ndocs:\nlink: core docs")
  now = Moment.from_seconds(100)
  var screen = Screen {
    app: App.new(setup, plan, history, now),
    session: ui.Session.new((80, 14)),
    now,
  }

  _ = screen.frame()
  screen
}

fn Screen.frame(edit self) -> tui.Frame {
  @session.render((edit provider) => with ui.View = edit provider { show(edit @app, @now) })
}

fn Screen.lines(edit self) -> List<Text> { @frame().text().lines().map(line => copy line.trim()) }

fn Screen.shows(edit self, text: Str) -> Bool { @frame().text().contains(text) }

fn Screen.wait(edit self, time: Duration) {
  @now += time
  @session.advance(time)
  _ = @frame()
}

fn Screen.after_events(edit self, events: Str) {
  Fs.write_file("events", concat([Fs.files["events"], events]))
  @wait(1s)
}

test "the headline follows the build" {
  var screen = Screen("")
  expect screen.lines()[0] == "Not started. It should take 45s (1 task is a guess)"
  screen.after_events("100 start parser\n100 start docs\n")
  expect screen.lines()[0] == "Finishes in 44s, at 00:02:25 (1 task is a guess)"
  screen.after_events("101 done parser\n101 done docs\n101 done core\n101 start link\n")
  screen.wait(1m)
  expect screen.lines()[0] == "Finishes at any moment (1 task is a guess)"
  screen.after_events("160 done link\n")
  expect screen.lines()[0] == "Finished at 00:02:40" and screen.lines()[1].ends_with(" 1m00s")
}

test "a failure is in the headline and the counts" {
  var screen = Screen("95 start parser\n95 start docs\n99 failed parser\n")
  expect screen.lines()[0] == "Failed. The rest ends in 10s, at 00:01:50"
  expect screen.lines()[2].starts_with("0 waiting  1 running  0 done  1 failed  2 blocked")
  screen.after_events("101 done docs\n")
  expect screen.lines()[0] == "Failed. It ended at 00:01:41"
}

test "the chain is named, with what too few workers add" {
  var screen = Screen("")
  expect screen.lines()[3] == "◆ Longest chain 45s: parser → core → link"
  screen = Screen("", workers: 1)
  expect screen.lines()[3] == "◆ Longest chain 45s (+15s waiting for workers): parser → core → link"
}

test "skipped events are reported" {
  var screen = Screen("oops\n100 start parsre\n")
  expect screen.shows("2 events skipped. Line 2: that task isn't in the list")
}

test "the build stays on the screen without its file, and a new file is a new build" {
  var screen = Screen("90 done parser\n")
  io.remove("events")
  screen.wait(1s)
  expect screen.shows("Waiting for events to appear") and screen.shows("1 done")
  Fs.write_file("events", "101 start docs\n")
  screen.wait(1s)
  expect screen.shows("3 waiting  1 running  0 done") and not screen.shows("Waiting for")
}

test "a file that can't be read is reported, and tried again" {
  var screen = Screen("")
  Fs.denied = ["events"]
  screen.after_events("100 start docs\n")
  expect screen.shows("Can't read the events")
  Fs.denied = []
  screen.wait(1s)
  expect screen.shows("1 running") and not screen.shows("Can't read")
}
