// A Session runs the view with no terminal.
import system { FakeDisk }
import tasks
import unix
import ./view_tests/screen { Example, PaceLine, Screen, compiler, down, saved_times }

with Fs, Disk, FileInfo, FileControl = FakeDisk.new()

test "the headline follows the build" {
  var screen = Screen.of(compiler)
  expect screen.lines()[0] == "Not started. It should take 45s (1 task is a guess)"
  screen.add_events("1800 start parser\n1800 start docs\n", wait: 1s)
  expect screen.lines()[0] == "Finishes in 44s, at 00:30:45 (1 task is a guess)"
  screen.add_events("1801 done parser\n1801 done docs\n1801 done core\n1801 start link\n", wait: 1s)
  screen.wait(1m)
  expect screen.lines()[0] == "Finishes at any moment (1 task is a guess)"
  screen.add_events("1860 done link\n", wait: 1s)
  expect screen.lines()[0] == "Finished at 00:31:00" and screen.lines()[1].ends_with(" 1m00s")
}

test "a failure is in the headline and the counts" {
  var screen = Screen.of(compiler, "1795 start parser\n1795 start docs\n1799 failed parser\n")
  expect screen.lines()[0] == "Failed. The rest ends in 10s, at 00:30:10"
  expect screen.lines()[2].starts_with("0 waiting  1 running  0 done  1 failed  2 blocked")
  screen.add_events("1801 done docs\n", wait: 1s)
  expect screen.lines()[0] == "Failed. It ended at 00:30:01"
}

test "the chain is named, with what too few workers add" {
  var screen = Screen.of(compiler)
  expect screen.lines()[3] == "◆ Longest chain 45s: parser → core → link"
  screen = Screen.of(Example { ..compiler, workers: 1 })
  expect screen.lines()[3] == "◆ Longest chain 45s (+15s waiting for workers): parser → core → link"
}

test "skipped events are reported" {
  var screen = Screen.of(compiler, "oops\n1800 start parsre\n")
  expect screen.shows("2 events skipped. Line 2: that task isn't in the list")
}

test "running tasks have bars, and the chain and the guesses are marked" {
  var screen = Screen.of(compiler, "1780 start docs\n1795 start parser\n")
  expect screen.rows() == [
    "docs running ━━━━━━━━━━━════ 20s 15s +5s",
    "◆ parser running ━━━━━━━········ 5s 10s",
    "◆ core waiting starts in 5s 20s",
    "◆ link waiting starts in 25s guess 15s",
  ]
}

test "a narrow screen still has the counts, the names and the marks" {
  var screen = Screen.of(compiler, "1795 start parser\n")
  screen.session.resize((45, 16))
  expect screen.rows().map(row => row.words().list()[..3].join(" "))
    == ["◆ parser running", "docs waiting up", "◆ core waiting", "◆ link waiting"]
  expect screen.rows()[3].ends_with("guess 15s")
  expect ["3 waiting", "1 running", "0 done", "0 failed", "0 blocked"].all(count => {
    screen.shows(count)
  })
}

test "a task that could start now is up next" {
  var screen = Screen.of(compiler)
  expect screen.rows()[0] == "◆ parser waiting up next 10s"
}

test "a blocked task says what it needs" {
  var screen =
    Screen.of(compiler, "1780 start docs\n1780 start parser\n1781 failed parser\n1799 done docs\n")
  expect screen.rows() == [
    "parser failed 1s 10s",
    "core blocked needs parser 20s",
    "link blocked needs core guess 15s",
    "docs done 19s 15s +4s",
  ]
}

test "the selection goes with its task, until that changes state" {
  var screen = Screen.of(compiler)
  screen.press(down)
  expect screen.selection().contains("docs")
  screen.add_events("1800 start docs\n", wait: 1s)
  expect screen.selection().contains("parser")

  screen.press(down)
  expect screen.selection().contains("core")
  screen.add_events("1801 done docs\n", wait: 1s)
  expect screen.selection().contains("core") and screen.app.rows.selected == 1
}

test "o sorts by overrun, the worst first, and then by state again" {
  var screen =
    Screen.of(compiler, "1760 start parser\n1773 done parser\n1782 start core\n1784 start docs\n")
  expect screen.names() == ["core", "docs", "link", "parser"] and screen.shows("State ▼")
  screen.press("o")
  expect screen.names() == ["parser", "docs", "core", "link"] and screen.shows("Overrun ▼")
  screen.wait(4s)
  expect screen.names() == ["docs", "parser", "core", "link"]
  screen.press("o")
  expect screen.names() == ["core", "docs", "link", "parser"]
}

test "Enter opens the selected task's output, which follows its end until it's scrolled" {
  var screen = Screen.of(compiler, "1790 start parser\n1791 start docs\n")
  screen.press("{down}\r")
  expect screen.shows("docs (running)") and screen.shows("There's no logs/docs.log yet")

  pages = "first page\n{"page\n".repeat(50)}"
  Fs.write_file("logs/docs.log", "{pages}\x1b[31mindex")
  screen.wait(1s)
  expect screen.shows("│index") and not screen.shows("first page") and not screen.shows("no logs")

  screen.press("\x1b[H")
  Fs.write_file("logs/docs.log", "{pages}\x1b[31mindex\nmore")
  screen.add_events("1801 failed docs\n", wait: 1s)
  expect screen.shows("first page") and screen.shows("docs (failed)")

  Fs.write_file("logs/docs.log", "second try")
  screen.wait(1s)
  expect screen.shows("second try") and not screen.shows("page")

  screen.press(each("\x1b", "\r"))
  expect screen.selection().contains("docs")
}

test "output that's written again is shown, though it ends as it did before" {
  var screen = Screen.of(compiler, "1790 start parser\n")
  Fs.write_file("logs/parser.log", "FAIL\n{"ok\n".repeat(2000)}")
  screen.press("\r")
  screen.press("\x1b[H")
  expect screen.shows("FAIL")
  Fs.write_file("logs/parser.log", "PASS\n{"ok\n".repeat(2000)}")
  screen.wait(1s)
  expect screen.shows("PASS")
}

type Step = event(task: u8, action: u8, seconds: u32) | input(u8) | resize(u8, u8) | new_build

test "no events, keys or sizes break the screen" (steps: List<Step>) {
  var screen = Screen.of(compiler)
  for step in steps.first_items(12) {
    match step {
      :event(task, action, seconds) => {
        name = screen.app.list.plan.tasks[task % 4].name
        screen.add_events("{seconds} {["start", "done", "failed"][action % 3]} {name}\n", wait: 1s)
      }
      :input(choice) => {
        events = screen.session.active_events()
        screen.session.send_event(events[choice % events.size])
      }
      :resize(columns, rows) => screen.session.resize((Int(columns), Int(rows)))
      :new_build => Fs.write_file("events", "")
    }

    _ = screen.frame()
    expect screen.app.rows.tasks.sorted() == [0, 1, 2, 3] and screen.app.rows.selected < 4
  }
}

// b is 20 minutes overdue, and a has run for so many seconds.
fn with_b_overdue(list: Str, seconds: Int) -> Screen {
  example = Example { list, usual: [("a", 60s), ("b", 60s), ("link", 30s)] }
  Screen.of(example, "540 start b\n{1800 - seconds} start a\n")
}

test "of two chains that are as long, the one that begins with the more overdue task is marked" {
  var screen = with_b_overdue("a:\nb:\nlink: a b", 63)
  expect screen.lines()[0] == "Finishes in 30s, at 00:30:30"
  expect screen.lines()[3] == "◆ Longest chain 30s: b → link"
  expect screen.rows()[0].starts_with("◆ b ") and screen.rows()[1].starts_with("a ")
  screen = with_b_overdue("a:\nb:", 63)
  expect screen.lines()[3] == "◆ Longest chain 0s: b"
}

test "a longer chain is marked, however overdue another is" {
  var screen = with_b_overdue("a:\nb:\nlink: a b", 50)
  expect screen.lines()[0] == "Finishes in 40s, at 00:30:40"
  expect screen.lines()[3] == "◆ Longest chain 40s: a → link"
}
