// The list of tasks, its order and its selection.
import system { FakeDisk }
import unix
import ./screen { Example, Screen, compiler, down }

with Fs, Disk, FileInfo, FileControl = FakeDisk.new()

test "running tasks have bars, and the chain and the guesses are marked" {
  var screen = Screen.of(compiler, "1780 start docs\n1795 start parser\n")
  expect screen.rows() == [
    "docs running ━━━━━━━━━━━════ 20s 15s +5s",
    "◆ parser running ━━━━━━━········ 5s 10s",
    "◆ core waiting starts in 5s 20s",
    "◆ link waiting starts in 25s guess 15s",
  ]
}

test "a task that could start now is up next" {
  var screen = Screen.of(compiler)
  expect screen.rows()[0] == "◆ parser waiting up next 10s"
}

test "a blocked task says what it needs" {
  var screen =
    Screen.of(compiler, "1780 start docs\n1780 start parser\n1781 failed parser\n1799 done docs\n")
  expect screen.rows() == [
    "parser failed 1s 10s",
    "core blocked needs parser 20s",
    "link blocked needs core guess 15s",
    "docs done 19s 15s +4s",
  ]
}

test "a narrow screen still has the counts, the names and the marks" {
  var screen = Screen.of(compiler, "1795 start parser\n")
  screen.session.resize((45, 16))
  expect screen.rows().map(row => row.words().list()[..3].join(" "))
    == ["◆ parser running", "docs waiting up", "◆ core waiting", "◆ link waiting"]
  expect screen.rows()[3].ends_with("guess 15s")
  expect ["3 waiting", "1 running", "0 done", "0 failed", "0 blocked"].all(count => {
    screen.shows(count)
  })
}

test "a narrow screen leaves out Time, and then Overrun, which lasts longer if it's sorted by that" {
  (keys, columns, has_time, has_overrun) = each<(Str, Int, Bool, Bool)>(
    ("", 76, true, true),
    ("", 75, false, true),
    ("", 68, false, true),
    ("", 67, false, false),
    ("o", 67, false, true),
    ("o", 52, false, true),
    ("o", 51, false, false),
  )
  var screen = Screen.of(Example { list: "a:", size: (columns, 14) })
  screen.press(keys)
  expect screen.shows("Time") == has_time and screen.shows("Overrun") == has_overrun
}

test "by state, the first to start is on top of those running, and the last to end of those done" {
  list = "skip:\ncached:\nold:\nnew:\nbad:\nstuck: bad\nnext:\nlater:\nfirst:"
  events = """
    1750 begin cached old new bad stuck next later first
    1750 done cached
    1750 start old
    1760 done old
    1760 start new
    1770 done new
    1775 failed bad
    1780 start first
    1790 start later

    """
  var screen = Screen.of(Example { list, size: (100, 20) }, events)
  expect screen.rows().map(row => copy row.trim_prefix("◆ ").cut(' ').0)
    == ["first", "later", "bad", "next", "stuck", "new", "old", "cached", "skip"]
}

test "o sorts by overrun, the worst first, and then by state again" {
  var screen =
    Screen.of(compiler, "1760 start parser\n1773 done parser\n1782 start core\n1784 start docs\n")
  expect screen.names() == ["core", "docs", "link", "parser"] and screen.shows("State ▼")
  screen.press("o")
  expect screen.names() == ["parser", "docs", "core", "link"] and screen.shows("Overrun ▼")
  screen.wait(4s)
  expect screen.names() == ["docs", "parser", "core", "link"]
  screen.press("o")
  expect screen.names() == ["core", "docs", "link", "parser"]
}

test "the selection goes with its task, until that changes state" {
  var screen = Screen.of(compiler)
  screen.press(down)
  expect screen.selection().contains("docs")
  screen.add_events("1800 start docs\n", wait: 1s)
  expect screen.selection().contains("parser")

  screen.press(down)
  expect screen.selection().contains("core")
  screen.add_events("1801 done docs\n", wait: 1s)
  expect screen.selection().contains("core") and screen.app.rows.selected == 1
}
