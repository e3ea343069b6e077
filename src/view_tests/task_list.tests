// The list of tasks, its order and its selection.
import system { FakeDisk }
import unix
import ../states { State }
import ./screen { Screen, compiler, down }

with Fs, Disk, FileInfo, FileControl = FakeDisk.new()

test "running tasks have bars, and the chain and the guesses are marked" {
  var screen = Screen.of(compiler, "1780 start docs\n1795 start parser\n")
  expect screen.rows() == [
    "docs running ━━━━━━━━━━━════ 20s 15s +5s",
    "◆ parser running ━━━━━━━········ 5s 10s",
    "◆ core waiting starts in 5s 20s",
    "◆ link waiting starts in 25s guess 15s",
  ]
}

test "a task that could start now is up next" {
  var screen = Screen.of(compiler)
  expect screen.rows()[0] == "◆ parser waiting up next 10s"
}

test "a blocked task says what it needs" {
  var screen =
    Screen.of(compiler, "1780 start docs\n1780 start parser\n1781 failed parser\n1799 done docs\n")
  expect screen.rows() == [
    "parser failed 1s 10s",
    "core blocked needs parser 20s",
    "link blocked needs core guess 15s",
    "docs done 19s 15s +4s",
  ]
}

test "a narrow screen still has the counts, the names and the marks" {
  var screen = Screen.of(compiler, "1795 start parser\n")
  screen.session.resize((45, 16))
  expect screen.rows().map(row => row.words().list()[..3].join(" "))
    == ["◆ parser running", "docs waiting up", "◆ core waiting", "◆ link waiting"]
  expect screen.rows()[3].ends_with("guess 15s")
  expect ["3 waiting", "1 running", "0 done", "0 failed", "0 blocked"].all(count => {
    screen.shows(count)
  })
}

test "o sorts by overrun, the worst first, and then by state again" {
  var screen =
    Screen.of(compiler, "1760 start parser\n1773 done parser\n1782 start core\n1784 start docs\n")
  expect screen.names() == ["core", "docs", "link", "parser"] and screen.shows("State ▼")
  screen.press("o")
  expect screen.names() == ["parser", "docs", "core", "link"] and screen.shows("Overrun ▼")
  screen.wait(4s)
  expect screen.names() == ["docs", "parser", "core", "link"]
  screen.press("o")
  expect screen.names() == ["core", "docs", "link", "parser"]
}

test "the selection goes with its task, until that changes state" {
  var screen = Screen.of(compiler)
  screen.press(down)
  expect screen.selection().contains("docs")
  screen.add_events("1800 start docs\n", wait: 1s)
  expect screen.selection().contains("parser")

  screen.press(down)
  expect screen.selection().contains("core")
  screen.add_events("1801 done docs\n", wait: 1s)
  expect screen.selection().contains("core") and screen.app.rows.selected == 1
}
