// A task's output.
import io
import system { FakeDisk }
import unix
import ./screen { Example, Screen, compiler, down }

with Fs, Disk, FileInfo, FileControl = FakeDisk.new()

test "Enter opens the selected task's output, which follows its end until it's scrolled" {
  var screen = Screen.of(compiler, "1790 start parser\n1791 start docs\n")
  screen.press("{down}\r")
  expect screen.shows("docs (running)") and screen.shows("There's no logs/docs.log yet")

  pages = "first page\n{"page\n".repeat(50)}"
  Fs.write_file("logs/docs.log", "{pages}\x1b[31mindex")
  screen.wait(1s)
  expect screen.shows("│index") and not screen.shows("first page") and not screen.shows("no logs")

  screen.press("\x1b[H")
  Fs.write_file("logs/docs.log", "{pages}\x1b[31mindex\nmore")
  screen.add_events("1801 failed docs\n", wait: 1s)
  expect screen.shows("first page") and screen.shows("docs (failed)")

  Fs.write_file("logs/docs.log", "second try")
  screen.wait(1s)
  expect screen.shows("second try") and not screen.shows("page")

  screen.press(each("\x1b", "\r"))
  expect screen.selection().contains("docs")
}

test "output that's written again is shown, though it ends as it did before" {
  var screen = Screen.of(compiler, "1790 start parser\n")
  Fs.write_file("logs/parser.log", "FAIL\n{"ok\n".repeat(2000)}")
  screen.press("\r")
  screen.press("\x1b[H")
  expect screen.shows("FAIL")
  Fs.write_file("logs/parser.log", "PASS\n{"ok\n".repeat(2000)}")
  screen.wait(1s)
  expect screen.shows("PASS")
}

test "an output says why it can't be read, for as long as that's so" {
  var screen = Screen.of(Example { list: "a:\n../b:", size: (100, 14) })
  io.make_folders("logs/a.log")
  screen.press("\r")
  expect screen.shows("Can't read the output: ")

  io.remove("logs/a.log")
  Fs.write_file("logs/a.log", "hello")
  screen.poll()
  expect screen.shows("│hello") and not screen.shows("Can't read")

  screen.press("\r")
  screen.press("{down}\r")
  expect screen.shows("This task's name doesn't lead to a file in the folder of logs")
}
