// The top of the screen.
import system { FakeDisk }
import unix
import ./screen { Example, Screen, compiler }

with Fs, Disk, FileInfo, FileControl = FakeDisk.new()

// b is 20 minutes overdue, and a has run for so many seconds.
fn with_b_overdue(list: Str, seconds: Int) -> Screen {
  example = Example { list, usual: [("a", 60s), ("b", 60s), ("link", 30s)] }
  Screen.of(example, "540 start b\n{1800 - seconds} start a\n")
}

test "the headline follows the build" {
  var screen = Screen.of(compiler)
  expect screen.lines()[0] == "Not started. It should take 45s (1 task is a guess)"
  screen.add_events("1800 start parser\n1800 start docs\n", wait: 1s)
  expect screen.lines()[0] == "Finishes in 44s, at 00:30:45 (1 task is a guess)"
  screen.add_events("1801 done parser\n1801 done docs\n1801 done core\n1801 start link\n", wait: 1s)
  screen.wait(1m)
  expect screen.lines()[0] == "Finishes at any moment (1 task is a guess)"
  screen.add_events("1860 done link\n", wait: 1s)
  expect screen.lines()[0] == "Finished at 00:31:00" and screen.lines()[1].ends_with(" 1m00s")
}

test "a failure is in the headline and the counts" {
  var screen = Screen.of(compiler, "1795 start parser\n1795 start docs\n1799 failed parser\n")
  expect screen.lines()[0] == "Failed. The rest ends in 10s, at 00:30:10"
  expect screen.lines()[2].starts_with("0 waiting  1 running  0 done  1 failed  2 blocked")
  screen.add_events("1801 done docs\n", wait: 1s)
  expect screen.lines()[0] == "Failed. It ended at 00:30:01"
}

test "skipped events are reported" {
  var screen = Screen.of(compiler, "oops\n1800 start parsre\n")
  expect screen.shows("2 events skipped. Line 2: that task isn't in the list")
}

test "the chain is named, with what too few workers add" {
  var screen = Screen.of(compiler)
  expect screen.lines()[3] == "◆ Longest chain 45s: parser → core → link"
  screen = Screen.of(Example { ..compiler, workers: 1 })
  expect screen.lines()[3] == "◆ Longest chain 45s (+15s waiting for workers): parser → core → link"
}

test "of two chains that are as long, the one that begins with the more overdue task is marked" {
  var screen = with_b_overdue("a:\nb:\nlink: a b", 63)
  expect screen.lines()[0] == "Finishes in 30s, at 00:30:30"
  expect screen.lines()[3] == "◆ Longest chain 30s: b → link"
  expect screen.rows()[0].starts_with("◆ b ") and screen.rows()[1].starts_with("a ")
  screen = with_b_overdue("a:\nb:", 63)
  expect screen.lines()[3] == "◆ Longest chain 0s: b"
}

test "a longer chain is marked, however overdue another is" {
  var screen = with_b_overdue("a:\nb:\nlink: a b", 50)
  expect screen.lines()[0] == "Finishes in 40s, at 00:30:40"
  expect screen.lines()[3] == "◆ Longest chain 40s: a → link"
}
