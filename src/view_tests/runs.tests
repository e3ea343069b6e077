// Runs that have a `begin` or an `end`.
import system { FakeDisk }
import unix
import extra/tui
import ../history { History }
import ../history_file
import ../model { Build, DrawnFile, DrawnList, DrawnTask, Tick }
import ./screen { Example, Screen, saved_times }

with Fs, Disk, FileInfo, FileControl = FakeDisk.new()

// Nothing is known of objs, which only groups the three objects.
const objects = Example {
  list: "a:\nb:\nc:\nobjs: a b c\nlink: objs\ntest: link",
  usual: [("a", 40s), ("b", 50s), ("c", 70s), ("link", 60s), ("test", 120s)],
}

const partial_run = """
  1500 begin
  1500 start a
  1540 done a
  1540 start link
  1600 done link
  1600 start test
  1720 done test

  """

const stopped_run = "1700 start a\n1700 start b\n1740 done a\n1745 end 130\n"

const one_file_changed = "1785 begin a link test\n1790 start a\n"

// Returns the screen, and then the screen and the history after a change of list and a save.
fn seen_and_saved(build: Build, events: Str, list: DrawnList) -> (List<List<tui.Run>>, History) {
  var screen = Screen.of_drawn(build, events, now: model.moment(6))
  before = screen.frame().runs()
  screen.change_list(list.text())
  screen.press("s")
  (before + screen.frame().runs(), history_file.load("history"))
}

test "a begin starts a new run, and the saved timings of the last become history" {
  var screen = Screen.of(Example { list: "a:" }, "1700 begin\n1700 start a\n1720 done a\njunk\n")
  screen.press("s")
  expect screen.shows("guess 20s") and screen.shows("1 event skipped")

  screen.add_events("1795 begin\n")
  expect screen.lines()[0] == "Finishes in 20s, at 00:30:20" and screen.shows("1 waiting")
  expect not screen.shows("guess") and not screen.shows("skipped")

  screen.add_events("1795 start a\n1799 done a\n")
  screen.press("s")
  screen.press("s")
  expect saved_times("a") == [20s, 4s]
}

test "the time spent runs from the begin, and is never negative" {
  (events, spent) = each(
    ("1785 begin\n", "15s"),
    ("1785 begin\n1700 start a\n", "15s"),
    ("1785 begin\n1790 start a\n1795 done a\n", "10s"),
    ("1900 begin\n1790 start a\n", "0s"),
    ("1900 begin\n1790 done a\n", "0s"),
  )
  var screen = Screen.of(Example { ..objects, list: "a:" }, events)
  expect screen.elapsed() == spent
}

test "what's still waiting at a good end wasn't needed" {
  var screen = Screen.of(objects, partial_run)
  expect screen.lines()[0].starts_with("Finishes in 2m10s") and screen.shows("3 waiting")
  screen.add_events("1722 end 0\n")
  expect screen.lines()[0] == "Finished at 00:28:42" and screen.elapsed() == "3m42s"
  expect screen.shows("0 waiting  0 running  6 done")
  expect screen.names() == ["test", "link", "a", "b", "c", "objs"]
  expect ["b", "c", "objs"].map(name => screen.row_of(name))
    == ["not needed 50s", "not needed 1m10s", "not needed guess 1m00s"]
  screen.press("s")
  expect screen.shows("Saved 3 timings")
}

test "a start after the end is a new run of every task" {
  var screen = Screen.of(objects, "{partial_run}1722 end 0\n")
  screen.add_events("1790 start b\n")
  expect screen.lines()[0].starts_with("Finishes in 5m50s") and screen.elapsed() == "10s"
  expect screen.shows("5 waiting  1 running")
  expect screen.lines()[3]
    == "◆ Longest chain 5m10s (+40s waiting for workers): c → objs → link → test"
  screen.press("s")
  expect screen.shows("nothing to save")
}

test "a stopped build cuts off what's running, and doesn't run the rest" {
  var screen = Screen.of(objects, stopped_run)
  screen.wait(each(0s, 1h))
  expect screen.lines()[0] == "Stopped at 00:29:05, with status 130"
  expect screen.shows("0 waiting  0 running  1 done  1 failed  4 blocked")
  expect screen.rows()[..4] == [
    "b cut off 45s 50s",
    "c not run 1m10s",
    "objs blocked needs b guess 1m00s",
    "link blocked needs objs 1m00s",
  ]
  expect screen.row_of("test") == "blocked needs link 2m00s"
  screen.press("\r")
  expect screen.shows("b (cut off)")
}

test "a task may outlive the build, but the end doesn't move" {
  var screen = Screen.of(objects, stopped_run)
  screen.press("s")
  expect screen.shows("Saved 1 timing") and saved_times("a") == [40s, 40s]
  screen.add_events("1746 done b\n1750 end 0\n")
  expect screen.lines()[0] == "Stopped at 00:29:05, with status 130"
  expect screen.elapsed() == "45s" and screen.shows("2 done  0 failed  4 blocked")
  screen.press("s")
  expect screen.shows("Saved 1 timing") and saved_times("b") == [50s, 46s]

  screen = Screen.of(objects, "{stopped_run}1746 failed b\n1750 end 0\n")
  expect screen.lines()[0] == "Failed. It ended at 00:29:05, with status 130"
}

test "a task that's cut off stops even a build whose status is 0" {
  var screen =
    Screen.of(Example { ..objects, list: "b:\na:\nc: b a" }, "1760 start a\n1750 end 0\n")
  expect screen.lines()[0] == "Stopped at 00:29:10" and screen.elapsed() == "0s"
  expect screen.rows()[..3] == ["a cut off 40s", "c blocked needs a 1m10s", "b not needed 50s"]
}

test "only the tasks that a begin names are forecast" {
  var screen = Screen.of(objects, one_file_changed)
  expect screen.lines()[0] == "Finishes in 3m30s, at 00:33:30" and screen.elapsed() == "15s"
  expect screen.shows("2 waiting  1 running  3 done")
  expect screen.lines()[3] == "◆ Longest chain 3m30s: a → link → test"
  expect ["b", "c", "objs"].map(name => screen.row_of(name))
    == ["not needed 50s", "not needed 1m10s", "not needed guess 1m00s"]
  expect not screen.shows("◆ objs")
}

test "the build is believed if it reports a task that it didn't name" {
  var screen = Screen.of(objects, "{one_file_changed}1795 start c\n")
  expect screen.lines()[0] == "Finishes in 4m05s, at 00:34:05"
  expect screen.shows("2 waiting  2 running  2 done")
  expect screen.lines()[3] == "◆ Longest chain 4m05s: c → link → test"
}

test "a failure blocks through a task that isn't needed" {
  var screen = Screen.of(objects, "{one_file_changed}1795 failed a\n")
  expect screen.shows("3 done  1 failed  2 blocked")
  expect screen.row_of("link") == "blocked needs a 1m00s"
}

test "a task that's reported done passes nothing on" {
  var screen = Screen.of(objects, "{one_file_changed}1795 done objs\n{each("", "1795 failed a\n")}")
  expect screen.shows("2 waiting") and screen.lines()[3] == "◆ Longest chain 3m00s: link → test"
}

test "a name that isn't listed is reported, and counts once it's listed" {
  var screen = Screen.of(
    Example { ..objects, list: "a:\nb:" },
    "1790 begin a new new\n1790 start a\n1790 end 256\n",
  )
  expect screen.lines()[0] == "Finishes in 30s, at 00:30:30" and screen.shows("1 running  1 done")
  expect screen.shows("1 name in begin isn't listed: new")
  expect screen.shows("1 event skipped. Line 3: expected TIME end STATUS, from 0 to 255")

  screen.change_list("a:\nb:\nnew: a")
  expect screen.lines()[0] == "Finishes in 1m20s, at 00:31:20 (1 task is a guess)"
  expect not screen.shows("listed") and screen.shows("Line 3")
}

test "many unlisted names, or a long one, leave room for the build" {
  var screen = Screen.of(objects, "1790 begin x y x z a\n")
  expect screen.shows("3 names in begin aren't listed, such as x")
  screen.add_events("1790 begin a \x1b[2J{"x,".repeat(5000)}\n")
  expect screen.shows("…") and not screen.shows("\x1b") and screen.selection().contains("a ")
}

test "a run is seen and saved the same, whether or not earlier runs are in its file" (
  tasks: List<DrawnTask>,
  earlier: DrawnFile,
  latest: DrawnFile,
  first_start: (Tick, Tick)?,
  list: DrawnList,
) {
  run_as_written()
  var build = Build.of(tasks, [], 2), before = "junk\n", run = ""
  for step in earlier.steps() { before.add(build.take_step(step)) }
  for step in latest.steps()[if first_start is none { 0 } else { 1 }..] {
    run.add(build.take_step(step))
  }

  // Blank lines keep the numbers the same.
  var blanks = "\n".repeat(before.count("\n"))
  if first_start is some((at, task)) {
    before.add("3 end 1\n{at} start t{task}\n")
    blanks.add("{at} begin\n{at} start t{task}\n")
  }

  expect seen_and_saved(build, before + run, list) == seen_and_saved(build, blanks + run, list)
}
